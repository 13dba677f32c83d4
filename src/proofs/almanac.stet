// The lemmas that show that right instructions are never refused.
part of almanac

// Each day of the first few steps has a reading or a mark.
proof fn steps_give_readings(readings: [PackedEntry], steps: [Step], count: Int) {
  require are_from_steps(readings, steps), 0 <= count <= steps.size
  decreases count
  claim every day in 0..days_before(steps, count) {
    -50_000 <= readings[day] < 50_000 or midnight_sun <= readings[day] <= polar_night
  }

  if count > 0 { steps_give_readings(readings, steps, count - 1) }
}

// The instructions leave the operator no choice.
proof fn steps_give_one_table(a: [PackedEntry], b: [PackedEntry], steps: [Step], count: Int) {
  require 0 <= count <= steps.size
  decreases count
  claim if are_from_steps(a, steps) and are_from_steps(b, steps) {
    every day in 0..days_before(steps, count) { a[day] == b[day] }
  }

  if count > 0 and are_from_steps(a, steps) and are_from_steps(b, steps) {
    steps_give_one_table(a, b, steps, count - 1)
  }
}
