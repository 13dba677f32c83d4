import random
import ./plain_polynomial
import ./polynomial { crowded }

type Strips = Int where 1 <= it <= max_strips

// How far above the polynomial the exact search finds a day's value to be.
fn exact_miss(values: [F64], fitted: Polynomial, day: Int) -> F64 {
  values[day] - fitted.at(F64(day))
}

// The screen that an exact search with the earlier polynomial leaves.
fn screen_after(values: [F64], earlier: Polynomial) -> Screen {
  var screen = Screen(), worst = Miss { day: 0, by: 0.0 }
  for day in 0..values.size {
    miss = Miss { day, by: exact_miss(values, earlier, day) }
    screen.keep(miss)
    if miss.by.abs() > worst.by.abs() { worst = miss }
  }

  screen.start_from(earlier, values.size, worst)
  screen
}

// A strip's rough misses. The other strips are hidden, so that each day is the worst in its lane.
fn Screen.rough_strip(self, nudge: [F32; column_count], strip: Int) -> Strip {
  var alone = Screen { ..self, misses: [F32.nan(); max_days] }
  alone.misses[strip * width..(strip + 1) * width].copy_from(
    @misses[strip * width..(strip + 1) * width]
  )
  alone.search(nudge).misses
}

fn expect_within_error(values: [F64], earlier: Polynomial, candidate: Polynomial) {
  screen = screen_after(values, earlier)
  (nudge, error) = screen.nudge_to(candidate)

  // The errors are largest at the ends.
  for strip in [0, screen.strip_count / 2, screen.strip_count - 1] {
    for k, rough in screen.rough_strip(nudge, strip) {
      expect (F64(rough) - exact_miss(values, candidate, strip * width + k)).abs() <= error
    }
  }
}

fn noise(edit rng: random.Rng, size: F64) -> F64 { (2.0 * rng.float() - 1.0) * size }

// It swings by about this size all along the stretch, so its differences nearly cancel.
fn any_wave(edit rng: random.Rng, day_count: Int, size: F64) -> Polynomial {
  var days = List<Int>(), heights = List<F64>()
  for at in 0..column_count {
    offset = F64(day_count - column_count) * crowded(F64(at) / F64(column_count - 1))
    days.push(at + offset.to_int_clamped(0, day_count))
    heights.push(noise(edit rng, size))
  }

  Polynomial { differences: plain_polynomial.Polynomial.through(days, heights).differences }
}

fn sum_of(a: Polynomial, b: Polynomial) -> Polynomial {
  var sum = copy a
  for order in 0..column_count { sum.differences[order] += b.differences[order] }
  sum
}

// How large the earlier polynomial is, its misses, and the nudge.
data Sizes { curve: F64, misses: F64, nudge: F64 }

fn expect_wave_within_error(edit rng: random.Rng, strips: Strips, sizes: Sizes) {
  earlier = any_wave(edit rng, strips * width, sizes.curve)
  candidate = sum_of(earlier, any_wave(edit rng, strips * width, sizes.nudge))
  var values = List<F64>()
  for day in 0..strips * width {
    values.push(earlier.at(F64(day)) + noise(edit rng, sizes.misses))
  }

  expect_within_error(values, earlier, candidate)
}

// Each part of the bound is tried where the others are too small to cover for it.
test "a rough miss is within the stated error of the exact one, for every length of stretch" {
  sizes = each(
    Sizes { curve: 0.0, misses: 0.0, nudge: 30.0 },        // The nudge's roundings in F32s.
    Sizes { curve: 0.0, misses: 30.0, nudge: 0.0 },        // The earlier misses'.
    Sizes { curve: 40_000.0, misses: 0.0, nudge: 1e-11 },  // The exact search's own.
    Sizes { curve: 0.0, misses: 0.0, nudge: 1e-27 },       // High powers that underflow.
    Sizes { curve: 40_000.0, misses: 30.0, nudge: 3.0 },   // A real fit's.
  )

  var rng = random.new(1)
  for strips in 1..=max_strips { expect_wave_within_error(edit rng, strips, sizes) }
}

test "a rough miss is within the stated error for a nudge to any one difference" {
  var nudged = Polynomial.through([], 0.0)
  nudged.differences[each(0..column_count)] = 1.0 / 3.0
  for strips in [1, 2, 23, max_strips] {
    expect_within_error(List.filled(strips * width, 0.0), Polynomial.through([], 0.0), nudged)
  }
}

test "a rough miss is within the stated error for any mix of sizes" (
  seed: u64,
  strips: Strips,
  scales: [u8; 3],
) {
  [curve, misses, nudge] = scales.map(scale => F64(1).ldexp(16 - scale % 64)) else panic("three")
  var rng = random.new(seed)
  expect_wave_within_error(edit rng, strips, Sizes { curve, misses, nudge })
}

// Roundings mostly cancel, so samples can't show that a bound covers the case where none do. This
// takes the largest that each term can be, and charges it for every rounding that it goes through.
test "every stretch's bounds allow for all the roundings going the same way" {
  (rough_roundings, fine_roundings) = (F64(10).ldexp(-24), F64(66).ldexp(-53))
  for strips in 1..=max_strips {
    (basis, last_day) = (bases[strips], strips * width - 1)
    furthest = F64(max(middle_of(strips), last_day - middle_of(strips)))
    var last_days_share = 1.0
    for order in 0..column_count {
      var in_powers = 0.0
      for power, share in basis.powers[order] { in_powers += share.abs() * furthest.powi(power) }
      expect basis.rough_errors[order] >= rough_roundings * furthest.powi(order)
      expect basis.fine_errors[order] >= fine_roundings * max(in_powers, last_days_share)
      last_days_share *= F64(last_day - order) / F64(order + 1)
    }
  }
}

// Two days' misses are so close that the roundings can put them in the wrong order.
test "a screen never picks the wrong one of two days, in one lane or in two" {
  var rng = random.new(2), answered = 0
  (first, second) = each((0, 16), (0, 31), (15, 31), (7, 8))
  for halvings in 0..400 {
    (earlier, candidate) = (any_wave(edit rng, 32, 100.0), any_wave(edit rng, 32, 100.0))
    var values = List.filled_by(32, day => candidate.at(F64(day)))
    values[first] += 1.0
    values[second] -= 1.0 + noise(edit rng, F64(1).ldexp(-(halvings % 25)))
    (above, below) = (exact_miss(values, candidate, first), exact_miss(values, candidate, second))
    screen = screen_after(values, earlier)
    if screen.worst_miss(candidate, 0.5) is some(miss) {
      expect miss.day == if above >= -below { first } else { second }
      expect (miss.by > 0.0) == (miss.day == first)
      answered += 1
    }

    // Nor does it guess which side of the limit a miss is on, if that's right at the limit.
    expect screen.worst_miss(candidate, max(above, -below)) is none
  }

  expect answered >= 50
}

// A screen that always gave up would be right, but would save no time.
test "a screen answers for a year whose worst day stands out by a hundredth of a second" {
  var rng = random.new(3)
  earlier = any_wave(edit rng, 365, 40_000.0)
  candidate = sum_of(earlier, any_wave(edit rng, 365, 3.0))
  var values = List.filled_by(365, day => candidate.at(F64(day)) + 30.0)
  values[364] -= 60.01
  screen = screen_after(values, earlier)
  expect screen.worst_miss(candidate, 30.0) is some(miss) and miss.day == 364 and miss.by < -30.0
  expect screen.worst_miss(candidate, 30.02) is some(settled) and settled.by.abs() <= 30.02
}
