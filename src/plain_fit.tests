// The plain version of fit.stet, which has to find exactly the same polynomials.
import ./engine { column_count }
import ./plain_polynomial { Polynomial, crowded, divided_differences }

const reference_size = column_count + 1

// A fit that's within 1% of the best lasts all but about 0.1% as long.
const good_enough = 1.01
const negligible = 1e-7

// Real fits settle in a dozen rounds or so. This stops one that only chases rounding errors.
const max_rounds = 60

type Reference = [Int; reference_size]

// How far a day's value is above a polynomial.
pub data Miss { day: Int, by: F64 }

// Fits values that are for days 0, 1, 2 and so on.
pub fn closest(values: [F64]) -> Polynomial {
  if values.size < reference_size {
    return Polynomial.through(List.filled_by(values.size, day => day), values)
  }

  var reference = first_reference(values.size), rounds = 0
  loop {
    (candidate, level) = leveled(reference, values)
    worst = worst_miss(candidate, values)
    rounds += 1

    // No polynomial can do better than the level.
    is_settled = worst.by.abs() <= level.abs() * good_enough + negligible
    if is_settled or rounds == max_rounds or reference.has(worst.day) { return candidate }
    exchange(edit reference, level, worst)
  }
}

// Spreads distinct days over the stretch, more thickly at its ends.
fn first_reference(day_count: Int) -> Reference {
  spare = F64(day_count - reference_size)
  var reference = [0; reference_size]
  for at in 0..reference_size {
    offset = (spare * crowded(F64(at) / F64(reference_size - 1))).round()
    reference[at] = at + (offset.to_int() else panic("an offset is within the stretch"))
  }

  reference
}

// Returns the polynomial that misses the reference's days by `level`, `-level`, `level` and so on,
// and that level.
fn leveled(reference: Reference, values: [F64]) -> (Polynomial, F64) {
  heights = reference.map(day => values[day])
  signs = List.filled_by(reference_size, at => alternating(at))

  // This level cancels the eighth difference, for which the engine has no column.
  level = divided_differences(reference, heights)[column_count]
    / divided_differences(reference, signs)[column_count]
  shifted = List.filled_by(column_count, at => heights[at] - level * signs[at])
  (Polynomial.through(reference[..column_count], shifted), level)
}

fn alternating(at: Int) -> F64 {
  if at % 2 == 0 { 1.0 } else { -1.0 }
}

pub fn worst_miss(candidate: Polynomial, values: [F64]) -> Miss {
  var worst = Miss { day: 0, by: 0.0 }
  for day, value in values {
    by = value - candidate.at(day)
    if by.abs() > worst.by.abs() { worst = Miss { day, by } }
  }

  worst
}

// Swaps the worst day into the reference, so that the days stay in order and their misses still
// alternate.
fn exchange(edit reference: Reference, level: F64, worst: Miss) {
  next = reference.count(day => day < worst.day)
  is_like_next = (alternating(next) * level > 0.0) == (worst.by > 0.0)
  replaced = if is_like_next { next } else { next - 1 }

  // Beyond either end there's no day to replace, so the one at the other end goes.
  if replaced < 0 { reference.copy_items(0, 1, reference_size - 1) }
  if replaced == reference_size { reference.copy_items(1, 0, reference_size - 1) }
  reference[replaced.clamp(0, reference_size - 1)] = worst.day
}
