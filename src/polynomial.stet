// Polynomials in the number of a day, kept the way that the engine wants them: as their value and
// differences on day 0. Nothing here has to be exact, since the planner tries every proposal. But
// the last bit of a float can change the wheels on a sheet, so don't regroup the arithmetic.
import math { pi }
import ./engine { Units, column_count, units_per_second }

pub data Polynomial { differences: [F64; column_count] }

// The differences of the `flattest` polynomial of each degree.
type Flats = [[F64; column_count]; column_count]

// They're worked out in advance for stretches of up to two years.
const flats: List<Flats> = List.filled_by(2 * 366, day_count => flats_for(day_count))

fn Polynomial.constant(value: F64) -> Polynomial {
  var differences = [0.0; column_count]
  differences[0] = value
  Polynomial { differences }
}

// Returns the polynomial of least degree that has these values on days 0, 1, 2 and so on, with
// `lift` added to each.
pub fn Polynomial.through(values: [F64], lift: F64) -> Polynomial {
  require values.size <= column_count

  // These become the coefficients of Newton's form.
  var found = [0.0; column_count]
  for day, value in values { found[day] = value + lift }
  for order in 1..values.size {
    for day in reverse order..values.size {
      found[day] = (found[day] - found[day - 1]) / F64(order)
    }
  }

  var polynomial = Polynomial.constant(0.0)
  for day in reverse 0..values.size {
    polynomial = polynomial.times_root(F64(day))
    polynomial.differences[0] += found[day]
  }

  polynomial
}

pub inline fn Polynomial.at(self, day: F64) -> F64 { @by_factors(order => factor(order, day)) }

// The value on a day, from a function that gives that day's `factor` for each order.
pub inline fn Polynomial.by_factors(self, factor_for: fn(Int) -> F64) -> F64 {
  var total = @differences[column_count - 1]
  for order in reverse 0..column_count - 1 {
    total = @differences[order] + total * factor_for(order)
  }

  total
}

// On this day, how many times more the next difference counts than this one does.
pub inline fn factor(order: Int, day: F64) -> F64 { (day - F64(order)) * (1.0 / F64(order + 1)) }

// Multiplies by (day - root). The last column has to be free to take the higher degree.
fn Polynomial.times_root(self, root: F64) -> Polynomial {
  var differences = [0.0; column_count]
  for order in 0..column_count {
    differences[order] = (F64(order) - root) * @differences[order]
    if order > 0 { differences[order] += F64(order) * @differences[order - 1] }
  }

  Polynomial { differences }
}

// Rounds the differences onto the wheels, for use over this many days.
//
// Cranking magnifies what's rounded off the seventh difference some 10^14 times in a year. So the
// highest difference is rounded first, and those below it are moved to cancel most of the damage.
pub fn Polynomial.rounded(self, day_count: Size) -> Units {
  if day_count < flats.size {
    @rounded_by(flats[day_count])
  } else {
    @rounded_by(flats_for(day_count))
  }
}

fn Polynomial.rounded_by(self, flat: Flats) -> Units {
  var units = [0; column_count], roundings = [0.0; column_count]
  for order in reverse 0..column_count {
    var difference = @differences[order]
    for above in reverse order + 1..column_count {
      difference += roundings[above] * flat[above][order]
    }

    exact = difference * F64(units_per_second)
    nearest = if order == 0 { exact.round() } else { round_soon(exact) }
    units[order] = nearest.to_int() else panic("a difference is far more than a day")
    roundings[order] = engine.in_seconds(nearest) - difference
  }

  units
}

// This is `round`, but its answer comes sooner for a number that's seldom halfway.
inline fn round_soon(number: F64) -> F64 {
  even = number.round_half_even()
  if (number - even).abs() == 0.5 { return number.round() }

  even
}

fn flats_for(day_count: Int) -> Flats {
  var flat = [[0.0; column_count]; column_count]
  for degree in 0..column_count { flat[degree] = flattest(degree, day_count).differences }
  flat
}

// Of the polynomials of this degree whose highest difference is 1, returns the one that stays
// closest to zero over the days. That's Chebyshev's.
fn flattest(degree: Int, day_count: Int) -> Polynomial {
  var factorial = 1.0
  for factor in 1..=degree { factorial *= F64(factor) }

  var polynomial = Polynomial.constant(1.0 / factorial)
  for root in 0..degree {
    polynomial =
      polynomial.times_root(F64(day_count - 1) * crowded((F64(root) + 0.5) / F64(degree)))
  }

  polynomial
}

// Moves evenly spaced points from 0 to 1 toward the ends, to Chebyshev's spacing.
pub fn crowded(fraction: F64) -> F64 { (1.0 - (pi * fraction).cos()) / 2.0 }
