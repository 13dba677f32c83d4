// The plain version of polynomial.stet, which has to round every number in the same way.
import math { pi }
import ./engine { Setting, column_count }
import ./wheels { Column }

pub data Polynomial { differences: [F64; column_count] }

fn Polynomial.constant(value: F64) -> Polynomial {
  var differences = [0.0; column_count]
  differences[0] = value
  Polynomial { differences }
}

// Returns the polynomial of least degree that has these values on these distinct days.
pub fn Polynomial.through(days: [Int], values: [F64]) -> Polynomial {
  require days.size == values.size, days.size <= column_count

  var polynomial = Polynomial.constant(0.0)
  for at, coefficient in reverse divided_differences(days, values) {
    polynomial = polynomial.times_root(F64(days[at]))
    polynomial.differences[0] += coefficient
  }

  polynomial
}

// Returns the coefficients of Newton's form of the polynomial through the points.
pub fn divided_differences(days: [Int], values: [F64]) -> List<F64> {
  require days.size == values.size

  var found = copy values
  for order in 1..days.size {
    for at in reverse order..days.size {
      found[at] = (found[at] - found[at - 1]) / F64(days[at] - days[at - order])
    }
  }

  found
}

pub fn Polynomial.at(self, day: Int) -> F64 {
  var total = 0.0
  for order in reverse 0..column_count {
    total = @differences[order] + total * (F64(day - order) * (1.0 / F64(order + 1)))
  }

  total
}

// Multiplies by (day - root). The last column has to be free to take the higher degree.
fn Polynomial.times_root(self, root: F64) -> Polynomial {
  var differences = [0.0; column_count]
  for order in 0..column_count {
    differences[order] = (F64(order) - root) * @differences[order]
    if order > 0 { differences[order] += F64(order) * @differences[order - 1] }
  }

  Polynomial { differences }
}

// Rounds the differences onto the wheels, for use over this many days.
//
// Cranking magnifies what's rounded off the seventh difference some 10^14 times in a year. So the
// highest difference is rounded first, and those below it are moved to cancel most of the damage.
pub fn Polynomial.setting(self, day_count: Int) -> Setting {
  scale = F64(engine.units_per_second)
  var setting = [Column.zero(); column_count], differences = @differences
  for order in reverse 0..column_count {
    units = (differences[order] * scale).round()
    setting[order] = Column.of(units.to_int() else panic("a difference is far more than a day"))

    rounding = units / scale - differences[order]
    flat = flattest(order, day_count)
    for below in 0..order { differences[below] += rounding * flat.differences[below] }
  }

  setting
}

// Of the polynomials of this degree whose highest difference is 1, returns the one that stays
// closest to zero over the days. That's Chebyshev's.
fn flattest(degree: Int, day_count: Int) -> Polynomial {
  var factorial = 1.0
  for factor in 1..=degree { factorial *= F64(factor) }

  var polynomial = Polynomial.constant(1.0 / factorial)
  for root in 0..degree {
    polynomial =
      polynomial.times_root(F64(day_count - 1) * crowded((F64(root) + 0.5) / F64(degree)))
  }

  polynomial
}

// Moves evenly spaced points from 0 to 1 toward the ends, to Chebyshev's spacing.
pub fn crowded(fraction: F64) -> F64 { (1.0 - (pi * fraction).cos()) / 2.0 }
