// The values that a polynomial is being fitted to, for days 0, 1, 2 and so on.
import hint
import cpu/simd512
import ./engine { column_count }
import ./polynomial { Polynomial }

// This many days are tried side by side.
const width = 8

type Row = [F64; width]

// How far a day's value is above a polynomial.
pub data Miss { day: Int, by: F64 }

// The last row is filled up with NaNs, which are never the worst.
pub type Stretch { rows: List<Row> }

type Factors = [Row; column_count - 1]

// They're worked out in advance for the rows of the first two years.
const factors: List<Factors> = List.filled_by(2 * 366 / width, row => factors_of(row))

pub fn Stretch.new() -> Stretch { Stretch { rows: [] } }

// Takes these values, with `lift` added to each.
pub simd fn Stretch.fill(edit self, values: [F64], lift: F64) {
  simd512.enable()
  @rows.clear()
  whole = values.size / width
  for at in 0..whole {
    var row = [0.0; width]
    for k in 0..width { row[k] = values[at * width + k] + lift }
    @rows.push(row)
  }

  if whole * width < values.size {
    var row = [F64.nan(); width]
    for k, value in values[whole * width..] { row[k] = value + lift }
    @rows.push(row)
  }
}

pub inline fn Stretch.value(self, day: Size) -> F64 { @rows[day / width][day % width] }

// Returns the first of the days that the polynomial misses by most.
pub simd fn Stretch.worst_miss(self, candidate: Polynomial) -> Miss {
  hint.no_inline()
  simd512.enable()
  if @rows.size <= factors.size {
    @worst_miss_by(candidate, (row, order, k) => factors[row][order][k])
  } else {
    @worst_miss_by(candidate, (row, order, k) => polynomial.factor(order, F64(row * width + k)))
  }
}

inline fn Stretch.worst_miss_by(
  self,
  candidate: Polynomial,
  factor: fn(Int, Int, Int) -> F64,
) -> Miss {
  var sizes = [0.0; width], misses = [0.0; width], found_in = [0; width]
  for at in 0..@rows.size {
    for k in 0..width {
      by = @rows[at][k] - candidate.by_factors(order => factor(at, order, k))
      is_worse = by.abs() > sizes[k]
      found_in[k] = if is_worse { at } else { found_in[k] }
      misses[k] = if is_worse { by } else { misses[k] }
      sizes[k] = if is_worse { by.abs() } else { sizes[k] }
    }
  }

  var most = copy sizes
  for apart in [4, 2, 1] {
    was = most
    for k in 0..width {
      most[k] = if was[k] > was[k ^ apart] { was[k] } else { was[k ^ apart] }
    }
  }

  var day = Int.max_value()
  for k in 0..width {
    day = min(day, if sizes[k] == most[k] { found_in[k] *% width +% k } else { Int.max_value() })
  }

  Miss { day, by: misses[day & (width - 1)] }
}

fn factors_of(row: Int) -> Factors {
  var found = [[0.0; width]; column_count - 1]
  for order in 0..column_count - 1 {
    for k in 0..width {
      found[order][k] = polynomial.factor(order, F64(row * width + k))
    }
  }

  found
}
