// The values that a polynomial is being fitted to, for days 0, 1, 2 and so on.
import cpu/simd512
import ./engine { column_count }
import ./polynomial { Polynomial }
import ./screen { Miss, Screen }

// A block is this many days, which are tried side by side.
const width = 8

type Block = [F64; width]

// The last block is filled up with NaNs, which are never the worst.
pub type Stretch { blocks: List<Block>, screen: Screen }

type Factors = [Block; column_count - 1]

// They're worked out in advance for the days that can be screened.
const factors: List<Factors> = List.filled_by(screen.max_days / width, block => factors_of(block))

pub fn Stretch.new() -> Stretch { Stretch { blocks: [], screen: Screen() } }

// Takes these values, with `lift` added to each.
pub simd fn Stretch.fill(edit self, values: [F64], lift: F64) {
  simd512.enable()
  @blocks.clear()
  @screen.forget()
  whole = values.size / width
  for at in 0..whole {
    var block = [0.0; width]
    for k in 0..width { block[k] = values[at * width + k] + lift }
    @blocks.push(block)
  }

  if whole * width < values.size {
    var block = [F64.nan(); width]
    for k, value in values[whole * width..] { block[k] = value + lift }
    @blocks.push(block)
  }
}

pub inline fn Stretch.value(self, day: Size) -> F64 { @blocks[day / width][day % width] }

// Finds the first of the days that the polynomial misses by most. The size of the miss may be
// rough, but is on the right side of `limit`. If it's within that, the day may be any.
pub simd fn Stretch.worst_miss(edit self, candidate: Polynomial, limit: F64) -> Miss {
  simd512.enable()
  if @screen.worst_miss(candidate, limit) is some(miss) { return miss }
  @exact_worst_miss(candidate)
}

simd fn Stretch.exact_worst_miss(edit self, candidate: Polynomial) -> Miss {
  simd512.enable()
  if @blocks.size > factors.size {
    return worst_among(
      @blocks,
      candidate,
      (block, order, k) => polynomial.factor(order, F64(block * width + k)),
      (_, _) => {},
    )
  }

  // The rounds after this one are screened against it.
  worst = worst_among(
    @blocks,
    candidate,
    (block, order, k) => factors[block][order][k],
    (day, by) => @screen.keep(Miss { day, by }),
  )
  @screen.start_from(candidate, @blocks.size * width, worst)
  worst
}

inline fn worst_among(
  blocks: [Block],
  candidate: Polynomial,
  factor: fn(Int, Int, Int) -> F64,
  keep: fn(Int, F64),
) -> Miss {
  var sizes = [0.0; width], misses = [0.0; width], found_in = [0; width]
  for at in 0..blocks.size {
    for k in 0..width {
      by = blocks[at][k] - candidate.by_factors(order => factor(at, order, k))
      keep(at * width + k, by)
      is_worse = by.abs() > sizes[k]
      found_in[k] = if is_worse { at } else { found_in[k] }
      misses[k] = if is_worse { by } else { misses[k] }
      sizes[k] = if is_worse { by.abs() } else { sizes[k] }
    }
  }

  var most = copy sizes
  for apart in [4, 2, 1] {
    was = most
    for k in 0..width {
      most[k] = if was[k] > was[k ^ apart] { was[k] } else { was[k ^ apart] }
    }
  }

  var day = Int.max_value()
  for k in 0..width {
    day = min(day, if sizes[k] == most[k] { found_in[k] *% width +% k } else { Int.max_value() })
  }

  Miss { day, by: misses[day & (width - 1)] }
}

fn factors_of(block: Int) -> Factors {
  var found = [[0.0; width]; column_count - 1]
  for order in 0..column_count - 1 {
    for k in 0..width {
      found[order][k] = polynomial.factor(order, F64(block * width + k))
    }
  }

  found
}
