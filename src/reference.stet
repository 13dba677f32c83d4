// The nine days that a fit is leveled on, for several fits side by side.
//
// Each step of the arithmetic waits for the one before, so a vector does it for all its lanes in
// the time that one would take. In each lane, the floats round just as they would alone.
import ./division { Divisor }
import ./engine { column_count }
import ./polynomial { crowded }

pub const lanes = 4
pub const size = column_count + 1

const pair_count = size * (size - 1) / 2

pub type Lane = Int where 0 <= it < lanes

// A number for each lane. Days are floats too, so that they can share its vectors.
pub type PerLane = [F64; lanes]

// The differences of a polynomial for each lane.
pub type Polynomials = [PerLane; column_count]

// The days are in order, and `heights` has the values on them.
pub type References { days: [PerLane; size], heights: [PerLane; size] }

// For each lane, the day that its polynomial misses by most, the value there and that miss.
pub data Worst { days: PerLane, heights: PerLane, misses: PerLane }

// The number of days between each pair of a reference's days, as the parts of a Divisor.
type Runs { highs: [PerLane; pair_count], lows: [PerLane; pair_count] }

// They're worked out in advance for stretches of up to two years.
const first_guesses: List<[Int; size]> =
  List.filled_by(2 * 366, day_count => first_guess(max(day_count, size)))

pub fn References.new() -> References {
  var days = [[0.0; lanes]; size]
  for at in 0..size { days[at] = [F64(at); lanes] }
  References { days, heights: [[0.0; lanes]; size] }
}

// Starts the lane on values that are for days 0, 1, 2 and so on, with `lift` added to each.
pub fn References.start(edit self, lane: Lane, values: [F64], lift: F64) {
  require values.size >= size

  guess = first_guesses.get(values.size) else first_guess(values.size)
  for at, day in guess {
    (@days[at][lane], @heights[at][lane]) = (F64(day), values[day] + lift)
  }
}

// Spreads distinct days over the stretch, more thickly at its ends.
fn first_guess(day_count: Int) -> [Int; size] {
  spare = F64(day_count - size)
  var days = [0; size]
  for at in 0..size {
    offset = (spare * crowded(F64(at) / F64(size - 1))).round()
    days[at] = at + (offset.to_int() else panic("an offset is within the stretch"))
  }

  days
}

// Finds the polynomials that miss the days by `level`, `-level`, `level` and so on, and returns
// those levels.
pub inline fn References.level(self, edit found: Polynomials) -> PerLane {
  var runs = Runs { highs: [[0.0; lanes]; pair_count], lows: [[0.0; lanes]; pair_count] }
  var heights = copy @heights, signs = [[0.0; lanes]; size]
  for at in 0..size { signs[at] = [alternating(at); lanes] }
  for order in 1..size {
    for at in reverse order..size {
      for k in 0..lanes {
        run = Divisor.of_whole(@days[at][k] - @days[at - order][k])
        (runs.highs[pair(at, order)][k], runs.lows[pair(at, order)][k]) = (run.high, run.low)
      }

      runs.divide_difference(edit heights, at, order)
      runs.divide_difference(edit signs, at, order)
    }
  }

  // This level cancels the eighth difference, for which the engine has no column.
  var levels = [0.0; lanes], shifted = [[0.0; lanes]; size]
  for k in 0..lanes {
    levels[k] = heights[column_count][k] / signs[column_count][k]
  }

  for at in 0..column_count {
    for k in 0..lanes {
      shifted[at][k] = @heights[at][k] - levels[k] * alternating(at)
    }
  }

  for order in 1..column_count {
    for at in reverse order..column_count { runs.divide_difference(edit shifted, at, order) }
  }

  found = @multiplied_out(shifted)
  levels
}

// Numbers the pair of days that are at `at` and `order` places before it.
inline fn pair(at: Int, order: Int) -> Int { at * (at - 1) / 2 + order - 1 }

// One step in a table of divided differences.
inline fn Runs.divide_difference(self, edit table: [PerLane; size], at: Int, order: Int) {
  for k in 0..lanes {
    run = Divisor { high: @highs[pair(at, order)][k], low: @lows[pair(at, order)][k] }
    table[at][k] = run.divide(table[at][k] - table[at - 1][k])
  }
}

// Turns the coefficients of Newton's form into differences, as Polynomial.through does.
inline fn References.multiplied_out(self, coefficients: [PerLane; size]) -> Polynomials {
  var found = [[0.0; lanes]; column_count]
  found[0] = coefficients[column_count - 1]
  for degree in 1..column_count {
    at = column_count - 1 - degree
    for k in 0..lanes { found[degree][k] = F64(degree) * found[degree - 1][k] }
    for order in reverse 1..degree {
      for k in 0..lanes {
        found[order][k] =
          (F64(order) - @days[at][k]) * found[order][k] + F64(order) * found[order - 1][k]
      }
    }

    for k in 0..lanes {
      found[0][k] = coefficients[at][k] - @days[at][k] * found[0][k]
    }
  }

  found
}

inline fn alternating(at: Int) -> F64 {
  if at % 2 == 0 { 1.0 } else { -1.0 }
}

// Swaps each worst day in, so that the days stay in order and their misses still alternate. Returns
// a bit for each lane that has its day already, and so is left as it is.
pub inline fn References.exchange(edit self, levels: PerLane, worst: Worst) -> u8 {
  var next = [0.0; lanes], next_sign = [1.0; lanes], next_day = copy @days[0]
  for at in 0..size {
    for k in 0..lanes {
      is_before = @days[at][k] < worst.days[k]
      next[k] = if is_before { F64(at + 1) } else { next[k] }
      next_sign[k] = if is_before { alternating(at + 1) } else { next_sign[k] }
      next_day[k] = if is_before { @days[min(at + 1, size - 1)][k] } else { next_day[k] }
    }
  }

  var replaced = [0.0; lanes], repeated = u8(0)
  for k in 0..lanes {
    is_like_next = (next_sign[k] * levels[k] > 0.0) == (worst.misses[k] > 0.0)
    replaced[k] = if is_like_next | (next_day[k] == worst.days[k]) {
      next[k]
    } else {
      next[k] - 1.0
    }
  }

  for k in 0..lanes {
    repeated |= if next_day[k] == worst.days[k] { u8(1) << k } else { 0 }
  }

  put(edit @days, replaced, worst.days)
  put(edit @heights, replaced, worst.heights)
  repeated
}

// Beyond either end there's no day to replace, so the one at the other end goes.
inline fn put(edit numbers: [PerLane; size], replaced: PerLane, new: PerLane) {
  was = copy numbers
  for at in 0..size {
    before = if at == 0 { new } else { was[at - 1] }
    after = if at == size - 1 { new } else { was[at + 1] }
    for k in 0..lanes {
      moved = if replaced[k] == -1.0 { before[k] } else { after[k] }
      kept = if (replaced[k] == -1.0) | (replaced[k] == F64(size)) { moved } else { was[at][k] }
      numbers[at][k] = if replaced[k] == F64(at) { new[k] } else { kept }
    }
  }
}
