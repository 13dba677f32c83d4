// A quick look for a polynomial's worst miss, in floats of half the width.
//
// The later rounds of a fit only nudge its polynomial. So their misses are an earlier round's less
// that nudge, and both of those are small enough for F32s. This also works out how far off it may
// be, and only answers if the exact search would have led the fit to the same next step.
import ./engine { column_count }
import ./polynomial { Polynomial }

// A strip is this many days, which are tried side by side.
const width = 16

// A longer stretch isn't screened.
pub const max_days = 1024
const max_strips = max_days / width

type StripCount = Int where 0 <= it <= max_strips
type Strip = [F32; width]
type Terms = [F64; column_count]

// How far a day's value is above a polynomial.
pub data Miss { day: Int, by: F64 }

// The exact search's findings for an earlier polynomial. With no strips, there are none yet.
pub type Screen {
  earlier: Polynomial,
  worst_size: F64 = 0.0,
  strip_count: StripCount = 0,
  misses: [F32; max_days] = [0.0; max_days],
}

// What's needed for stretches of one number of strips. A nudge is rewritten in powers of the days
// from the middle of the stretch, since its differences would cancel too much for F32s.
type Basis {
  powers: [Terms; column_count],  // Those of each difference, when it's 1.
  rough_errors: Terms,            // The most that F32s can add for each power, when it's 1.
  fine_errors: Terms,             // The most that F64s can add for each difference, when it's 1.
}

// The error of one rounding, times more than the roundings that a term goes through. That's 10 in
// F32s, and 66 in F64s, counting those of the exact search. The last is for what underflows.
const rough_error = 16.0 / F64(1 << 24)
const fine_error = 128.0 / F64(1 << 53)
const least_error = 1e-20

const bases: List<Basis> = List.filled_by(max_strips + 1, strip_count => basis_for(strip_count))

// For each lane, the two largest sizes of its misses, and the largest's day and signed miss.
type Findings { sizes: Strip, runners_up: Strip, offsets: Strip, misses: Strip }

pub fn Screen.new() -> Screen { Screen { earlier: Polynomial.through([], 0.0) } }

pub fn Screen.forget(edit self) { @strip_count = 0 }

// The exact search gives each day's miss to this, and then calls `start_from`.
pub inline fn Screen.keep(edit self, miss: Miss) { @misses[miss.day] = F32(miss.by) }

pub inline fn Screen.start_from(edit self, earlier: Polynomial, day_count: Size, worst: Miss) {
  (@earlier, @worst_size, @strip_count) = (earlier, worst.by.abs(), day_count.ceil_div(width))

  // A NaN is never the worst.
  @misses[day_count..@strip_count * width].fill(F32.nan())
}

// Returns none if it can't tell. Otherwise the miss is within `limit` just if the exact worst one
// is, and if it isn't, it has that one's day and sign.
pub inline fn Screen.worst_miss(self, candidate: Polynomial, limit: F64) -> Miss? {
  if @strip_count == 0 { return none }

  (nudge, error) = @nudge_to(candidate)
  found = @search(nudge)
  var most = copy found.sizes
  for apart in [8, 4, 2, 1] {
    was = most
    for k in 0..width {
      most[k] = if was[k] > was[k ^ apart] { was[k] } else { was[k ^ apart] }
    }
  }

  // The worst may be too high by the error, and a rival too low. The third is for this sum's own.
  doubt = F32(3.0 * error)
  var leaders = u16(0), rivals = u16(0)
  for k in 0..width {
    leaders |= if found.sizes[k] + doubt >= most[k] { u16(1) << k } else { 0 }
  }

  for k in 0..width {
    rivals |= if found.runners_up[k] + doubt >= most[k] { u16(1) << k } else { 0 }
  }

  size = F64(most[0])
  stands_out = (size - error > limit) & (leaders.count_ones() == 1) & (rivals == 0)
  if not (stands_out | (size + error < limit)) { return none }

  lane = leaders.trailing_zeros()
  offset = F64(found.offsets[lane]).to_int() else panic("a day is a whole number")
  Miss { day: middle_of(@strip_count) + offset, by: F64(found.misses[lane]) }
}

inline fn middle_of(strip_count: Int) -> Int { strip_count * width / 2 }

// Returns the coefficients of the nudge, and the most that a miss which uses them can be off by.
inline fn Screen.nudge_to(self, candidate: Polynomial) -> ([F32; column_count], F64) {
  basis = bases[@strip_count]
  var changes = [0.0; column_count], powers = [0.0; column_count], errors = [0.0; column_count]
  for k in 0..column_count {
    changes[k] = candidate.differences[k] - @earlier.differences[k]
  }

  for order in 0..column_count {
    for k in 0..column_count {
      powers[k] = changes[order].mul_add(basis.powers[order][k], powers[k])
    }
  }

  for k in 0..column_count {
    errors[k] = powers[k].abs() * basis.rough_errors[k]
      + (candidate.differences[k].abs() + @earlier.differences[k].abs()) * basis.fine_errors[k]
  }

  for apart in [4, 2, 1] {
    was = errors
    for k in 0..column_count { errors[k] = was[k] + was[k ^ apart] }
  }

  var nudge = [F32(0); column_count]
  for k in 0..column_count { nudge[k] = F32(powers[k]) }
  (nudge, errors[0] + @worst_size * rough_error + least_error)
}

inline fn Screen.search(self, nudge: [F32; column_count]) -> Findings {
  var sizes = [F32(0); width], runners_up = [F32(0); width], misses = [F32(0); width]
  var offsets = [F32(0); width], days = [F32(0); width]
  for k in 0..width { days[k] = F32(k) - F32(middle_of(@strip_count)) }
  for strip in 0..@strip_count {
    for k in 0..width {
      var total = nudge[column_count - 1]
      for power in reverse 0..column_count - 1 { total = total.mul_add(days[k], nudge[power]) }
      by = @misses[strip * width + k] - total
      is_worse = by.abs() > sizes[k]
      lesser = if is_worse { sizes[k] } else { by.abs() }
      runners_up[k] = if lesser > runners_up[k] { lesser } else { runners_up[k] }
      offsets[k] = if is_worse { days[k] } else { offsets[k] }
      misses[k] = if is_worse { by } else { misses[k] }
      sizes[k] = if is_worse { by.abs() } else { sizes[k] }
      days[k] += F32(width)
    }
  }

  Findings { sizes, runners_up, offsets, misses }
}

fn basis_for(strip_count: Int) -> Basis {
  middle = F64(middle_of(strip_count))
  var basis = Basis {
    powers: [[0.0; column_count]; column_count],
    rough_errors: [rough_error; column_count],
    fine_errors: [fine_error; column_count],
  }

  // Each difference counts (day - order) / (order + 1) times as much as the one before.
  basis.powers[0][0] = 1.0
  for order in 0..column_count - 1 {
    for power in 0..column_count {
      raised = if power == 0 { 0.0 } else { basis.powers[order][power - 1] }
      basis.powers[order + 1][power] =
        (raised + basis.powers[order][power] * (middle - F64(order))) / F64(order + 1)
    }

    basis.rough_errors[order + 1] = basis.rough_errors[order] * middle
    basis.fine_errors[order + 1] = basis.fine_errors[order] * 2.0 * middle / F64(order + 1)
  }

  basis
}
