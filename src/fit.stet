// Finds the polynomial whose worst error over a stretch of days is least, by Remez's exchange.
//
// That polynomial is off by the same amount on nine days, above and below in turn, and by no more
// on any other. So start from a guess at those days, the reference, and keep swapping the worst day
// into it. Several fits go side by side, one in each lane, and a lane can start anew in any round.
import cpu/simd512
import ./engine { column_count }
import ./polynomial { Polynomial }
import ./reference { Lane, PerLane, Polynomials, References, Worst, lanes }
import ./stretch { Stretch }

// A fit that's within 1% of the best lasts all but about 0.1% as long.
const good_enough = 1.01
const negligible = 1e-7

// Real fits settle in a dozen rounds or so. This stops one that only chases rounding errors.
const max_rounds = 60

pub type Fits {
  stretches: [Stretch; lanes],
  references: References,
  candidates: Polynomials = [[0.0; lanes]; column_count],
  rounds: PerLane = [0.0; lanes],
  busy: u8 = 0,  // A bit for each lane that has a fit under way.
}

pub fn Fits.new() -> Fits {
  Fits { stretches: [Stretch(), Stretch(), Stretch(), Stretch()], references: References() }
}

pub fn Fits.has_work(self) -> Bool { @busy != 0 }

// Starts to fit values that are for days 0, 1, 2 and so on, with `lift` added to each.
pub fn Fits.start(edit self, lane: Lane, values: [F64], lift: F64) {
  require values.size >= reference.size

  @stretches[lane].fill(values, lift)
  @references.start(lane, values, lift)
  @rounds[lane] = 0.0
  @busy |= u8(1) << lane
}

// The lane's polynomial from the latest round.
pub inline fn Fits.candidate(self, lane: Lane) -> Polynomial {
  var differences = [0.0; column_count]
  for order in 0..column_count { differences[order] = @candidates[order][lane] }
  Polynomial { differences }
}

// Takes each fit on by one round, and returns a bit for each lane whose fit has finished in it.
pub simd fn Fits.round(edit self) -> u8 {
  simd512.enable()
  levels = @references.level(edit @candidates)

  // No polynomial can do better than the level, so a fit that's this close to it has settled.
  var limits = [0.0; lanes]
  for k in 0..lanes { limits[k] = levels[k].abs() * good_enough + negligible }

  // An idle lane is told that its worst day is day 0, with nothing to fit there.
  var worst = Worst { days: [0.0; lanes], heights: [0.0; lanes], misses: [0.0; lanes] }
  for lane in 0..lanes {
    if (@busy >> lane) & 1 == 1 {
      miss = @stretches[lane].worst_miss(@candidate(lane), limits[lane])
      (worst.days[lane], worst.misses[lane]) = (F64(miss.day), miss.by)
      worst.heights[lane] = @stretches[lane].value(miss.day)
    }
  }

  var finished = @references.exchange(levels, worst)
  for k in 0..lanes { @rounds[k] += 1.0 }
  for k in 0..lanes {
    is_settled = worst.misses[k].abs() <= limits[k]
    finished |= if is_settled | (@rounds[k] == F64(max_rounds)) { u8(1) << k } else { 0 }
  }

  finished &= @busy
  @busy &= ~finished
  finished
}
