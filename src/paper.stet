// Adds as an operator would on paper, where no column goes round, as far as column 0's overflow.
//
// The wheels can't show that day themselves, since column 1 may have gone round before it. Ints
// can, though their sums may wrap. On the first day that column 0 is beyond the wheels' range, it's
// at most 255 times that range, which an Int holds. So it's right up to that day.
import ./engine { Setting, Units, after_turns, column_count }
import ./wheels { Value }

// Whether column 0 is from -50,000 s to just under 50,000 s after this many turns.
pub spec fn column_0_fits(setting: Setting, turns: Int) -> Bool {
  Value.of(after_turns(setting, 0, turns)) is not none
}

// Whether the wheels' reading on each of the first few days is what ordinary integers give.
pub spec fn reads_as_on_paper(setting: Setting, days: Int) -> Bool {
  every turns in 0..days {
    engine.reading_after(setting, turns)
      == after_turns(setting, 0, turns).floor_div(engine.units_per_second)
  }
}

// Returns how many of the days come before column 0 overflows.
pub fn days_before_overflow(setting: Setting, days: Size) -> Size {
  claim result <= days and every day in 0..result { column_0_fits(setting, day) }
  claim result == days or not column_0_fits(setting, result)

  days_until(numbers_of(setting), proof_only(setting), days, (_, _) => false)
}

// Adds once a day, starting from a setting's numbers. Returns how many of the days come before
// column 0 overflows, or `stops` is true of the day and column 0.
pub inline fn days_until(
  numbers: Units,
  setting: ProofOnly<Setting>,
  days: Size,
  stops: fn(Size, Value) -> Bool,
) -> Size {
  proved require every at in 0..column_count { numbers[at] == setting[at].value() }
  claim result <= days
  claim every day in 0..result {
    column_0_fits(setting, day) and not stops(day, after_turns(setting, 0, day))
  }

  claim result == days
    or not column_0_fits(setting, result)
    or stops(result, after_turns(setting, 0, result))

  var columns = numbers
  for day in 0..days {
    invariant every at in 0..column_count { columns[at] == wrapped(after_turns(setting, at, day)) }
    invariant fits_before(setting, day)  // This is what keeps the first overflow small.

    proof overflow_is_small(setting, day, 0)
    prove columns[0] == after_turns(setting, 0, day)

    value = Value.of(columns[0]) else return day
    if stops(day, value) { return day }
    columns = turned(columns)
  }

  days
}

// The numbers that the wheels stand for.
pub fn numbers_of(setting: Setting) -> Units {
  claim every at in 0..column_count { result[at] == setting[at].value() }

  var numbers = [0; column_count]
  for at, column in setting { numbers[at] = column.value() }
  numbers
}

// The columns after one turn of the crank.
inline fn turned(columns: Units) -> Units {
  [
    columns[0] +% columns[1],
    columns[1] +% columns[2],
    columns[2] +% columns[3],
    columns[3] +% columns[4],
    columns[4] +% columns[5],
    columns[5] +% columns[6],
    columns[6] +% columns[7],
    columns[7],
  ]
}

// What's left of a number in an Int whose sums wrap.
spec fn wrapped(number: Int) -> Int { (number + (1 << 63)).floor_mod(1 << 64) - (1 << 63) }

const wheel_range = wheels.modulus / 2

// Whether column 0 has stayed within the wheels' range before this day.
spec fn fits_before(setting: Setting, day: Int) -> Bool {
  every past in 0..day { column_0_fits(setting, past) }
}

// Each column is the change in the one before, so it's at most twice as large.
proof fn differences_are_small(setting: Setting, day: Int, at: Int, turns: Int) {
  require fits_before(setting, day), 0 <= at < column_count, 0 <= turns, at + turns < day
  decreases at
  claim after_turns(setting, at, turns).abs() <= (1 << at) * wheel_range

  if at > 0 {
    differences_are_small(setting, day, at - 1, turns)
    differences_are_small(setting, day, at - 1, turns + 1)
  }
}

// Column 0's next number is a sum of one such difference from each column.
proof fn overflow_is_small(setting: Setting, day: Int, at: Int) {
  require fits_before(setting, day), 0 <= at <= column_count, at <= day
  decreases column_count - at
  claim after_turns(setting, at, day - at).abs() <= (256 - (1 << at)) * wheel_range

  if at < column_count and at < day {
    differences_are_small(setting, day, at, day - at - 1)
    overflow_is_small(setting, day, at + 1)
  }
}
