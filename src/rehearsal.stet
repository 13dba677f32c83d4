// Works out how long a setting can be trusted, which takes in the fit's error, the rounding of the
// differences and the printer's rounding all at once.
//
// The wheels agree with integer addition, so integers can stand in for them until column 0
// overflows, and a setting is never trusted past that. Only the planner does this. A table always
// comes from the engine.
import time
import ./engine { Reading, Setting, Units, after_turns, column_count }
import ./order { Order, Tolerance }
import ./precision { Precision, rounded }
import ./town { Dial }
import ./wheels { Value }

// What each printed time has to meet. The printer adds the dial before it rounds, so the dial
// decides where one minute turns into the next.
pub data Goal { tolerance: Tolerance, precision: Precision = :second, dial: Dial = 0 }

pub fn Goal.of(order: Order) -> Goal {
  claim result.tolerance == order.tolerance

  // Summer's hour is whole minutes, so the standard dial rounds a reading as any day's dial does.
  claim every day: time.DayNumber, reading: Reading {
    rounded(reading + result.dial, result.precision) - result.dial
      == rounded(reading + order.dial_on(day), order.precision) - order.dial_on(day)
  }

  Goal { tolerance: order.tolerance, precision: order.precision, dial: order.standard_dial() }
}

// The time that's printed for these whole seconds, less the dial, as the model's times are here.
inline fn Goal.printed(self, seconds: Int) -> Int { @precision.round(seconds + @dial) - @dial }

// What's printed if the wheels hold just this time. To the minute, nothing nearer can be.
pub fn Goal.nearest(self, seconds: F64) -> Int {
  @printed(seconds.floor().to_int() else panic("a sunrise is within a day of midnight"))
}

// Whether an engine with this setting prints the first `days` times rightly.
spec fn is_right_for(days: Int, setting: Setting, times: [F64], goal: Goal) -> Bool {
  days <= times.size and every day in 0..days { not prints_wrongly(setting, day, times[day], goal) }
}

// Whether it does so, and then gets any next time wrong.
spec fn lasts_just(days: Size, setting: Setting, times: [F64], goal: Goal) -> Bool {
  is_right_for(days, setting, times, goal)
    and (days == times.size or prints_wrongly(setting, days, times[days], goal))
}

// A column 0 that has overflowed is wrong, even if it goes round to a time that's close enough.
spec fn prints_wrongly(setting: Setting, day: Int, seconds: F64, goal: Goal) -> Bool {
  shown = rounded(engine.reading_after(setting, day) + goal.dial, goal.precision) - goal.dial
  Value.of(after_turns(setting, 0, day)) is none
    or (F64(shown) - seconds).abs() > F64(goal.tolerance)
}

// Returns how many of the days come before the first that would be printed wrongly.
pub fn trusted_days(units: Units, times: [F64], goal: Goal) -> Size {
  claim lasts_just(result, engine.setting_of(units), times, goal)

  // On each of those days, the engine prints what an operator gets by adding on paper.
  claim every day in 0..result {
    engine.reading_after(engine.setting_of(units), day)
      == after_turns(engine.setting_of(units), 0, day).floor_div(engine.units_per_second)
  }

  spec setting = engine.setting_of(units)
  var columns = if units.all(number => Value.of(number) is not none) { units } else { shown(units) }
  for day, seconds in times {
    invariant every at in 0..column_count { columns[at] == wrapped(after_turns(setting, at, day)) }
    invariant is_right_for(day, setting, times, goal)
    invariant fits_before(setting, day)  // This is what keeps the first overflow small.

    // The sums may wrap. But on the first day that column 0 is beyond the wheels' range, it's at
    // most 255 times that range, which an Int holds. So it's right up to that day, which is
    // noticed.
    proof overflow_is_small(setting, day, 0)
    prove columns[0] == after_turns(setting, 0, day)

    value = Value.of(columns[0]) else return day
    if is_wrong(reading_of(value), seconds, goal) { return day }
    columns = [
      columns[0] +% columns[1],
      columns[1] +% columns[2],
      columns[2] +% columns[3],
      columns[3] +% columns[4],
      columns[4] +% columns[5],
      columns[5] +% columns[6],
      columns[6] +% columns[7],
      columns[7],
    ]
  }

  times.size
}

// The numbers that the wheels stand for once they're set, which differ from any that don't fit.
fn shown(units: Units) -> Units {
  claim every at in 0..column_count { result[at] == engine.setting_of(units)[at].value() }

  var numbers = [0; column_count]
  for at, column in engine.setting_of(units) { numbers[at] = column.value() }
  numbers
}

// What's left of a number in an Int whose sums wrap.
spec fn wrapped(number: Int) -> Int { (number + (1 << 63)).floor_mod(1 << 64) - (1 << 63) }

const wheel_range = wheels.modulus / 2

// Whether column 0 has stayed within the wheels' range before this day.
spec fn fits_before(setting: Setting, day: Int) -> Bool {
  every past in 0..day { after_turns(setting, 0, past).abs() <= wheel_range }
}

// Each column is the change in the one before, so it's at most twice as large.
proof fn differences_are_small(setting: Setting, day: Int, at: Int, turns: Int) {
  require fits_before(setting, day), 0 <= at < column_count, 0 <= turns, at + turns < day
  decreases at
  claim after_turns(setting, at, turns).abs() <= (1 << at) * wheel_range

  if at > 0 {
    differences_are_small(setting, day, at - 1, turns)
    differences_are_small(setting, day, at - 1, turns + 1)
  }
}

// Column 0's next number is a sum of one such difference from each column.
proof fn overflow_is_small(setting: Setting, day: Int, at: Int) {
  require fits_before(setting, day), 0 <= at <= column_count, at <= day
  decreases column_count - at
  claim after_turns(setting, at, day - at).abs() <= (256 - (1 << at)) * wheel_range

  if at < column_count and at < day {
    differences_are_small(setting, day, at, day - at - 1)
    overflow_is_small(setting, day, at + 1)
  }
}

// Rounds down, as the printer does.
fn reading_of(value: Value) -> Reading {
  claim result == value.floor_div(engine.units_per_second)

  (value + wheels.modulus / 2) / engine.units_per_second - 50_000
}

fn is_wrong(reading: Reading, seconds: F64, goal: Goal) -> Bool {
  (F64(goal.printed(reading)) - seconds).abs() > F64(goal.tolerance)
}
