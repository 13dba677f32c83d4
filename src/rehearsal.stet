// Works out how long a setting can be trusted, which takes in the fit's error, the rounding of the
// differences and the printer's rounding all at once.
//
// The wheels agree with integer addition, so integers can stand in for them until column 0
// overflows, and a setting is never trusted past that. Only the planner does this. A table always
// comes from the engine.
import time
import ./engine { Reading, Setting, Units }
import ./order { Order, Tolerance }
import ./paper
import ./precision { Precision, rounded }
import ./town { Dial }
import ./wheels { Value }

// What each printed time has to meet. The printer adds the dial before it rounds, so the dial
// decides where one minute turns into the next.
pub data Goal { tolerance: Tolerance, precision: Precision = :second, dial: Dial = 0 }

pub fn Goal.of(order: Order) -> Goal {
  claim result.tolerance == order.tolerance

  // Summer's hour is whole minutes, so the standard dial rounds a reading as any day's dial does.
  claim every day: time.DayNumber, reading: Reading {
    rounded(reading + result.dial, result.precision) - result.dial
      == rounded(reading + order.dial_on(day), order.precision) - order.dial_on(day)
  }

  Goal { tolerance: order.tolerance, precision: order.precision, dial: order.standard_dial() }
}

// The time that's printed for these whole seconds, less the dial, as the model's times are here.
inline fn Goal.printed(self, seconds: Int) -> Int { @precision.round(seconds + @dial) - @dial }

// What's printed if the wheels hold just this time. To the minute, nothing nearer can be.
pub fn Goal.nearest(self, seconds: F64) -> Int {
  @printed(seconds.floor().to_int() else panic("a sunrise is within a day of midnight"))
}

// Whether an engine with this setting prints the first `days` times rightly.
spec fn is_right_for(days: Int, setting: Setting, times: [F64], goal: Goal) -> Bool {
  days <= times.size and every day in 0..days { not prints_wrongly(setting, day, times[day], goal) }
}

// Whether it does so, and then gets any next time wrong.
spec fn lasts_just(days: Size, setting: Setting, times: [F64], goal: Goal) -> Bool {
  is_right_for(days, setting, times, goal)
    and (days == times.size or prints_wrongly(setting, days, times[days], goal))
}

// A column 0 that has overflowed is wrong, even if it goes round to a time that's close enough.
spec fn prints_wrongly(setting: Setting, day: Int, seconds: F64, goal: Goal) -> Bool {
  shown = rounded(engine.reading_after(setting, day) + goal.dial, goal.precision) - goal.dial
  not paper.column_0_fits(setting, day) or (F64(shown) - seconds).abs() > F64(goal.tolerance)
}

// Returns how many of the days come before the first that would be printed wrongly.
pub fn trusted_days(units: Units, times: [F64], goal: Goal) -> Size {
  claim lasts_just(result, engine.setting_of(units), times, goal)
  claim paper.reads_as_on_paper(engine.setting_of(units), result)

  numbers = if units.all(number => Value.of(number) is not none) { units } else { shown(units) }
  paper.days_until(
    numbers,
    proof_only(engine.setting_of(units)),
    times.size,
    (day, value) => is_wrong(reading_of(value), times[day], goal),
  )
}

// The numbers that the wheels stand for once they're set, which differ from any that don't fit.
fn shown(units: Units) -> Units { paper.numbers_of(engine.setting_of(units)) }

// Rounds down, as the printer does.
fn reading_of(value: Value) -> Reading {
  claim result == value.floor_div(engine.units_per_second)

  (value + wheels.modulus / 2) / engine.units_per_second - 50_000
}

fn is_wrong(reading: Reading, seconds: F64, goal: Goal) -> Bool {
  (F64(goal.printed(reading)) - seconds).abs() > F64(goal.tolerance)
}
