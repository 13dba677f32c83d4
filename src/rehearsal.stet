// Works out how long a setting can be trusted, which takes in the fit's error, the rounding of the
// differences and the printer's rounding all at once.
//
// The wheels agree with integer addition, so integers can stand in for them until column 0
// overflows. Only the planner does that. A table always comes from the engine.
import ./engine { Engine, Reading, Units }
import ./order { Tolerance }
import ./wheels { Value }

// Returns how many of the days come before the first that would be printed wrongly.
pub fn trusted_days(units: Units, times: [F64], tolerance: Tolerance) -> Size {
  if not units.all(number => Value.of(number) is not none) {
    return trusted_on_wheels(units, times, tolerance)
  }

  // The sums may wrap. But on the first day that column 0 is beyond the wheels' range, it's at most
  // 255 times that range, which an Int holds. So it's right up to that day, which is noticed.
  var columns = units
  for day, seconds in times {
    value = Value.of(columns[0]) else return trusted_on_wheels(units, times, tolerance)
    if is_wrong(reading_of(value), seconds, tolerance) { return day }
    columns = [
      columns[0] +% columns[1],
      columns[1] +% columns[2],
      columns[2] +% columns[3],
      columns[3] +% columns[4],
      columns[4] +% columns[5],
      columns[5] +% columns[6],
      columns[6] +% columns[7],
      columns[7],
    ]
  }

  times.size
}

// Rounds down, as the printer does.
fn reading_of(value: Value) -> Reading {
  (value + wheels.modulus / 2) / engine.units_per_second - 50_000
}

fn is_wrong(reading: Reading, seconds: F64, tolerance: Tolerance) -> Bool {
  (F64(reading) - seconds).abs() > F64(tolerance)
}

fn trusted_on_wheels(units: Units, times: [F64], tolerance: Tolerance) -> Size {
  var machine = Engine()
  machine.reset(engine.setting_of(units))
  for day, seconds in times {
    if is_wrong(machine.reading(), seconds, tolerance) { return day }
    machine.crank()
  }

  times.size
}
