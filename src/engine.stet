// The difference engine: eight columns of wheels, a crank and a printer. It can only add.
//
// Column 0 holds a time in seconds, column 1 holds its change from one day to the next, column 2
// the change in that change, and so on. So it tabulates any polynomial up to the seventh degree.
import arrays
import ./division { Divisor }
import ./wheels { Column }

pub const column_count = 8

// Each column has this many wheels after the decimal point, which leaves five before it.
pub const fraction_wheels = 11
pub const units_per_second = 100_000_000_000

// A position for every wheel, as the operator sets them by hand.
pub type Setting = [Column; column_count]

// The numbers that a setting stands for, counted in steps of the lowest wheel.
pub type Units = [Int; column_count]

// A whole number of seconds, as the five wheels before the point can show.
pub type Reading = Int where -50_000 <= it < 50_000

pub type Engine { pub readonly columns: Setting }

const one_second = Divisor.of_whole(F64(units_per_second))

pub inline fn in_seconds(units: F64) -> F64 { one_second.divide(units) }

pub fn setting_of(units: Units) -> Setting { arrays.map(units, number => Column.of(number)) }

pub fn Engine.new() -> Engine { Engine { columns: [Column.zero(); column_count] } }

pub fn Engine.reset(edit self, setting: Setting) {
  // Nothing is left over from the work before.
  claim @columns == setting

  @columns = setting
}

// Adds to each column the number that the next one held before this turn.
pub fn Engine.crank(edit self) {
  claim every at in 0..column_count - 1 {
    @columns[at].digits()
      == ((old @columns)[at].digits() + (old @columns)[at + 1].digits()) % wheels.modulus
  }

  claim @columns[column_count - 1] == (old @columns)[column_count - 1]

  for at in 0..column_count - 1 { @columns[at] = @columns[at].plus(@columns[at + 1]) }
}

// What the printer prints. It's only joined to the wheels before column 0's point, so it rounds
// down.
pub fn Engine.reading(self) -> Reading { reading_of(@columns[0].value()) }

pub inline fn reading_of(value: wheels.Value) -> Reading {
  (value + wheels.modulus / 2) / units_per_second - 50_000
}
