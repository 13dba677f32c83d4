// The difference engine: eight columns of wheels, a crank and a printer. It can only add.
//
// Column 0 holds a time in seconds, column 1 holds its change from one day to the next, column 2
// the change in that change, and so on. So it tabulates any polynomial up to the seventh degree.
import cpu/simd512
import ./division { Divisor }
import ./wheels { Bank, Column }

pub const column_count = wheels.bank_size

// Each column has this many wheels after the decimal point, which leaves five before it.
pub const fraction_wheels = 11
pub const units_per_second = 100_000_000_000

// A position for every wheel, as the operator sets them by hand.
pub type Setting = [Column; column_count]

// The numbers that a setting stands for, counted in steps of the lowest wheel.
pub type Units = [Int; column_count]

// A whole number of seconds, as the five wheels before the point can show.
pub type Reading = Int where -50_000 <= it < 50_000

pub type Engine { pub readonly bank: Bank }

const one_second = Divisor.of_whole(F64(units_per_second))

// The rule for the engine, as an operator would follow it on paper. This is what a column holds
// after some turns, in ordinary integers that never overflow.
pub spec fn after_turns(setting: Setting, at: Int, turns: Int) -> Int {
  decreases turns

  if not (0 <= at < column_count) { return 0 }
  if turns <= 0 { return setting[at].value() }
  after_turns(setting, at, turns - 1) + after_turns(setting, at + 1, turns - 1)
}

// The whole seconds in column 0 after some turns, rounded down. Five wheels go round at 50,000.
pub spec fn reading_after(setting: Setting, turns: Int) -> Int {
  (after_turns(setting, 0, turns).floor_div(units_per_second) + 50_000).floor_mod(100_000) - 50_000
}

// Whether the wheels show the last sixteen digits of those integers.
pub spec fn Engine.has_turned(self, setting: Setting, turns: Int) -> Bool {
  every at in 0..column_count {
    @bank.column(at).digits() == after_turns(setting, at, turns).floor_mod(wheels.modulus)
  }
}

// Where the wheels stand now.
pub spec fn Engine.setting(self) -> Setting {
  var setting = [Column.zero(); column_count]
  for at in 0..column_count { setting[at] = @bank.column(at) }
  setting
}

pub inline fn in_seconds(units: F64) -> F64 { one_second.divide(units) }

pub fn setting_of(units: Units) -> Setting {
  claim every at in 0..column_count { result[at].digits() == units[at].floor_mod(wheels.modulus) }

  var setting = [Column.zero(); column_count]
  for at, number in units { setting[at] = Column.of(number) }
  setting
}

pub fn Engine.new() -> Engine { Engine { bank: Bank.of([Column.zero(); column_count]) } }

pub fn Engine.reset(edit self, setting: Setting) {
  // Nothing is left over from the work before.
  claim every at in 0..column_count { @bank.column(at) == setting[at] }
  claim @setting() == setting

  @bank = Bank.of(setting)
}

// Adds to each column the number that the next one held before this turn.
pub inline fn Engine.crank(edit self) {
  claim every at in 0..column_count - 1 {
    wheels.is_sum(@bank.column(at), (old @bank).column(at), (old @bank).column(at + 1))
  }

  claim @bank.column(column_count - 1) == (old @bank).column(column_count - 1)

  @bank.add_neighbors()
}

// What the printer prints. It's only joined to the wheels before column 0's point, so it rounds
// down.
pub inline fn Engine.reading(self) -> Reading {
  claim result == @bank.column(0).value().floor_div(units_per_second)

  @bank.column(0).top_five()
}

// For each day, prints a reading and then turns the crank.
pub simd fn Engine.print_and_crank(edit self, edit readings: [i32]) {
  claim every day, reading in readings { reading == reading_after((old self).setting(), day) }
  claim @has_turned((old self).setting(), readings.size)

  simd512.enable()
  spec start = @setting()
  for day, edit reading in readings {
    invariant @has_turned(start, day)
    invariant every past in 0..day { readings[past] == reading_after(start, past) }

    reading = i32(@reading())
    @crank()
  }
}
