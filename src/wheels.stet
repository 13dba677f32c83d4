// A column of sixteen decimal wheels, and the mechanism that adds one column to another.
//
// The wheels are the sixteen nibbles of one word, lowest first, so a column that's written in
// hexadecimal reads as its digits. A negative number is held as its ten's complement, so -1 is all
// nines, and the carry out of the top wheel is lost.

pub const wheel_count = 16

// How many positions a column has. Half of them stand for negative numbers.
pub const modulus = 10_000_000_000_000_000

pub type Value = Int where -modulus / 2 <= it < modulus / 2

// The lowest bit of each wheel, and the highest. A set of wheels is a word with only the highest.
const ones: u64 = 0x1111_1111_1111_1111
const eights = 8 * ones

pub type Column { wheels: u64 }
  claim is_decimal(@wheels)

Column is Equal

// Whether no wheel is past nine.
spec fn is_decimal(wheels: u64) -> Bool {
  (wheels >> 3) & ((wheels >> 2) | (wheels >> 1)) & ones == 0
}

// The digit on one wheel.
spec fn digit(wheels: u64, place: Int) -> Int {
  if 0 <= place < wheel_count { Int((wheels >> (4 * place)) & 15) } else { 0 }
}

// The number that's spelled by the wheels from this place up.
spec fn spelled_from(wheels: u64, place: Int) -> Int {
  if place >= wheel_count { 0 } else { digit(wheels, place) + 10 * spelled_from(wheels, place + 1) }
}

pub fn Column.zero() -> Column { Column { wheels: 0 } }

// Sets the wheels to the number's last sixteen digits, or to their complement if it's negative.
pub fn Column.of(number: Int) -> Column {
  claim if Value.of(number) is some(exact) { result.value() == exact }
  claim result.digits() == number.floor_mod(modulus)

  var wheels = u64(0), rest = number.floor_mod(modulus)
  for place in 0..wheel_count {
    wheels |= u64(rest % 10) << (4 * place)
    rest /= 10
  }

  Column { wheels }
}

// The number that the wheels spell, taking no notice of signs.
pub fn Column.digits(self) -> Int {
  claim 0 <= result < modulus
  claim result == spelled_from(@wheels, 0)

  // Neighboring groups of 1, 2, 4 and 8 wheels are joined in turn.
  pairs = (@wheels & 0x0F0F_0F0F_0F0F_0F0F) + ((@wheels >> 4) & 0x0F0F_0F0F_0F0F_0F0F) * 10
  fours = (pairs & 0x00FF_00FF_00FF_00FF) + ((pairs >> 8) & 0x00FF_00FF_00FF_00FF) * 100
  halves = (fours & 0x0000_FFFF_0000_FFFF) + ((fours >> 16) & 0x0000_FFFF_0000_FFFF) * 10_000
  Int(halves & 0xFFFF_FFFF) + Int(halves >> 32) * 100_000_000
}

// The number that the column stands for, which is negative if the top wheel shows five or more.
pub fn Column.value(self) -> Value {
  digits = @digits()
  if digits < modulus / 2 { digits } else { digits - modulus }
}

// The number that the top five wheels stand for by themselves.
pub inline fn Column.top_five(self) -> i32 {
  claim result == @value().floor_div(modulus / 100_000)

  top = i32(@wheels >> 44)
  pairs = (top & 0xF_0F0F) + ((top >> 4) & 0x0F0F) * 10
  digits = (pairs & 0xFF) + ((pairs >> 8) & 0xFF) * 100 + (pairs >> 16) * 10_000
  if digits < 50_000 { digits } else { digits - 100_000 }
}

// The digit on one wheel, as text.
pub spec fn Column.numeral(self, place: Int) -> u8 { u8('0' + digit(@wheels, place)) }

// Whether the words have the digits on the top eight wheels and on the rest, as text.
pub spec fn Column.has_numerals(self, high: u64, low: u64) -> Bool {
  every k in 0..8 {
    byte_of(high, k) == @numeral(15 - k) and byte_of(low, k) == @numeral(7 - k)
  }
}

// Each word's first byte is its lowest.
pub inline fn Column.numerals(self) -> (u64, u64) {
  claim @has_numerals(result.0, result.1)

  (numerals_of(@wheels >> 32), numerals_of(@wheels & 0xFFFF_FFFF))
}

inline fn numerals_of(eight_wheels: u64) -> u64 {
  fours = (eight_wheels | (eight_wheels << 16)) & 0x0000_FFFF_0000_FFFF
  pairs = (fours | (fours << 8)) & 0x00FF_00FF_00FF_00FF
  (((pairs | (pairs << 4)) & 0x0F0F_0F0F_0F0F_0F0F) | 0x3030_3030_3030_3030).swap_bytes()
}

// The reverse of `numerals`. Only the low half of each byte is looked at, and it has to be a digit.
pub inline fn Column.of_numerals(high: u64, low: u64) -> Column? {
  claim every column: Column {
    if column.has_numerals(high, low) { result == column }
  }

  wheels = (wheels_of(high) << 32) | wheels_of(low)
  prove every column: Column {
    if column.has_numerals(high, low) { wheels == column.wheels }
  } by {
    numerals_undone(column, high, low)
  }

  if (wheels >> 3) & ((wheels >> 2) | (wheels >> 1)) & ones == 0 { Column { wheels } } else { none }
}

inline fn wheels_of(numerals: u64) -> u64 {
  digits = numerals.swap_bytes() & 0x0F0F_0F0F_0F0F_0F0F
  pairs = (digits | (digits >> 4)) & 0x00FF_00FF_00FF_00FF
  fours = (pairs | (pairs >> 8)) & 0x0000_FFFF_0000_FFFF
  (fours | (fours >> 16)) & 0xFFFF_FFFF
}

proof fn numerals_undone(column: Column, high: u64, low: u64) {
  claim if column.has_numerals(high, low) {
    (wheels_of(high) << 32) | wheels_of(low) == column.wheels
  }

  (top, rest) = (numerals_of(column.wheels >> 32), numerals_of(column.wheels & 0xFFFF_FFFF))
  prove column.has_numerals(top, rest)
  same_bytes(high, top)
  same_bytes(low, rest)
}

proof fn same_bytes(a: u64, b: u64) {
  claim if every k in 0..8 { byte_of(a, k) == byte_of(b, k) } { a == b } by bits
}

// Sixteen numerals that are read as an ordinary decimal give the column's number.
pub proof fn numerals_spell_digits(column: Column, text: [u8]) {
  require text.size == wheel_count
  require every k in 0..wheel_count { text[k] == column.numeral(wheel_count - 1 - k) }
  claim every byte in text { byte.is_digit() }
  claim value_of_digits(text, 10) == column.digits()

  prove every place in 0..16 { digit(column.wheels, place) < 10 } by bits
  prove every k in 0..wheel_count + 1 {
    value_of_digits(text[..k], 10) == spelled_from(column.wheels, wheel_count - k)
  }
}

pub const bank_size = 8

// Columns side by side, as one vector holds them.
pub type Bank { columns: [u64; bank_size] }
  claim every at in 0..bank_size { is_decimal(@columns[at]) }

pub inline fn Bank.of(columns: [Column; bank_size]) -> Bank {
  claim every at in 0..bank_size { result.column(at) == columns[at] }

  var words = [u64(0); bank_size]
  for at in 0..bank_size { words[at] = columns[at].wheels }
  Bank { columns: words }
}

pub inline fn Bank.column(self, at: Int) -> Column {
  require 0 <= at < bank_size

  Column { wheels: @columns[at] }
}

// Adds to each column what the next one holds, all at once. The last has zero added.
pub inline fn Bank.add_neighbors(edit self) {
  claim every at in 0..bank_size - 1 {
    is_sum(@column(at), (old self).column(at), (old self).column(at + 1))
  }

  claim @column(bank_size - 1) == (old self).column(bank_size - 1)

  var addends = [u64(0); bank_size]
  for at in 0..bank_size {
    addends[at] = if at == bank_size - 1 { 0 } else { @columns[(at + 1) % bank_size] }
  }

  for at in 0..bank_size { @columns[at] = sum_of(@columns[at], addends[at]) }
}

// Whether it's the integers' sum, if that fits on the wheels, and in any case its last digits.
pub spec fn is_sum(sum: Column, a: Column, b: Column) -> Bool {
  sum.digits() == (a.digits() + b.digits()) % modulus
    and (Value.of(a.value() + b.value()) is none or sum.value() == a.value() + b.value())
}

// Adds in three motions, each of which moves all the wheels at once. No carry waits for another.
//
// Between the motions, a wheel that hasn't passed nine stands six places on, so that a nine has all
// its bits set. Vectors have no quick test for overflow, so the sums wrap. The claims show that
// nothing is lost but the top wheel's carry.
inline fn sum_of(a: u64, b: u64) -> u64 {
  proved require is_decimal(a), is_decimal(b)
  claim is_decimal(result)
  claim spelled_from(a, 0) + spelled_from(b, 0) == spelled_from(result, 0)
    or spelled_from(a, 0) + spelled_from(b, 0) == spelled_from(result, 0) + modulus

  (turned, warned) = turn_without_carrying(a, b)
  (carried, unpassed) = anticipate_carries(turned, warned)

  // Taking eight and giving back two takes the six off again.
  sum = carried -% unpassed +% (unpassed >> 2)

  spec passed_on = (unpassed ^ eights) >> 3

  // Each place follows the school rule, and so the whole numbers add up.
  prove every place in 0..16 { adds_at(place, a, b, sum, passed_on) } by bits
  proof places_add_up(a, b, sum, passed_on)
  sum
}

// The school rule for one place, where `passed_on` has a 1 on each wheel that carries to the next.
spec fn adds_at(place: Int, a: u64, b: u64, sum: u64, passed_on: u64) -> Bool {
  digit(a, place) + digit(b, place) + digit(passed_on, place - 1)
    == digit(sum, place) + 10 * digit(passed_on, place)
}

proof fn places_add_up(a: u64, b: u64, sum: u64, passed_on: u64) {
  require every place in 0..16 { adds_at(place, a, b, sum, passed_on) }
  claim spelled_from(a, 0) + spelled_from(b, 0)
      == spelled_from(sum, 0) + modulus * digit(passed_on, 15) by {
    unfold spelled_from(a, 0) 17
    unfold spelled_from(b, 0) 17
    unfold spelled_from(sum, 0) 17
  }
}

// Turns each wheel on by the digit beside it. Returns the wheels, and the set of those that passed
// from nine to zero, which Babbage called warned.
inline fn turn_without_carrying(wheels: u64, by: u64) -> (u64, u64) {
  // With six added, a nibble overflows just when its wheel passes nine. The top bits are added
  // apart from the rest, so that the overflow doesn't reach the next nibble.
  biased = wheels +% 6 * ones
  turned = ((biased & ~eights) +% (by & ~eights)) ^ ((biased ^ by) & eights)
  (turned, ((biased & by) | ((biased | by) & ~turned)) & eights)
}

// Moves on each wheel that's above a warned one, and each that's joined to such a wheel by an
// unbroken run of nines. Returns the wheels, and the set of those that still haven't passed nine.
inline fn anticipate_carries(turned: u64, warned: u64) -> (u64, u64) {
  // A run of nines is a run of set bits, and a bit that's added at its foot flips them all.
  carried = turned +% (warned <<% 1)
  (carried, (warned ^ eights) & (carried | ~turned))
}
