// A column of sixteen decimal wheels, and the mechanism that adds one column to another.
//
// The wheels are the sixteen nibbles of one word, lowest first, so a column that's written in
// hexadecimal reads as its digits. A negative number is held as its ten's complement, so -1 is all
// nines, and the carry out of the top wheel is lost.

pub const wheel_count = 16

// How many positions a column has. Half of them stand for negative numbers.
pub const modulus = 10_000_000_000_000_000

pub type Value = Int where -modulus / 2 <= it < modulus / 2

// The lowest bit of each wheel. A set of wheels is a word that has only these bits.
const ones: u64 = 0x1111_1111_1111_1111

pub type Column { wheels: u64 }
  claim is_decimal(@wheels)

Column is Equal

// Whether no wheel is past nine.
spec fn is_decimal(wheels: u64) -> Bool {
  (wheels >> 3) & ((wheels >> 2) | (wheels >> 1)) & ones == 0
}

// The digit on one wheel.
spec fn digit(wheels: u64, place: Int) -> Int {
  if 0 <= place < wheel_count { Int((wheels >> (4 * place)) & 15) } else { 0 }
}

// The number that's spelled by the wheels from this place up.
spec fn spelled_from(wheels: u64, place: Int) -> Int {
  if place >= wheel_count { 0 } else { digit(wheels, place) + 10 * spelled_from(wheels, place + 1) }
}

pub fn Column.zero() -> Column { Column { wheels: 0 } }

// Sets the wheels to the number's last sixteen digits, or to their complement if it's negative.
pub fn Column.of(number: Int) -> Column {
  claim if Value.of(number) is some(exact) { result.value() == exact }
  claim result.digits() == number.floor_mod(modulus)

  var wheels = u64(0), rest = number.floor_mod(modulus)
  for place in 0..wheel_count {
    wheels |= u64(rest % 10) << (4 * place)
    rest /= 10
  }

  Column { wheels }
}

// The number that the wheels spell, taking no notice of signs.
pub fn Column.digits(self) -> Int {
  claim 0 <= result < modulus
  claim result == spelled_from(@wheels, 0)

  // Neighboring groups of 1, 2, 4 and 8 wheels are joined in turn.
  pairs = (@wheels & 0x0F0F_0F0F_0F0F_0F0F) + ((@wheels >> 4) & 0x0F0F_0F0F_0F0F_0F0F) * 10
  fours = (pairs & 0x00FF_00FF_00FF_00FF) + ((pairs >> 8) & 0x00FF_00FF_00FF_00FF) * 100
  eights = (fours & 0x0000_FFFF_0000_FFFF) + ((fours >> 16) & 0x0000_FFFF_0000_FFFF) * 10_000
  Int(eights & 0xFFFF_FFFF) + Int(eights >> 32) * 100_000_000
}

// The number that the column stands for, which is negative if the top wheel shows five or more.
pub fn Column.value(self) -> Value {
  digits = @digits()
  if digits < modulus / 2 { digits } else { digits - modulus }
}

// Adds in three motions, each of which moves all the wheels at once. No carry waits for another.
pub fn Column.plus(self, other: Column) -> Column {
  claim if Value.of(@value() + other.value()) is some(exact) { result.value() == exact }
  claim result.digits() == (@digits() + other.digits()) % modulus

  (turned, warned) = turn_without_carrying(@wheels, other.wheels)
  nines = turned & (turned >> 3) & ones
  carried = anticipate_carries(warned, nines)

  // A nine that's carried into comes round to zero.
  sum = turned + carried - (carried & nines) * 10

  spec passed_on = warned | (carried & nines)
  prove carried == passed_on <<% 4 by bits
  prove every place in 0..16 { adds_at(place, @wheels, other.wheels, sum, passed_on) } by bits
  proof places_add_up(@wheels, other.wheels, sum, passed_on)
  prove is_decimal(sum) by bits
  Column { wheels: sum }
}

// The school rule for one place, where `passed_on` is the set of wheels that carry to the next.
spec fn adds_at(place: Int, a: u64, b: u64, sum: u64, passed_on: u64) -> Bool {
  digit(a, place) + digit(b, place) + digit(passed_on, place - 1)
    == digit(sum, place) + 10 * digit(passed_on, place)
}

proof fn places_add_up(a: u64, b: u64, sum: u64, passed_on: u64) {
  require every place in 0..16 { adds_at(place, a, b, sum, passed_on) }
  claim spelled_from(a, 0) + spelled_from(b, 0)
      == spelled_from(sum, 0) + modulus * digit(passed_on, 15) by {
    unfold spelled_from(a, 0) 17
    unfold spelled_from(b, 0) 17
    unfold spelled_from(sum, 0) 17
  }
}

// Turns each wheel on by the digit beside it. Returns the wheels, and the set of those that passed
// from nine to zero, which Babbage called warned.
fn turn_without_carrying(wheels: u64, by: u64) -> (u64, u64) {
  // With six added, a nibble overflows just when its wheel passes nine. The top bits are added
  // apart from the rest, so that the overflow doesn't reach the next nibble.
  biased = wheels + 6 * ones
  sums = ((biased & (7 * ones)) + (by & (7 * ones))) ^ ((biased ^ by) & (8 * ones))
  warned = (((biased & by) | ((biased | by) & ~sums)) >> 3) & ones
  (sums - (warned ^ ones) * 6, warned)
}

// Returns the set of wheels that get a carry: each one above a warned wheel, and each one that's
// joined to such a wheel by an unbroken run of nines.
fn anticipate_carries(warned: u64, nines: u64) -> u64 {
  // A run of nines becomes a run of set bits, and a bit that's added at its foot flips them all.
  runs = nines * 15
  ((runs +% (warned <<% 4)) ^ runs) & ones
}
