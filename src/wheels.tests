// Generated numbers seldom have long runs of nines, so these digits favor carries.
table Digit | number: Int {
  zero      | 0
  one       | 1
  four      | 4
  five      | 5
  eight     | 8
  nine      | 9
}

fn spelled(digits: [Digit]) -> Int {
  var number = 0
  for digit in digits { number = number * 10 + digit.number }
  number
}

// The plain version, which carries from one wheel to the next as at school.
fn ripple_sum(a: u64, b: u64) -> u64 {
  var sum = u64(0), carry = u64(0)
  for shift in 0..64 by 4 {
    total = ((a >> shift) & 15) + ((b >> shift) & 15) + carry
    sum |= (total % 10) << shift
    carry = total / 10
  }

  sum
}

fn Column.plus(self, other: Column) -> Column {
  var bank = Bank.of([other, other, other, self, other, other, other, other])
  bank.add_neighbors()
  bank.column(3)
}

fn expect_right_sum(a: Int, b: Int) {
  sum = Column.of(a).plus(Column.of(b))
  expect sum.wheels == ripple_sum(Column.of(a).wheels, Column.of(b).wheels)
  expect sum.digits() == (a + b).floor_mod(modulus)
  if Value.of(a + b) is some(exact) { expect sum.value() == exact }
}

test "a negative number is held as its ten's complement" {
  expect Column.of(1234).wheels == 0x1234
  expect Column.of(-1).wheels == 0x9999_9999_9999_9999
  expect Column.of(-250).wheels == 0x9999_9999_9999_9750
  expect Column.of(-modulus / 2).value() == -modulus / 2
  expect Column.of(modulus / 2).value() == -modulus / 2
}

test "a column reads as it was set" (number: Value) { expect Column.of(number).value() == number }

test "the top five wheels round down" (any: Value) {
  number = each(any, 0, -1, 99_999_999_999, 100_000_000_000, modulus / 2 - 1, -modulus / 2)
  expect Column.of(number).top_five() == number.floor_div(100_000_000_000)
}

test "a sum is the integers' sum" (a: Value, b: Value) { expect_right_sum(a, b) }

test "a sum with many carries is the integers' sum" (a: [Digit; 16], b: [Digit; 16]) {
  expect_right_sum(spelled(a), spelled(b))
}

test "a carry crosses a run of nines of any length, in any place" {
  for foot in 0..wheel_count {
    for top in foot..=wheel_count {
      nines = 10.pow(top) - 10.pow(foot)
      expect_right_sum(nines, 10.pow(foot))
      expect_right_sum(-nines, nines)
    }
  }
}

test "every pair of digits adds up in every place, with a carry and without" {
  for place in 1..wheel_count {
    unit = 10.pow(place)
    for a in 0..10 {
      for b in 0..10 {
        expect_right_sum(a * unit, b * unit)
        expect_right_sum(a * unit + unit - 1, b * unit + 1)
      }
    }
  }
}

test "a warning reaches the end of its run of nines, and no further" {
  // Here F is a nine and 6 is a zero, unless the wheel has passed nine.
  expect anticipate_carries(0x6FF6_6FF0, 0x0000_0008) == (0x6FF6_7000, eights ^ 0x0000_0888)
  expect anticipate_carries(0x6FF0_6660, 0x0008_0008) == (0x7000_6670, eights ^ 0x0888_0008)
  expect anticipate_carries(15 * ones, 0) == (15 * ones, eights)
}
