import ./plain_polynomial
import ./wheels { Column }

// The plain version can go through any days.
fn through_days(days: [Int], values: [F64]) -> Polynomial {
  Polynomial { differences: plain_polynomial.Polynomial.through(days, values).differences }
}

test "the cubes' differences are found from days in order and out of it" {
  cubes = each(
    Polynomial.through([0.0, 1.0, 8.0, 27.0], 0.0),
    through_days([5, 0, 2, 9], [125.0, 0.0, 8.0, 729.0]),
  )

  for order, expected in [0.0, 1.0, 6.0, 6.0, 0.0, 0.0, 0.0, 0.0] {
    expect cubes.differences[order].is_near(expected, 1e-9)
  }

  expect cubes.at(20.0).is_near(8000.0, 1e-9)
}

test "a polynomial passes through its points" (numbers: [i16; 8], last: u8) {
  count = Int(last) % 8 + 1
  days = List.filled_by(count, at => at * (at + 3))
  values = List.filled_by(count, at => F64(numbers[at]))
  polynomial = through_days(days, values)
  for at, day in days { expect polynomial.at(F64(day)).is_near(values[at], 1e-4) }
}

test "a polynomial through days in a row is the plain version's" (numbers: [i16; 8], last: u8) {
  values = numbers[..last % 8 + 1].map(number => F64(number) / 3.0)
  expect Polynomial.through(values, 0.5)
    == through_days(List.filled_by(values.size, day => day), values.map(value => value + 0.5))
}

test "differences that fit the wheels are set as they are" {
  expect Polynomial.through([10.0, 9.75, 10.5], 0.5).rounded(3)
    == [1_050_000_000_000, -25_000_000_000, 100_000_000_000, 0, 0, 0, 0, 0]
}

fn worst_drift(polynomial: Polynomial, setting: engine.Setting, day_count: Int) -> F64 {
  var machine = engine.Engine(), worst = 0.0
  machine.reset(setting)
  for day in 0..day_count {
    worst = max(worst, (F64(machine.bank.column(0).value()) / 1e11 - polynomial.at(F64(day))).abs())
    machine.crank()
  }

  worst
}

test "a setting follows its polynomial for a year, where plain rounding drifts by minutes" {
  days = [0, 20, 70, 150, 220, 290, 345, 364]
  polynomial = through_days(days, days.map(day => 21_600.0 + 7000.0 * (F64(day) / 58.0).cos()))
  expect worst_drift(polynomial, engine.setting_of(polynomial.rounded(365)), 365) < 0.1

  var plain = [Column.zero(); column_count]
  for order, difference in polynomial.differences {
    plain[order] = Column.of((difference * 1e11).round().to_int() else panic("too large"))
  }

  expect worst_drift(polynomial, plain, 365) > 120.0
}

type Stretch = Int where 8 <= it <= 2000

test "the rounding is the plain version's" (numbers: [i16; 8], day_count: Stretch) {
  days = List.filled_by(8, at => at * (day_count - 1) / 7)
  values = numbers.map(number => F64(number) / 3.0)
  expect engine.setting_of(through_days(days, values).rounded(day_count))
    == plain_polynomial.Polynomial.through(days, values).setting(day_count)
}
