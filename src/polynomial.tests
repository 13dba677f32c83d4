test "the differences of the cubes, from days out of order" {
  cubes = Polynomial.through([5, 0, 2, 9], [125.0, 0.0, 8.0, 729.0])
  for order, expected in [0.0, 1.0, 6.0, 6.0, 0.0, 0.0, 0.0, 0.0] {
    expect cubes.differences[order].is_near(expected, 1e-9)
  }

  expect cubes.at(20).is_near(8000.0, 1e-9)
}

test "it passes through its points" (numbers: [i16; 8], last: u8) {
  count = Int(last) % 8 + 1
  days = List.filled_by(count, at => at * (at + 3))
  values = List.filled_by(count, at => F64(numbers[at]))
  polynomial = Polynomial.through(days, values)
  for at, day in days { expect polynomial.at(day).is_near(values[at], 1e-4) }
}

test "differences that fit the wheels are set as they are" {
  setting = Polynomial.through([0, 1, 2], [10.5, 10.25, 11.0]).setting(3)
  expect setting.map(column => column.value())
    == [1_050_000_000_000, -25_000_000_000, 100_000_000_000, 0, 0, 0, 0, 0]
}

fn worst_drift(polynomial: Polynomial, setting: Setting, day_count: Int) -> F64 {
  var machine = engine.Engine(), worst = 0.0
  machine.reset(setting)
  for day in 0..day_count {
    worst = max(worst, (F64(machine.columns[0].value()) / 1e11 - polynomial.at(day)).abs())
    machine.crank()
  }

  worst
}

test "a setting follows its polynomial for a year, where plain rounding drifts by minutes" {
  days = [0, 20, 70, 150, 220, 290, 345, 364]
  polynomial =
    Polynomial.through(days, days.map(day => 21_600.0 + 7000.0 * (F64(day) / 58.0).cos()))
  expect worst_drift(polynomial, polynomial.setting(365), 365) < 0.1

  var plain = [Column.zero(); column_count]
  for order, difference in polynomial.differences {
    plain[order] = Column.of((difference * 1e11).round().to_int() else panic("too large"))
  }

  expect worst_drift(polynomial, plain, 365) > 120.0
}
