fn worst_error(values: [F64]) -> F64 {
  fitted = closest(values)
  var worst = 0.0
  for day, value in values { worst = max(worst, (value - fitted.at(day)).abs()) }
  worst
}

test "up to eight days are fitted exactly" {
  values = [43_000.0, -900.0, 5.5, 20_000.0, 7.0, 7.0, 41_000.0, 0.0]
  expect worst_error(values[..each(1..9)]) < 1e-6
}

test "so is a polynomial that the engine can hold" {
  expect worst_error(List.filled_by(300, day => (F64(day) / 100.0 - 1.0).powi(7))) < 1e-9
  expect worst_error(List.filled(300, 21_600.0)) < 1e-9
}

test "the eighth power is missed by Chebyshev's 1/128" {
  expect worst_error(List.filled_by(2001, day => (F64(day) / 1000.0 - 1.0).powi(8)))
    .is_near(1.0 / 128.0, 1e-4)
}

// By de la Vallee Poussin's theorem, no polynomial of the seventh degree does much better than one
// whose error comes near its worst nine times, with alternating signs.
fn expect_nearly_best(values: [F64]) {
  fitted = closest(values)
  near_worst = worst_error(values) * 0.98
  var swings = 0, side = 0.0
  for day, value in values {
    miss = value - fitted.at(day)
    if miss.abs() >= near_worst and miss.sign() != side {
      (swings, side) = (swings + 1, miss.sign())
    }
  }

  expect swings >= 9
}

test "a curve that starts or ends steeply, as beside a polar night, gets nearly the best fit" {
  roots = List.filled_by(each(9, 10, 30, 200), day => F64(day).sqrt())
  expect_nearly_best(roots)
  expect_nearly_best(roots.reversed())
}

test "so does noise" (numbers: [i16; 20]) {
  values = numbers.map(number => F64(number))
  if worst_error(values) > 1e-3 { expect_nearly_best(values) }
}
