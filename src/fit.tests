import ./plain_fit

// Fits each list in the first lane that's free, so that they start in different rounds.
fn closest_to_each(lists: [List<F64>]) -> List<Polynomial> {
  var fits = Fits(), found = lists.map(_ => Polynomial.through([], 0.0))
  var jobs = [-1; lanes], started = 0
  while started < lists.size or fits.has_work() {
    if started < lists.size and jobs.find(-1) is some(lane) {
      fits.start(lane, lists[started], 0.0)
      (jobs[lane], started) = (started, started + 1)
    }

    finished = fits.round()
    for lane in 0..lanes {
      if (finished >> lane) & 1 == 1 {
        (found[jobs[lane]], jobs[lane]) = (fits.candidate(lane), -1)
      }
    }
  }

  found
}

fn closest(values: [F64]) -> Polynomial {
  if values.size < reference.size {
    Polynomial.through(values, 0.0)
  } else {
    closest_to_each([values])[0]
  }
}

fn worst_error(values: [F64]) -> F64 {
  fitted = closest(values)
  var worst = 0.0
  for day, value in values { worst = max(worst, (value - fitted.at(F64(day))).abs()) }
  worst
}

test "up to eight days are fitted exactly" {
  values = [43_000.0, -900.0, 5.5, 20_000.0, 7.0, 7.0, 41_000.0, 0.0]
  expect worst_error(values[..each(1..9)]) < 1e-6
}

test "a polynomial that the engine can hold is fitted exactly" {
  expect worst_error(List.filled_by(300, day => (F64(day) / 100.0 - 1.0).powi(7))) < 1e-9
  expect worst_error(List.filled(300, 21_600.0)) < 1e-9
}

test "the eighth power is missed by Chebyshev's 1/128" {
  expect worst_error(List.filled_by(2001, day => (F64(day) / 1000.0 - 1.0).powi(8)))
    .is_near(1.0 / 128.0, 1e-4)
}

// By de la Vallee Poussin's theorem, no polynomial of the seventh degree does much better than one
// whose error comes near its worst nine times, with alternating signs.
fn expect_nearly_best(values: [F64]) {
  fitted = closest(values)
  near_worst = worst_error(values) * 0.98
  var swings = 0, side = 0.0
  for day, value in values {
    miss = value - fitted.at(F64(day))
    if miss.abs() >= near_worst and miss.sign() != side {
      (swings, side) = (swings + 1, miss.sign())
    }
  }

  expect swings >= 9
}

test "a curve that starts or ends steeply, as beside a polar night, gets nearly the best fit" {
  roots = List.filled_by(each(9, 10, 30, 200), day => F64(day).sqrt())
  expect_nearly_best(roots)
  expect_nearly_best(roots.reversed())
}

test "noise gets nearly the best fit" (numbers: [i16; 20]) {
  values = numbers.map(number => F64(number))
  if worst_error(values) > 1e-3 { expect_nearly_best(values) }
}

fn expect_as_plain(lists: [List<F64>]) {
  for at, fitted in closest_to_each(lists) {
    expect fitted.differences == plain_fit.closest(lists[at]).differences
  }
}

test "fits that go side by side are the plain version's" (lists: [[i16; 24]; 6], cuts: [u8; 6]) {
  expect_as_plain(List.filled_by(6, at => lists[at][cuts[at] % 16..].map(number => F64(number))))
}

test "fits are the plain version's where days tie for the worst, and for long stretches" {
  count = each(9, 16, 17, 101, 727, 729, 1500)
  expect_as_plain([
    List.filled(count, 21_600.0),
    List.filled_by(count, day => F64(day % 2)),
    List.filled_by(count, day => F64((2 * day - count + 1).abs())),
    List.filled_by(count, day => F64(day).sqrt()),
    List.filled_by(count, day => 21_600.0 + 7000.0 * (F64(day) / 58.0).cos()),
  ])
}
