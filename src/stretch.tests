import ./plain_fit
import ./plain_polynomial

fn plain_worst(values: [F64], candidate: Polynomial) -> Miss {
  worst =
    plain_fit.worst_miss(plain_polynomial.Polynomial { differences: candidate.differences }, values)
  Miss { day: worst.day, by: worst.by }
}

// Searches with one polynomial and then another, so that the second search is screened.
fn expect_same_step(values: [F64], earlier: Polynomial, candidate: Polynomial) {
  exact = plain_worst(values, candidate)
  for share in [0.0, 0.9, 0.999_999, 1.0 - 1e-14, 1.0, 1.000_001, 1.1] {
    var stretch = Stretch()
    stretch.fill(values, 0.0)
    expect stretch.worst_miss(earlier, 0.0) == plain_worst(values, earlier)

    limit = share * exact.by.abs()
    found = stretch.worst_miss(candidate, limit)
    expect (found.by.abs() <= limit) == (exact.by.abs() <= limit) and 0 <= found.day < values.size
    if exact.by.abs() > limit {
      expect found.day == exact.day and found.by.sign() == exact.by.sign()
    }
  }
}

fn fitted(values: [F64]) -> Polynomial {
  Polynomial { differences: plain_fit.closest(values).differences }
}

type Length = Int where 9 <= it <= 300

test "a screened search leads to the exact one's next step" (length: Length, phase: u8, scale: u8) {
  values = List.filled_by(length, day => 21_600.0 + 7000.0 * (F64(day + phase) / 58.0).cos())
  nudged = List.filled_by(length, day => values[day] + F64(day % 7).ldexp(Int(scale % 40) - 30))
  expect_same_step(values, fitted(nudged), fitted(values))
  expect_same_step(values, fitted(values), fitted(nudged))
}

test "a screened search takes the exact one's step where days differ by less than an F32 can show" {
  (length, first, second) = each((9, 2, 8), (40, 3, 19), (1024, 0, 1023), (1025, 500, 1024))
  var values = List.filled(length, 100.0)
  (values[first], values[second]) = (101.0, 99.0 + each(0.0, 1e-12, -1e-12, 1e-3, -1e-3))
  expect_same_step(values, Polynomial.through([97.3, 97.31], 0.0), Polynomial.through([100.0], 0.0))
}
