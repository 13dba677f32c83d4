type Whole = Int where 0 < it < 1 << 40

test "a Divisor gives what dividing does" (mantissa: Int, exponent: i8, number: Whole) {
  dividend = F64(mantissa).ldexp(exponent)
  expect Divisor.of_whole(F64(number)).divide(dividend) == dividend / F64(number)
}

test "a Divisor is exact for quotients that are close to halfway between two floats" {
  for number in [3, 7, 365, 1023, 3_652_423, 48_828_125] {
    for step in 0..2000 {
      quotient = (1 << 52) + step * 1_234_567_891
      dividend = F64(quotient).mul_add(F64(number), F64(number) / 2.0)
      expect Divisor.of_whole(F64(number)).divide(dividend) == dividend / F64(number)
    }
  }
}

// The last digits that a 53-bit dividend needs, for its quotient to be as near to halfway between
// two floats as any can be. Then twice the scaled dividend is 1 off an odd multiple of the divisor.
fn hardest_remainder(odd: Whole, scale: Int, side: Int) -> Int {
  var remainder = side.floor_mod(odd)
  for _ in 0..=scale { remainder = (remainder + remainder % 2 * odd) / 2 }
  remainder
}

// Tries such dividends from all over the range of a mantissa, on both sides of halfway.
fn expect_hardest_are_exact(number: Whole) {
  odd = number >> number.trailing_zeros()
  if odd == 1 { return }  // A power of two leaves nothing to round.

  divisor = Divisor.of_whole(F64(number))
  var tried = 0
  for scale in odd.bit_width() - 1..=odd.bit_width() {
    for side in [1, -1] {
      remainder = hardest_remainder(odd, scale, side)
      for eighths in 8..16 {
        mantissa = (eighths << 49).round_up(odd) + remainder
        twice = i128(mantissa) * i128(2 << scale)
        if not (i128(1 << 53) <= twice / odd < i128(1 << 54)) { continue }

        expect twice % (2 * odd) == odd + side
        for dividend in [F64(mantissa), -F64(mantissa).ldexp(-400), F64(mantissa).ldexp(400)] {
          expect divisor.divide(dividend) == dividend / F64(number)
        }

        tried += 1
      }
    }
  }

  expect tried >= 14
}

test "the quotients closest to halfway are exact for any number of days up to four years" {
  for number in 1..=1461 { expect_hardest_are_exact(number) }
}

test "the quotients closest to halfway are exact for the largest divisors" {
  expect_hardest_are_exact(each(3_652_423, 3_652_424, 100_000_000_000, (1 << 40) - 1))
}

test "the quotients closest to halfway are exact for any divisor" (number: Whole) {
  expect_hardest_are_exact(number)
}

test "zero, and quotients that need no rounding, come out exactly" (quotient: i8, number: Whole) {
  expect Divisor.of_whole(F64(number)).divide(F64(quotient * number)) == F64(quotient)
}
