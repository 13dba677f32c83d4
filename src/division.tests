type Whole = Int where 0 < it < 1 << 40

test "it gives what dividing does" (mantissa: Int, exponent: i8, number: Whole) {
  dividend = F64(mantissa).ldexp(exponent)
  expect Divisor.of_whole(F64(number)).divide(dividend) == dividend / F64(number)
}

test "even for quotients that are close to halfway between two floats" {
  for number in [3, 7, 365, 1023, 3_652_423, 48_828_125] {
    for step in 0..2000 {
      quotient = (1 << 52) + step * 1_234_567_891
      dividend = F64(quotient).mul_add(F64(number), F64(number) / 2.0)
      expect Divisor.of_whole(F64(number)).divide(dividend) == dividend / F64(number)
    }
  }
}
