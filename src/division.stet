// Division by a small whole number, in half the time and with exactly the same answer.
//
// The divisor's reciprocal is kept in two floats, so the product is within 2^-103 of the quotient
// before its one rounding. A float divided by a whole number below 2^40 is never that close to the
// middle between two floats, so both round to the same one. That needs a dividend that's zero or
// well clear of the smallest floats, as any difference between times is.

pub data Divisor { high: F64, low: F64 }

// The number has to be a whole one, from 1 to 2^40.
pub inline fn Divisor.of_whole(number: F64) -> Divisor {
  high = 1.0 / number
  Divisor { high, low: high.mul_add(-number, 1.0) * high }
}

pub inline fn Divisor.divide(self, dividend: F64) -> F64 {
  dividend.mul_add(@high, dividend * @low)
}
