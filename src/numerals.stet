// Numbers and dates as the bytes of their digits. A word holds its first byte in its lowest bits,
// so one store writes several.
import time

// The digits of 0 to 99.
const pairs: List<u16> =
  List.filled_by(100, number => u16('0' + number / 10 + (('0' + number % 10) << 8)))

pub inline fn two_digits(number: Int) -> u64 { pairs[number] }

// As in "2027-05-".
pub inline fn year_and_month(year: time.Year, month: time.Month) -> u64 {
  dash = u64('-')
  two_digits(year / 100)
    | two_digits(year % 100) << 16
    | dash << 32
    | two_digits(month) << 40
    | dash << 56
}

pub fn add_date(edit out: List<u8>, date: time.Date) {
  out.put_le64(year_and_month(date.year, date.month))
  out.put_le16(pairs[date.day])
}
