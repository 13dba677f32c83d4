// Numbers and dates as the bytes of their digits. A word holds its first byte in its lowest bits,
// so one store writes several.
import time

// The digits of 0 to 99.
const pairs: List<u16> =
  List.filled_by(100, number => u16('0' + number / 10 + (('0' + number % 10) << 8)))

pub inline fn two_digits(number: Int) -> u64 {
  require 0 <= number < 100
  claim result == '0' + number / 10 + 256 * ('0' + number % 10)
  claim bytes_of(result, 2) == zero_padded(number, 2)

  pairs[number]
}

// The first few bytes of a word.
pub spec fn bytes_of(word: u64, count: Int) -> [u8] {
  require 0 <= count <= 8

  [
    byte_of(word, 0),
    byte_of(word, 1),
    byte_of(word, 2),
    byte_of(word, 3),
    byte_of(word, 4),
    byte_of(word, 5),
    byte_of(word, 6),
    byte_of(word, 7),
  ][..count]
}

pub proof fn padded_pair(number: Int) {
  require 0 <= number < 100
  claim zero_padded(number, 2) == [u8('0' + number / 10), u8('0' + number % 10)]
}

proof fn padded_year(year: time.Year) {
  claim zero_padded(year, 4) == zero_padded(year / 100, 2) + zero_padded(year % 100, 2)

  // Each half of the year is a pair of digits.
  padded_pair(year / 100)
  padded_pair(year % 100)
}

// What comes before the day in a date.
pub spec fn month_text(year: Int, month: Int) -> [u8] {
  zero_padded(year, 4) + "-" + zero_padded(month, 2) + "-"
}

// As in "2027-05-".
pub inline fn year_and_month(year: time.Year, month: time.Month) -> u64 {
  claim bytes_of(result, 8) == month_text(year, month)

  proof padded_year(year)
  dash = u64('-')
  two_digits(year / 100)
    | two_digits(year % 100) << 16
    | dash << 32
    | two_digits(month) << 40
    | dash << 56
}

pub fn add_date(edit out: List<u8>, date: time.Date) {
  claim out == old out + time.date_text(date)

  out.put_le64(year_and_month(date.year, date.month))
  out.put_le16(u16(two_digits(date.day)))
}
