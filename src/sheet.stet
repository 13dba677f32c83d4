// The wording of the printed sheet for one latitude: a heading, and then each instruction above the
// rows that it produces. Nothing here adds the end of a line.
import time
import ./engine
import ./numerals
import ./order { Order }
import ./plan { Days, Plan }
import ./sun { Polar }
import ./town { Dial, Town }
import ./wheels { Column }

pub type Contents = instructions | instructions_and_table

pub fn heading(whole: Plan) -> Text { heading_for(whole.order, whole.reset_count()) }

pub fn heading_for(order: Order, resets: Size) -> Text {
  "Sunrise at latitude {order.latitude}{town_words(order.town)} from {order.first} to {order.last}"
    + " within {order.tolerance} s{if order.precision == :minute { ", to the minute" } else { "" }}"
    + ": {resets} reset{if resets == 1 { "" } else { "s" }}"
}

fn town_words(wanted: Town?) -> Text {
  town = wanted else return ""
  " longitude {town.longitude} zone {town.zone}"
    + if town.summer is some(rule) { " summer {rule}" } else { "" }
}

pub spec fn instruction_text(date: time.Date, days: Days, polar: Polar?) -> [u8] {
  work = if polar is some(kind) {
    "leave the engine, and write \"".bytes + mark(kind) + "\""
  } else {
    "set the wheels as below, then print and crank once a day".bytes
  }

  "For "
    + signed_decimal(days)
    + (if days == 1 { " day" } else { " days" })
    + " from "
    + time.date_text(date)
    + ": "
    + work
}

// `polar` is none for a reset.
pub fn add_instruction(edit out: List<u8>, date: time.Date, days: Days, polar: Polar?) {
  claim out == old out + instruction_text(date, days, polar)

  out.extend("For ")
  out.extend_number(days, 10)
  if days == 1 { out.extend(" day from ") } else { out.extend(" days from ") }
  numerals.add_date(edit out, date)
  if polar is some(kind) {
    out.extend(": leave the engine, and write \"")
    out.extend(mark(kind))
    out.push('"')
  } else {
    out.extend(": set the wheels as below, then print and crank once a day")
  }
}

pub spec fn dial_text(date: time.Date, dial: Dial) -> [u8] {
  "From "
    + time.date_text(date)
    + ": set the dial to "
    + (if dial < 0 { "-" } else { "+" })
    + signed_decimal(dial.abs())
    + " s"
}

pub fn add_dial_line(edit out: List<u8>, date: time.Date, dial: Dial) {
  claim out == old out + dial_text(date, dial)

  out.extend("From ")
  numerals.add_date(edit out, date)
  out.extend(": set the dial to ")
  out.push(if dial < 0 { '-' } else { '+' })
  out.extend_number(dial.abs(), 10)
  out.extend(" s")
}

// The bytes in "00000.00000000042", and in a whole line that ends with it.
pub const wheels_size = 17
const column_line_size = 12 + wheels_size

// Each wheel's digit from the top down, with the point after the fifth.
pub spec fn wheels_text(column: Column) -> [u8] {
  digits = range_list(0, wheels.wheel_count).map(k => column.numeral(wheels.wheel_count - 1 - k))
  digits[..5] + "." + digits[5..]
}

pub spec fn column_text(at: Int, column: Column) -> [u8] {
  "  column " + [u8.wrap('0' + at)] + "  " + wheels_text(column)
}

// Read as an ordinary decimal, that's the column's number.
pub proof fn wheels_text_is_number(column: Column) {
  claim every at, byte in wheels_text(column) {
    if at == 5 { byte == '.' } else { byte.is_digit() }
  }

  claim value_of_digits(wheels_text(column).without(5), 10) == column.digits()

  wheels.numerals_spell_digits(column, wheels_text(column).without(5))
}

// Shows each wheel as the operator has to set it, so a negative number begins with nines.
pub inline fn column_line(at: Int, column: Column) -> [u8; column_line_size] {
  require 0 <= at < engine.column_count
  claim result[..] == column_text(at, column)

  (high, low) = column.numerals()
  var line = [u8(0); column_line_size]
  line[..12].copy_from("  column 0  ")
  line[9] = u8('0' + at)
  line.store_le64(12, high)
  line[17] = '.'
  line.store_le32(18, u32(high >> 40))
  line.store_le64(21, low)
  line
}

// Reads the digits of a line's wheels, taking no notice of the point between them.
pub inline fn column_in(text: [u8]) -> Column? {
  require text.size == wheels_size
  claim every column: Column {
    if text == wheels_text(column) { result == column }
  }

  high = (text.load_le64(0) & 0xFF_FFFF_FFFF) | (u64(text.load_le32(6)) <<% 40)
  low = text.load_le64(9)
  prove every k in 0..8 {
    byte_of(high, k) == text[if k < 5 { k } else { k + 1 }]
  }

  proof loaded_word_has_bytes(text, 9)

  Column.of_numerals(high, low)
}

pub table mark(polar: Polar) -> Str {
  :midnight_sun => "no sunrise (midnight sun)"
  :polar_night  => "no sunrise (polar night)"
}
