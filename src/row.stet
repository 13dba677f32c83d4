// What a row of a table says. As with the other lines, the values are picked out, and the row has
// to have the same words as the one that would be printed for them.
import time
import ./almanac { Entry, PackedEntry, entry_of }
import ./precision { Precision }
import ./row_wording
import ./sheet_line { says }
import ./sheet_text { row_text }

// A mark reads the same on any sheet, so it has no precision.
pub data Row { day: time.DayNumber, entry: PackedEntry, precision: Precision? }

// The row as it's printed, without its line feed.
spec fn Row.text(self) -> [u8] {
  line = row_text(time.date_of_epoch_day(@day), entry_of(@entry), @precision else :second)
  line[..line.size - 1]
}

const date_size = "2027-01-01".size

// Returns none unless some sheet could have this row.
pub fn Row.of(line: [u8]) -> Row? {
  claim if result is some(row) { says(line, row.text()) }

  date = try time.Date.parse(line.first_items(date_size))
  (entry, precision) = try entry_in(line[date_size..].trim_start())

  var wording = List<u8>()
  wording.reserve(line.size + 1)
  row_wording.add_one(edit wording, date, almanac.packed(entry), precision else :second)
  if says(line, wording[..wording.size - 1]) {
    Row { day: date.day_number(), entry: almanac.packed(entry), precision }
  } else {
    none
  }
}

inline fn entry_in(said: [u8]) -> (Entry, Precision?)? {
  if said.ends_with(")") {
    return (:marked(if said.ends_with("sun)") { :midnight_sun } else { :polar_night }), none)
  }

  precision: Precision = if said.get(5) == ':' { :second } else { :minute }
  second = if precision == :second { try number_at(said, 6, 60) } else { 0 }
  seconds = (try number_at(said, 0, 24) * 60 + try number_at(said, 3, 60)) * 60 + second
  (:printed(i32(if said.ends_with("before") { seconds - 86_400 } else { seconds })), precision)
}

// The two digits at this place, if they're under the limit.
inline fn number_at(said: [u8], at: Size, limit: u8) -> Int? {
  number = Int(try (try said.get(at)).to_digit(10)) * 10 + try (try said.get(at + 1)).to_digit(10)
  if number < limit { number } else { none }
}
