// The wording of a table's rows, each with its line feed. The sheet module words the other lines.
// Rows are most of the output, so they're worded many at a time.
part proofs/row_wording

import time
import ./almanac { PackedEntry, entry_of }
import ./numerals { bytes_of, month_text, two_digits }
import ./precision { Precision }
import ./sheet
import ./sheet_text { clock_text, row_text, rows_text }
import ./sun { Polar }

const seconds_per_day = 86_400

// A row with a time, such as "2027-05-17  00:32:19", and its line feed.
const row_size = 21

// The start of such a row, as in "2027-05-17  00:32".
const size_to_minute = 17

const sun_row: Text = "0000-00-00  {sheet.mark(:midnight_sun)}\n"
const night_row: Text = "0000-00-00  {sheet.mark(:polar_night)}\n"

// "00:00:" to "23:59:"
const minutes: List<u64> = List.filled_by(24 * 60, minute => {
  two_digits(minute / 60) | u64(':') << 16 | two_digits(minute % 60) << 24 | u64(':') << 40
})

pub fn add_one(edit out: List<u8>, date: time.Date, entry: PackedEntry, precision: Precision) {
  require almanac.is_time_or_mark(entry)
  claim out == old out + row_text(date, entry_of(entry), precision)

  proof one_row(date, entry, precision)
  polar = if entry_of(entry) is :marked(kind) { kind } else { none }
  add_run(edit out, date, [entry], polar, precision)
}

// Adds rows from this date on, within its month. They all have the mark for `polar`, or are all
// times if that's none. The caller says which, since fetching a mark's entries would slow a long
// table.
pub inline fn add_run(
  edit out: List<u8>,
  first: time.Date,
  entries: [PackedEntry],
  polar: Polar?,
  precision: Precision,
) {
  proved require is_run(first, entries, polar)
  claim out == old out + rows_text(time.epoch_day(first), entries, precision)

  if polar is some(kind) {
    repeat_mark(edit out, first, entries.size, kind)
    proof marks_are_rows(first, entries, kind, precision)
  } else if precision == :second {
    fill_fixed_width(edit out, first, entries)
  } else {
    append_each_time(edit out, first, entries, precision)
  }
}

// Rows to the second are all one size, so this makes room for them at once and fills it in. It
// gives up at a time before midnight, whose row is longer.
fn fill_fixed_width(edit out: List<u8>, first: time.Date, times: [PackedEntry]) {
  proved require are_in_month(first, times.size), are_times(times)
  claim out == old out + rows_text(time.epoch_day(first), times, :second)

  month = numerals.year_and_month(first.year, first.month)
  start = out.size
  out.grow_by(times.size * row_size, '\n')
  edit rows = out[start..]
  for at, seconds in times {
    invariant rows[..at * row_size] == rows_text(time.epoch_day(first), times[..at], :second)
    invariant every later in at..times.size { rows[later * row_size + row_size - 1] == '\n' }

    proof date_in_month(first, at)
    if seconds < 0 {
      proof rows_join(time.epoch_day(first), times, at)
      out.truncate(start + at * row_size)
      return append_each_time(edit out, first.with_day(first.day + at), times[at..], :second)
    }

    store_date_and_time(
      edit rows[at * row_size..(at + 1) * row_size],
      month,
      first.day + at,
      seconds,
    )
  }
}

// This is slower, but can leave out the seconds, and add the words that follow a time before
// midnight.
fn append_each_time(
  edit out: List<u8>,
  first: time.Date,
  times: [PackedEntry],
  precision: Precision,
) {
  proved require are_in_month(first, times.size), are_times(times)
  claim out == old out + rows_text(time.epoch_day(first), times, precision)

  month = numerals.year_and_month(first.year, first.month)
  for at, seconds in times {
    invariant out == old out + rows_text(time.epoch_day(first), times[..at], precision)

    proof date_in_month(first, at)
    var row = [u8(0); row_size - 1]
    store_date_and_time(edit row, month, first.day + at, Int(seconds).floor_mod(seconds_per_day))
    if precision == :minute { out.extend(row[..size_to_minute]) } else { out.extend(row) }
    out.extend(if seconds < 0 { " the day before\n" } else { "\n" })
  }
}

inline fn store_date_and_time(edit row: [u8], month: u64, day: Int, seconds: Int) {
  proved require row.size >= 20, 0 <= seconds < seconds_per_day
  claim row[..20] == bytes_of(month, 8) + zero_padded(day, 2) + "  " + clock_text(seconds, :second)
  claim row[20..] == (old row)[20..]

  row.store_le64(0, month)
  row.store_le32(8, u32(two_digits(day) | 0x2020_0000))
  row.store_le64(12, hour_and_minute(seconds / 60) | two_digits(seconds % 60) << 48)
}

inline fn hour_and_minute(minute: Int) -> u64 {
  require 0 <= minute < 24 * 60
  claim result < 1 << 48
  claim bytes_of(result, 6) == zero_padded(minute / 60, 2) + ":" + zero_padded(minute % 60, 2) + ":"

  proof numerals.padded_pair(minute / 60)
  proof numerals.padded_pair(minute % 60)
  prove minutes[minute]
    == two_digits(minute / 60) | u64(':') << 16 | two_digits(minute % 60) << 24 | u64(':') << 40
  minutes[minute]
}

// Each mark gets its own loop, in which the row's size is a constant.
fn repeat_mark(edit out: List<u8>, first: time.Date, count: Size, polar: Polar) {
  proved require are_in_month(first, count)
  claim out == old out + rows_like(first, count, "0000-00-00  " + sheet.mark(polar).bytes + "\n")

  match polar {
    :midnight_sun => copy_with_dates(edit out, first, count, sun_row)
    :polar_night => copy_with_dates(edit out, first, count, night_row)
  }
}

inline fn copy_with_dates(edit out: List<u8>, first: time.Date, count: Size, model: [u8]) {
  proved require are_in_month(first, count), model.size >= 10
  claim out == old out + rows_like(first, count, model)

  month = numerals.year_and_month(first.year, first.month)
  for day in first.day..first.day + count {
    invariant out == old out + rows_like(first, day - first.day, model)

    start = out.size
    out.extend(model)
    out.store_le64(start, month)
    out.store_le16(start + 8, u16(two_digits(day)))
  }
}
