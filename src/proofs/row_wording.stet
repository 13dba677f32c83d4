// The terms and lemmas that the proofs about rows use.
part of row_wording

// Whether the entries are for days of one month, and all have this mark, or else are all times.
pub spec fn is_run(first: time.Date, entries: [PackedEntry], polar: Polar?) -> Bool {
  are_in_month(first, entries.size)
    and if polar is some(kind) {
      every entry in entries { entry_of(entry) == :marked(kind) }
    } else {
      are_times(entries)
    }
}

// Whether this many days from the first are all in its month.
spec fn are_in_month(first: time.Date, count: Int) -> Bool {
  first.day + count - 1 <= time.month_length(first.year, first.month)
}

spec fn are_times(entries: [PackedEntry]) -> Bool {
  every entry in entries { -seconds_per_day <= entry < seconds_per_day }
}

// Copies of a row, each with the next date in the month in place of its own.
spec fn rows_like(first: time.Date, count: Int, model: [u8]) -> [u8] {
  require model.size >= 10

  if count <= 0 { return [] }
  date = month_text(first.year, first.month) + zero_padded(first.day + count - 1, 2)
  rows_like(first, count - 1, model) + date + model[10..]
}

// Counting on within a month only changes the day.
proof fn date_in_month(first: time.Date, days: Int) {
  require days >= 0, are_in_month(first, days + 1)
  claim time.epoch_day(time.Date { ..first, day: first.day + days }) == time.epoch_day(first) + days
  claim time.date_text(time.date_of_epoch_day(time.epoch_day(first) + days))
    == month_text(first.year, first.month) + zero_padded(first.day + days, 2)

  time.epoch_day_round_trip(time.Date { ..first, day: first.day + days })
}

proof fn one_row(date: time.Date, entry: PackedEntry, precision: Precision) {
  claim rows_text(time.epoch_day(date), [entry], precision)
    == row_text(date, entry_of(entry), precision)

  time.epoch_day_round_trip(date)
}

proof fn rows_join(first_day: Int, entries: [PackedEntry], cut: Int) {
  require 0 <= cut <= entries.size
  decreases entries.size
  claim rows_text(first_day, entries, :second)
    == rows_text(first_day, entries[..cut], :second)
      + rows_text(first_day + cut, entries[cut..], :second)

  if cut < entries.size { rows_join(first_day, entries[..entries.size - 1], cut) }
}

proof fn marks_are_rows(
  first: time.Date,
  entries: [PackedEntry],
  polar: Polar,
  precision: Precision,
) {
  require are_in_month(first, entries.size)
  require every entry in entries { entry_of(entry) == :marked(polar) }
  decreases entries.size
  claim rows_like(first, entries.size, "0000-00-00  " + sheet.mark(polar).bytes + "\n")
    == rows_text(time.epoch_day(first), entries, precision)

  if entries.size > 0 {
    marks_are_rows(first, entries[..entries.size - 1], polar, precision)
    date_in_month(first, entries.size - 1)
  }
}
