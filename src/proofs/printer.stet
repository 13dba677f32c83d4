// The terms and lemmas that the printer's proofs use.
part of printer

// Whether the date and the counts all stand for the same place in the sheet.
spec fn Progress.is_within(self, book: Almanac) -> Bool {
  steps = book.plan.steps
  @steps <= steps.size
    and @days + @left_in_step == days_before(steps, @steps) <= book.entries.size
    and are_done_before(book.plan.changes, @changes, @days)
    and (@steps == 0 or @left_in_step <= steps[@steps - 1].days)
    and (@days == book.entries.size
      or @date == time.date_of_epoch_day(time.epoch_day(book.plan.order.first) + @days))
}

// Whether just the first `done` changes come before this day.
spec fn are_done_before(changes: [DialChange], done: Int, day: Int) -> Bool {
  done <= changes.size and every at, change in changes { (at < done) == (change.day < day) }
}

// What has been laid out after the heading.
spec fn Progress.text(self, book: Almanac, contents: Contents) -> [u8] {
  text_up_to(book, contents, @steps, @days)
}

spec fn days_left_in_month(date: time.Date) -> Int {
  time.month_length(date.year, date.month) - date.day + 1
}

// Whether this many days from the first are all in its month.
spec fn are_in_month(first: time.Date, count: Int) -> Bool {
  first.day + count - 1 <= time.month_length(first.year, first.month)
}

spec fn are_times(entries: [PackedEntry]) -> Bool {
  every entry in entries { -seconds_per_day <= entry < seconds_per_day }
}

// Copies of a row, each with the next date in the month in place of its own.
spec fn rows_like(first: time.Date, count: Int, model: [u8]) -> [u8] {
  require model.size >= 10

  if count <= 0 { return [] }
  date = month_text(first.year, first.month) + zero_padded(first.day + count - 1, 2)
  rows_like(first, count - 1, model) + date + model[10..]
}

// Counting on within a month only changes the day.
proof fn date_in_month(first: time.Date, days: Int) {
  require days >= 0, are_in_month(first, days + 1)
  claim time.epoch_day(time.Date { ..first, day: first.day + days }) == time.epoch_day(first) + days
  claim time.date_text(time.date_of_epoch_day(time.epoch_day(first) + days))
    == month_text(first.year, first.month) + zero_padded(first.day + days, 2)

  time.epoch_day_round_trip(time.Date { ..first, day: first.day + days })
}

proof fn rows_join(first_day: Int, entries: [PackedEntry], cut: Int) {
  require 0 <= cut <= entries.size
  decreases entries.size
  claim rows_text(first_day, entries, :second)
    == rows_text(first_day, entries[..cut], :second)
      + rows_text(first_day + cut, entries[cut..], :second)

  if cut < entries.size { rows_join(first_day, entries[..entries.size - 1], cut) }
}

proof fn marks_are_rows(
  first: time.Date,
  entries: [PackedEntry],
  polar: Polar,
  precision: Precision,
) {
  require are_in_month(first, entries.size)
  require every entry in entries { almanac.is_entry(entry, :mark(polar), 0) }
  decreases entries.size
  claim rows_like(first, entries.size, "0000-00-00  " + sheet.mark(polar).bytes + "\n")
    == rows_text(time.epoch_day(first), entries, precision)

  if entries.size > 0 {
    marks_are_rows(first, entries[..entries.size - 1], polar, precision)
    date_in_month(first, entries.size - 1)
  }
}

proof fn text_goes_on(book: Almanac, contents: Contents, step_count: Int, from: Int, to: Int) {
  require 0 < step_count <= book.plan.steps.size
  require 0 <= days_before(book.plan.steps, step_count - 1) <= from <= to <= book.entries.size
  claim text_up_to(book, contents, step_count, to)
    == text_up_to(book, contents, step_count, from) + days_text(book, contents, from, to)
}

// Until the dial is changed again, there are only rows.
proof fn one_dial_text(book: Almanac, contents: Contents, start: Int, end: Int) {
  require 0 <= start < end <= book.entries.size
  require every change in book.plan.changes { not (start < change.day < end) }
  decreases end - start
  claim days_text(book, contents, start, end)
    == change_text(book, start) + table_text(book, contents, start, end)

  if start + 1 < end { one_dial_text(book, contents, start, end - 1) }
}
