// The terms and lemmas that the printer's proofs use.
part of printer

// Whether the date and the counts all stand for the same place in the sheet.
spec fn Progress.is_within(self, book: Almanac) -> Bool {
  steps = book.plan.steps
  @steps <= steps.size
    and @days + @left_in_step == days_before(steps, @steps) <= book.entries.size
    and are_done_before(book.plan.changes, @changes, @days)
    and (@steps == 0 or @left_in_step <= steps[@steps - 1].days)
    and (@days == book.entries.size
      or @date == time.date_of_epoch_day(time.epoch_day(book.plan.order.first) + @days))
}

// Whether just the first `done` changes come before this day.
spec fn are_done_before(changes: [DialChange], done: Int, day: Int) -> Bool {
  done <= changes.size and every at, change in changes { (at < done) == (change.day < day) }
}

// What has been laid out after the heading.
spec fn Progress.text(self, book: Almanac, contents: Contents) -> [u8] {
  text_up_to(book, contents, @steps, @days)
}

spec fn days_left_in_month(date: time.Date) -> Int {
  time.month_length(date.year, date.month) - date.day + 1
}

// The next few days of one step, one month and one dial are a run of rows, and the sheet goes on
// with any change of the dial and then just those rows.
proof fn days_make_run(book: Almanac, contents: Contents, progress: Progress, count: Int) {
  spec (start, end) = (progress.days, progress.days + count)

  require progress.is_within(book)
  require 0 < count <= progress.left_in_step, count <= days_left_in_month(progress.date)
  require every change in book.plan.changes { not (start < change.day < end) }

  claim row_wording.is_run(
    progress.date,
    book.entries[start..end],
    book.plan.steps[progress.steps - 1].polar(),
  )
  claim time.epoch_day(progress.date) == time.epoch_day(book.plan.order.first) + start
  claim text_up_to(book, contents, progress.steps, end)
    == progress.text(book, contents)
      + change_text(book, start)
      + table_text(book, contents, start, end)

  prove almanac.has_step(
    book.readings,
    days_before(book.plan.steps, progress.steps - 1),
    book.plan.steps[progress.steps - 1],
  )
  one_dial_text(book, contents, start, end)
  text_goes_on(book, contents, progress.steps, start, end)
}

proof fn text_goes_on(book: Almanac, contents: Contents, step_count: Int, from: Int, to: Int) {
  require 0 < step_count <= book.plan.steps.size
  require 0 <= days_before(book.plan.steps, step_count - 1) <= from <= to <= book.entries.size
  claim text_up_to(book, contents, step_count, to)
    == text_up_to(book, contents, step_count, from) + days_text(book, contents, from, to)
}

// Until the dial is changed again, there are only rows.
proof fn one_dial_text(book: Almanac, contents: Contents, start: Int, end: Int) {
  require 0 <= start < end <= book.entries.size
  require every change in book.plan.changes { not (start < change.day < end) }
  decreases end - start
  claim days_text(book, contents, start, end)
    == change_text(book, start) + table_text(book, contents, start, end)

  if start + 1 < end { one_dial_text(book, contents, start, end - 1) }
}
