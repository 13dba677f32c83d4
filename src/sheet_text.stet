// The text that a sheet has to have, said as plainly as possible. Nothing here is ever run. The
// printer is proved to lay out just these bytes.
import time
import ./almanac { Almanac, Entry, PackedEntry }
import ./engine { Setting, column_count }
import ./plan { Step, days_before }
import ./precision { Precision }
import ./sheet { Contents }

pub spec fn whole_text(book: Almanac, contents: Contents) -> [u8] {
  sheet.heading(book.plan).bytes
    + "\n"
    + text_up_to(book, contents, book.plan.steps.size, book.entries.size)
}

// The first few steps, each above its rows. The last one's rows stop before day `end`.
pub spec fn text_up_to(book: Almanac, contents: Contents, step_count: Int, end: Int) -> [u8] {
  decreases step_count

  if not (0 < step_count <= book.plan.steps.size) { return [] }
  start = days_before(book.plan.steps, step_count - 1)
  date = time.date_of_epoch_day(time.epoch_day(book.plan.order.first) + start)
  text_up_to(book, contents, step_count - 1, start)
    + step_text(date, book.plan.steps[step_count - 1])
    + days_text(book, contents, start, end)
}

// For each of these days, any change of the dial, and then its row.
pub spec fn days_text(book: Almanac, contents: Contents, start: Int, end: Int) -> [u8] {
  decreases end - start

  if not (0 <= start < end <= book.entries.size) { return [] }
  days_text(book, contents, start, end - 1)
    + change_text(book, end - 1)
    + table_text(book, contents, end - 1, end)
}

// The line for the dial, if it's changed on this day.
pub spec fn change_text(book: Almanac, day: Int) -> [u8] {
  at = book.plan.changes.find_where(change => change.day == day) else return []
  date = time.date_of_epoch_day(time.epoch_day(book.plan.order.first) + day)
  sheet.dial_text(date, book.plan.changes[at].dial) + "\n"
}

// The rows for some of the table's days, unless the sheet has only instructions.
pub spec fn table_text(book: Almanac, contents: Contents, start: Int, end: Int) -> [u8] {
  if contents == :instructions or not (0 <= start <= end <= book.entries.size) { return [] }
  order = book.plan.order
  rows_text(time.epoch_day(order.first) + start, book.entries[start..end], order.precision)
}

pub spec fn row_text(date: time.Date, entry: Entry, precision: Precision) -> [u8] {
  said = match entry {
    :marked(polar) => sheet.mark(polar).bytes
    :printed(seconds) if seconds < 0 => clock_text(seconds + 86_400, precision) + " the day before"
    :printed(seconds) => clock_text(seconds, precision)
  }

  time.date_text(date) + "  " + said + "\n"
}

// An Almanac's entries are already rounded.
pub spec fn clock_text(seconds: Int, precision: Precision) -> [u8] {
  (hour, minute, second) = (seconds / 3600, seconds / 60 % 60, seconds % 60)
  short = zero_padded(hour, 2) + ":" + zero_padded(minute, 2)
  if precision == :minute { short } else { short + ":" + zero_padded(second, 2) }
}

// A row for each entry, on one day after another from the day with this number.
pub spec fn rows_text(first_day: Int, entries: [PackedEntry], precision: Precision) -> [u8] {
  last = entries.last() else return []
  date = time.date_of_epoch_day(first_day + entries.size - 1)
  rows_text(first_day, entries[..entries.size - 1], precision)
    + row_text(date, almanac.entry_of(last), precision)
}

// What stands above a step's rows.
pub spec fn step_text(date: time.Date, step: Step) -> [u8] {
  match step.action {
    :mark(polar) => "\n" + sheet.instruction_text(date, step.days, polar) + "\n"
    :reset(setting) => "\n"
      + sheet.instruction_text(date, step.days, none)
      + "\n"
      + columns_text(setting, column_count)
  }
}

// The lines for the first few columns.
pub spec fn columns_text(setting: Setting, count: Int) -> [u8] {
  require count <= column_count

  if count <= 0 { return [] }
  columns_text(setting, count - 1) + sheet.column_text(count - 1, setting[count - 1]) + "\n"
}
