// Lays sheets out, and hands the text on a page at a time.
part proofs/printer

import parallel
import time
import ./almanac { Almanac, PackedEntry, entry_of }
import ./dials { DialChange }
import ./numerals { bytes_of, month_text, two_digits }
import ./plan { Plan, Step, days_before }
import ./precision { Precision }
import ./sheet { Contents }
import ./sheet_text {
  change_text, clock_text, columns_text, days_text, row_text, rows_text, step_text, table_text,
  text_up_to, whole_text,
}
import ./sun { Polar }

// A page stays in the processor's cache, and whole pages are what a file takes most quickly.
const page_size = 256 * 1024

const seconds_per_day = 86_400

// A row with a time, such as "2027-05-17  00:32:19", and its line feed.
const row_size = 21

// The start of such a row, as in "2027-05-17  00:32".
const size_to_minute = 17

// "00:00:" to "23:59:"
const minutes: List<u64> = List.filled_by(24 * 60, minute => {
  two_digits(minute / 60) | u64(':') << 16 | two_digits(minute % 60) << 24 | u64(':') << 40
})

inline fn hour_and_minute(minute: Int) -> u64 {
  require 0 <= minute < 24 * 60
  claim result < 1 << 48
  claim bytes_of(result, 6) == zero_padded(minute / 60, 2) + ":" + zero_padded(minute % 60, 2) + ":"

  proof numerals.padded_pair(minute / 60)
  proof numerals.padded_pair(minute % 60)
  prove minutes[minute]
    == two_digits(minute / 60) | u64(':') << 16 | two_digits(minute % 60) << 24 | u64(':') << 40
  minutes[minute]
}

pub type Printer {
  contents: Contents,
  out: List<u8>,
  spare: List<u8>,
  has_printed: Bool = false,
  handed_on: ProofOnly<List<u8>> = proof_only([]),             // All that has gone to `write`.
  pub readonly plans: ProofOnly<List<Plan>> = proof_only([]),  // The plan of each sheet so far.
}

// All that has been laid out, whether it's been handed on or not.
spec fn Printer.text(self) -> [u8] { @handed_on + @out }

// How far a sheet has been laid out.
type Progress {
  date: time.Date,
  days: Size = 0,
  steps: Size = 0,
  changes: Size = 0,
  left_in_step: Size = 0,
}

pub fn Printer.new(contents: Contents) -> Printer {
  claim result.text().is_empty() and not result.has_printed and result.contents == contents
  claim result.plans.is_empty()

  Printer { contents, out: [], spare: [] }
}

pub fn Printer.print<E>(edit self, book: Almanac, write: nonblocking fn([u8]) fails E) {
  claim if succeeds {
    gap = if old @has_printed { "\n" } else { "" }
    @text() == (old self).text() + gap + whole_text(book, @contents)
  }

  claim @has_printed and @contents == old @contents
  claim identical(@plans, old @plans + [book.plan])

  @plans = proof_only(@plans + [book.plan])
  if @has_printed { @out.push('\n') }
  @has_printed = true
  @out.extend(sheet.heading(book.plan))
  @out.push('\n')

  spec headed = @text()
  var progress = Progress { date: book.plan.order.first }
  fill_page(edit @out, book, @contents, edit progress)
  while @out.size >= page_size {
    invariant progress.is_within(book)
    invariant @out.size >= page_size or progress.days == book.entries.size
    invariant @text() == headed + progress.text(book, @contents)

    // Another core lays out the next page while this one is written.
    (@out, @spare) = (@spare, @out)
    @out.clear()
    @out.extend(@spare[page_size..])
    _ = parallel.both_complete(
      () => hand_on(@spare[..page_size], write, edit @handed_on),
      () => fill_page(edit @out, book, @contents, edit progress),
    )
  }

  prove progress.steps == book.plan.steps.size
}

// Hands on what's left of the last page.
pub fn Printer.finish<E>(edit self, write: fn([u8]) fails E) {
  claim @handed_on == (old self).text() and @out.is_empty()

  last_page = replace(edit @out, [])
  hand_on(last_page, write, edit @handed_on)
}

// A claim can't name a callback's calls. So they're all made here, and kept for the proofs.
inline fn hand_on<E>(page: [u8], write: fn([u8]) fails E, edit handed_on: ProofOnly<List<u8>>) {
  handed_on = proof_only(handed_on + page)
  write(page)
}

// Goes on until there's a page or a little more, or the sheet ends.
fn fill_page(edit out: List<u8>, book: Almanac, contents: Contents, edit progress: Progress) {
  proved require progress.is_within(book)
  claim progress.is_within(book)
  claim out.size >= page_size or progress.days == book.entries.size
  claim progress.text(book, contents) == (old progress).text(book, contents) + out[old out.size..]
  claim (old out).is_prefix_of(out)

  while out.size < page_size and progress.days < book.entries.size {
    if progress.left_in_step == 0 {
      start_step(edit out, book, proof_only(contents), edit progress)
    }

    go_through_month(edit out, book, contents, edit progress)
  }
}

inline fn start_step(
  edit out: List<u8>,
  book: Almanac,
  contents: ProofOnly<Contents>,
  edit progress: Progress,
) {
  proved require progress.is_within(book),
    progress.left_in_step == 0,
    progress.days < book.entries.size
  claim progress.is_within(book) and progress.left_in_step > 0
  claim (old out).is_prefix_of(out)
  claim progress.text(book, contents) == (old progress).text(book, contents) + out[old out.size..]

  add_step(edit out, progress.date, book.plan.steps[progress.steps])
  progress.left_in_step = book.plan.steps[progress.steps].days
  progress.steps += 1
}

// Goes on to the step's end, the month's end or the dial's next change, whichever comes first.
inline fn go_through_month(
  edit out: List<u8>,
  book: Almanac,
  contents: Contents,
  edit progress: Progress,
) {
  proved require progress.is_within(book), progress.left_in_step > 0
  claim progress.is_within(book)
  claim (old out).is_prefix_of(out)
  claim progress.text(book, contents) == (old progress).text(book, contents) + out[old out.size..]

  date = progress.date
  left_in_month = time.days_in_month(date.year, date.month) - date.day + 1
  next_change = add_any_change(edit out, book, date, progress.days, edit progress.changes)
  count = min(min(progress.left_in_step, left_in_month), next_change - progress.days)
  spec (first_day, days) =
    (time.epoch_day(date), book.entries[progress.days..progress.days + count])
  proof time.date_round_trip_from_day(time.epoch_day(book.plan.order.first) + progress.days)
  prove almanac.has_step(
    book.readings,
    days_before(book.plan.steps, progress.steps - 1),
    book.plan.steps[progress.steps - 1],
  )
  if contents == :instructions_and_table {
    precision = book.plan.order.precision
    match book.plan.steps[progress.steps - 1].action {
      :mark(polar) => {
        add_marks(edit out, date, count, polar)
        proof marks_are_rows(date, days, polar, precision)
      }
      :reset(_) => {
        times = book.entries[progress.days..progress.days + count]
        match precision {
          :second => add_times(edit out, date, times)
          :minute => add_any_times(edit out, date, times, precision)
        }
      }
    }
  }

  proof one_dial_text(book, contents, progress.days, progress.days + count)
  proof text_goes_on(book, contents, progress.steps, progress.days, progress.days + count)
  progress.days += count
  progress.left_in_step -= count
  progress.date = if count < left_in_month {
    time.Date { ..date, day: date.day + count }
  } else {
    next_month(date)
  }

  prove if progress.days < book.entries.size { time.epoch_day(progress.date) == first_day + count }
}

// Adds the dial's line if it's changed on this day. `done` counts the changes that have been laid
// out. Returns the day of the next one, or else the day after the last.
fn add_any_change(
  edit out: List<u8>,
  book: Almanac,
  date: time.Date,
  day: Size,
  edit done: Size,
) -> Size {
  proved require day < book.entries.size, are_done_before(book.plan.changes, done, day)
  proved require date == time.date_of_epoch_day(time.epoch_day(book.plan.order.first) + day)
  claim out == old out + change_text(book, day)
  claim day < result
  claim are_done_before(book.plan.changes, done, day + 1)
  claim are_done_before(book.plan.changes, done, result)

  changes = book.plan.changes

  // The changes are in order, so only the next one can fall on this day.
  proof dials.rest_are_later(changes, book.entries.size, done)
  if done < changes.size and changes[done].day == day {
    sheet.add_dial_line(edit out, date, changes[done].dial)
    out.push('\n')
    done += 1
  }

  dials.day_of(changes, done, book.entries.size)
}

fn add_step(edit out: List<u8>, date: time.Date, step: Step) {
  claim out == old out + step_text(date, step)

  out.push('\n')
  sheet.add_instruction(
    edit out,
    date,
    step.days,
    if step.action is :mark(polar) { polar } else { none },
  )
  out.push('\n')
  if step.action is :reset(setting) {
    for at, column in setting {
      out.extend(sheet.column_line(at, column))
      out.push('\n')
    }
  }
}

// The calendar's last month has none after it, and no row either.
fn next_month(date: time.Date) -> time.Date {
  claim result == date or time.epoch_day(result) == time.epoch_day(date) + days_left_in_month(date)
  claim if result == date { date.year == 9999 and date.month == 12 }

  if date.month < 12 {
    return time.Date { year: date.year, month: date.month + 1, day: 1 }
  }

  time.Date.of(date.year + 1, 1, 1) else date
}

// Adds one row by itself.
pub fn add_row(edit out: List<u8>, date: time.Date, entry: PackedEntry, precision: Precision) {
  require -seconds_per_day <= entry <= seconds_per_day + 1
  claim out == old out + row_text(date, entry_of(entry), precision)

  if entry_of(entry) is :marked(polar) {
    add_marks(edit out, date, 1, polar)
  } else {
    add_any_times(edit out, date, [entry], precision)
  }
}

// Adds rows to the second from this date on, all within its month.
fn add_times(edit out: List<u8>, first: time.Date, readings: [PackedEntry]) {
  proved require are_in_month(first, readings.size), are_times(readings)
  claim out == old out + rows_text(time.epoch_day(first), readings, :second)

  month = numerals.year_and_month(first.year, first.month)
  start = out.size
  out.grow_by(readings.size * row_size, '\n')
  edit rows = out[start..]
  for at, reading in readings {
    invariant rows[..at * row_size] == rows_text(time.epoch_day(first), readings[..at], :second)
    invariant every later in at..readings.size { rows[later * row_size + row_size - 1] == '\n' }

    proof date_in_month(first, at)
    if reading < 0 {
      proof rows_join(time.epoch_day(first), readings, at)
      out.truncate(start + at * row_size)
      return add_any_times(edit out, first.with_day(first.day + at), readings[at..], :second)
    }

    write_row(edit rows[at * row_size..(at + 1) * row_size], month, first.day + at, reading)
  }
}

// This is slower, but can leave out the seconds, and add the words that follow a time before
// midnight.
fn add_any_times(
  edit out: List<u8>,
  first: time.Date,
  readings: [PackedEntry],
  precision: Precision,
) {
  proved require are_in_month(first, readings.size), are_times(readings)
  claim out == old out + rows_text(time.epoch_day(first), readings, precision)

  month = numerals.year_and_month(first.year, first.month)
  for at, reading in readings {
    invariant out == old out + rows_text(time.epoch_day(first), readings[..at], precision)

    proof date_in_month(first, at)
    var row = [u8(0); row_size - 1]
    write_row(edit row, month, first.day + at, Int(reading).floor_mod(seconds_per_day))
    if precision == :minute { out.extend(row[..size_to_minute]) } else { out.extend(row) }
    out.extend(if reading < 0 { " the day before\n" } else { "\n" })
  }
}

inline fn write_row(edit row: [u8], month: u64, day: Int, seconds: Int) {
  proved require row.size >= 20, 0 <= seconds < seconds_per_day
  claim row[..20] == bytes_of(month, 8) + zero_padded(day, 2) + "  " + clock_text(seconds, :second)
  claim row[20..] == (old row)[20..]

  row.store_le64(0, month)
  row.store_le32(8, u32(two_digits(day) | 0x2020_0000))
  row.store_le64(12, hour_and_minute(seconds / 60) | two_digits(seconds % 60) << 48)
}

fn add_marks(edit out: List<u8>, first: time.Date, count: Size, polar: Polar) {
  proved require are_in_month(first, count)
  claim out == old out + rows_like(first, count, "0000-00-00  " + sheet.mark(polar).bytes + "\n")

  match polar {
    :midnight_sun => add_rows_like(edit out, first, count, sun_row)
    :polar_night => add_rows_like(edit out, first, count, night_row)
  }
}

const sun_row: Text = "0000-00-00  {sheet.mark(:midnight_sun)}\n"
const night_row: Text = "0000-00-00  {sheet.mark(:polar_night)}\n"

inline fn add_rows_like(edit out: List<u8>, first: time.Date, count: Size, model: [u8]) {
  proved require are_in_month(first, count), model.size >= 10
  claim out == old out + rows_like(first, count, model)

  month = numerals.year_and_month(first.year, first.month)
  for day in first.day..first.day + count {
    invariant out == old out + rows_like(first, day - first.day, model)

    start = out.size
    out.extend(model)
    out.store_le64(start, month)
    out.store_le16(start + 8, u16(two_digits(day)))
  }
}
