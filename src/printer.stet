// Lays sheets out, and hands the text on a page at a time.
import parallel
import time
import ./almanac { Almanac, PackedEntry }
import ./numerals { two_digits }
import ./plan { Step }
import ./sheet { Contents }
import ./sun { Polar }

// A page stays in the processor's cache, and whole pages are what a file takes most quickly.
const page_size = 256 * 1024

const seconds_per_day = 86_400

// A row with a time, such as "2027-05-17  00:32:19", and its line feed.
const row_size = 21

// "00:00:" to "23:59:"
const minutes: List<u64> = List.filled_by(24 * 60, minute => {
  two_digits(minute / 60) | u64(':') << 16 | two_digits(minute % 60) << 24 | u64(':') << 40
})

pub type Printer { contents: Contents, out: List<u8>, spare: List<u8>, has_printed: Bool = false }

// How far a sheet has been laid out.
type Progress { date: time.Date, days: Size = 0, steps: Size = 0, left_in_step: Size = 0 }

pub fn Printer.new(contents: Contents) -> Printer { Printer { contents, out: [], spare: [] } }

pub fn Printer.print<E>(edit self, book: Almanac, write: nonblocking fn([u8]) fails E) {
  if @has_printed { @out.push('\n') }
  @has_printed = true
  @out.extend(sheet.heading(book.plan))
  @out.push('\n')

  var progress = Progress { date: book.plan.order.first }
  fill_page(edit @out, book, @contents, edit progress)
  while @out.size >= page_size {
    // Another core lays out the next page while this one is written.
    (@out, @spare) = (@spare, @out)
    @out.clear()
    @out.extend(@spare[page_size..])
    _ = parallel.both_complete(
      () => write(@spare[..page_size]),
      () => fill_page(edit @out, book, @contents, edit progress),
    )
  }
}

// Goes on until there's a page or a little more, or the sheet ends.
fn fill_page(edit out: List<u8>, book: Almanac, contents: Contents, edit progress: Progress) {
  while out.size < page_size and progress.days < book.entries.size {
    date = progress.date
    if progress.left_in_step == 0 {
      add_step(edit out, date, book.plan.steps[progress.steps])
      progress.left_in_step = book.plan.steps[progress.steps].days
      progress.steps += 1
    }

    left_in_month = time.days_in_month(date.year, date.month) - date.day + 1
    count = min(progress.left_in_step, left_in_month)
    if contents == :instructions_and_table {
      match book.plan.steps[progress.steps - 1].action {
        :mark(polar) => add_marks(edit out, date, count, polar)
        :reset(_) => add_times(edit out, date, book.entries[progress.days..progress.days + count])
      }
    }

    progress.days += count
    progress.left_in_step -= count
    progress.date = if count < left_in_month {
      time.Date { ..date, day: date.day + count }
    } else {
      next_month(date)
    }
  }
}

fn add_step(edit out: List<u8>, date: time.Date, step: Step) {
  out.push('\n')
  sheet.add_instruction(
    edit out,
    date,
    step.days,
    if step.action is :mark(polar) { polar } else { none },
  )
  out.push('\n')
  if step.action is :reset(setting) {
    for at, column in setting {
      out.extend(sheet.column_line(at, column))
      out.push('\n')
    }
  }
}

// Hands on what's left of the last page.
pub fn Printer.finish<E>(take self, write: fn([u8]) fails E) { write(@out) }

// The calendar's last month has none after it, and no row either.
fn next_month(date: time.Date) -> time.Date {
  if date.month < 12 {
    return time.Date { year: date.year, month: date.month + 1, day: 1 }
  }

  time.Date.of(date.year + 1, 1, 1) else date
}

// Adds rows from this date on, all within its month.
fn add_times(edit out: List<u8>, first: time.Date, readings: [PackedEntry]) {
  month = numerals.year_and_month(first.year, first.month)
  start = out.size
  out.grow_by(readings.size * row_size, '\n')
  edit rows = out[start..]
  for at, reading in readings {
    if reading < 0 {
      out.truncate(start + at * row_size)
      return add_any_times(edit out, first.with_day(first.day + at), readings[at..])
    }

    write_row(edit rows[at * row_size..(at + 1) * row_size], month, first.day + at, reading)
  }
}

// This is slower, but can add the words that follow a time before midnight.
fn add_any_times(edit out: List<u8>, first: time.Date, readings: [PackedEntry]) {
  month = numerals.year_and_month(first.year, first.month)
  for at, reading in readings {
    var row = [u8(0); row_size - 1]
    write_row(edit row, month, first.day + at, Int(reading).floor_mod(seconds_per_day))
    out.extend(row)
    out.extend(if reading < 0 { " the day before\n" } else { "\n" })
  }
}

inline fn write_row(edit row: [u8], month: u64, day: Int, seconds: Int) {
  row.store_le64(0, month)
  row.store_le32(8, u32(two_digits(day) | 0x2020_0000))
  row.store_le64(12, minutes[seconds / 60] | two_digits(seconds % 60) << 48)
}

fn add_marks(edit out: List<u8>, first: time.Date, count: Size, polar: Polar) {
  match polar {
    :midnight_sun => add_rows_like(edit out, first, count, sun_row)
    :polar_night => add_rows_like(edit out, first, count, night_row)
  }
}

const sun_row: Text = "0000-00-00  {sheet.mark(:midnight_sun)}\n"
const night_row: Text = "0000-00-00  {sheet.mark(:polar_night)}\n"

inline fn add_rows_like(edit out: List<u8>, first: time.Date, count: Size, model: [u8]) {
  month = numerals.year_and_month(first.year, first.month)
  for day in first.day..first.day + count {
    start = out.size
    out.extend(model)
    out.store_le64(start, month)
    out.store_le16(start + 8, u16(two_digits(day)))
  }
}
