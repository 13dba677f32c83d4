// Lays sheets out, and hands the text on a page at a time.
part proofs/printer

import parallel
import time
import ./almanac { Almanac }
import ./dials { DialChange }
import ./plan { Plan, Step, days_before }
import ./row_wording
import ./sheet { Contents }
import ./sheet_text { change_text, days_text, step_text, table_text, text_up_to, whole_text }

// A page stays in the processor's cache, and whole pages are what a file takes most quickly.
const page_size = 256 * 1024

pub type Printer {
  contents: Contents,
  out: List<u8>,
  spare: List<u8>,
  has_printed: Bool = false,
  handed_on: ProofOnly<List<u8>> = proof_only([]),             // All that has gone to `write`.
  pub readonly plans: ProofOnly<List<Plan>> = proof_only([]),  // The plan of each sheet so far.
}

// All that has been laid out, whether it's been handed on or not.
spec fn Printer.text(self) -> [u8] { @handed_on + @out }

// How far a sheet has been laid out.
type Progress {
  date: time.Date,
  days: Size = 0,
  steps: Size = 0,
  changes: Size = 0,
  left_in_step: Size = 0,
}

pub fn Printer.new(contents: Contents) -> Printer {
  claim result.text().is_empty() and not result.has_printed and result.contents == contents
  claim result.plans.is_empty()

  Printer { contents, out: [], spare: [] }
}

pub fn Printer.print<E>(edit self, book: Almanac, write: nonblocking fn([u8]) fails E) {
  claim if succeeds {
    gap = if old @has_printed { "\n" } else { "" }
    @text() == (old self).text() + gap + whole_text(book, @contents)
  }

  claim @has_printed and @contents == old @contents
  claim identical(@plans, old @plans + [book.plan])

  @plans = proof_only(@plans + [book.plan])
  if @has_printed { @out.push('\n') }
  @has_printed = true
  @out.extend(sheet.heading(book.plan))
  @out.push('\n')

  spec headed = @text()
  var progress = Progress { date: book.plan.order.first }
  fill_page(edit @out, book, @contents, edit progress)
  while @out.size >= page_size {
    invariant progress.is_within(book)
    invariant @out.size >= page_size or progress.days == book.entries.size
    invariant @text() == headed + progress.text(book, @contents)

    // Another core lays out the next page while this one is written.
    (@out, @spare) = (@spare, @out)
    @out.clear()
    @out.extend(@spare[page_size..])
    _ = parallel.both_complete(
      () => hand_on(@spare[..page_size], write, edit @handed_on),
      () => fill_page(edit @out, book, @contents, edit progress),
    )
  }

  prove progress.steps == book.plan.steps.size
}

// Hands on what's left of the last page.
pub fn Printer.finish<E>(edit self, write: fn([u8]) fails E) {
  claim @handed_on == (old self).text() and @out.is_empty()

  last_page = replace(edit @out, [])
  hand_on(last_page, write, edit @handed_on)
}

// A claim can't name a callback's calls. So they're all made here, and kept for the proofs.
inline fn hand_on<E>(page: [u8], write: fn([u8]) fails E, edit handed_on: ProofOnly<List<u8>>) {
  handed_on = proof_only(handed_on + page)
  write(page)
}

// Goes on until there's a page or a little more, or the sheet ends.
fn fill_page(edit out: List<u8>, book: Almanac, contents: Contents, edit progress: Progress) {
  proved require progress.is_within(book)
  claim progress.is_within(book)
  claim out.size >= page_size or progress.days == book.entries.size
  claim progress.text(book, contents) == (old progress).text(book, contents) + out[old out.size..]
  claim (old out).is_prefix_of(out)

  while out.size < page_size and progress.days < book.entries.size {
    if progress.left_in_step == 0 {
      start_step(edit out, book, proof_only(contents), edit progress)
    }

    lay_out_run(edit out, book, contents, edit progress)
  }
}

inline fn start_step(
  edit out: List<u8>,
  book: Almanac,
  contents: ProofOnly<Contents>,
  edit progress: Progress,
) {
  proved require progress.is_within(book),
    progress.left_in_step == 0,
    progress.days < book.entries.size
  claim progress.is_within(book) and progress.left_in_step > 0
  claim (old out).is_prefix_of(out)
  claim progress.text(book, contents) == (old progress).text(book, contents) + out[old out.size..]

  add_step(edit out, progress.date, book.plan.steps[progress.steps])
  progress.left_in_step = book.plan.steps[progress.steps].days
  progress.steps += 1
}

// Lays out the days up to the step's end, the month's end or the dial's next change, whichever
// comes first.
inline fn lay_out_run(
  edit out: List<u8>,
  book: Almanac,
  contents: Contents,
  edit progress: Progress,
) {
  proved require progress.is_within(book), progress.left_in_step > 0
  claim progress.is_within(book)
  claim (old out).is_prefix_of(out)
  claim progress.text(book, contents) == (old progress).text(book, contents) + out[old out.size..]

  (date, start) = (progress.date, progress.days)
  next_change = add_dial_if_due(edit out, book, date, start, edit progress.changes)
  count = min(min(progress.left_in_step, progress.left_in_month()), next_change - start)
  proof days_make_run(book, contents, old progress, count)

  if contents == :instructions_and_table {
    (entries, step) = (book.entries[start..start + count], book.plan.steps[progress.steps - 1])
    row_wording.add_run(edit out, date, entries, step.polar(), book.plan.order.precision)
  }

  progress.advance(count)
}

// Moves on by some days of its step and its month.
inline fn Progress.advance(edit self, count: Size) {
  proved require count <= @left_in_step, count <= days_left_in_month(@date)
  claim identical(self, Progress {
    ..old self,
    date: @date,
    days: @days,
    left_in_step: @left_in_step,
  })

  claim @days == old @days + count and @left_in_step == old @left_in_step - count
  claim time.epoch_day(@date) == time.epoch_day(old @date) + count
    or (old @date.year == 9999 and old @date.month == 12 and count == days_left_in_month(old @date))

  @days += count
  @left_in_step -= count
  @date = if count < @left_in_month() {
    time.Date { ..@date, day: @date.day + count }
  } else {
    next_month(@date)
  }
}

inline fn Progress.left_in_month(self) -> Int {
  time.days_in_month(@date.year, @date.month) - @date.day + 1
}

// Adds the dial's line if it's changed on this day. `done` counts the changes that have been laid
// out. Returns the day of the next one, or else the day after the last.
fn add_dial_if_due(
  edit out: List<u8>,
  book: Almanac,
  date: time.Date,
  day: Size,
  edit done: Size,
) -> Size {
  proved require day < book.entries.size, are_done_before(book.plan.changes, done, day)
  proved require date == time.date_of_epoch_day(time.epoch_day(book.plan.order.first) + day)
  claim out == old out + change_text(book, day)
  claim day < result
  claim are_done_before(book.plan.changes, done, day + 1)
  claim are_done_before(book.plan.changes, done, result)

  changes = book.plan.changes

  // The changes are in order, so only the next one can fall on this day.
  proof dials.rest_are_later(changes, book.entries.size, done)
  if done < changes.size and changes[done].day == day {
    sheet.add_dial_line(edit out, date, changes[done].dial)
    out.push('\n')
    done += 1
  }

  dials.day_of(changes, done, book.entries.size)
}

fn add_step(edit out: List<u8>, date: time.Date, step: Step) {
  claim out == old out + step_text(date, step)

  out.push('\n')
  sheet.add_instruction(edit out, date, step.days, step.polar())
  out.push('\n')
  if step.action is :reset(setting) {
    for at, column in setting {
      out.extend(sheet.column_line(at, column))
      out.push('\n')
    }
  }
}

// The calendar's last month has none after it, and no row either.
fn next_month(date: time.Date) -> time.Date {
  claim result == date or time.epoch_day(result) == time.epoch_day(date) + days_left_in_month(date)
  claim if result == date { date.year == 9999 and date.month == 12 }

  if date.month < 12 {
    return time.Date { year: date.year, month: date.month + 1, day: 1 }
  }

  time.Date.of(date.year + 1, 1, 1) else date
}
