// Reads printed sheets back. A sheet's rows are kept apart from its plan, so that nothing but the
// instructions decides what the engine prints.
import time
import ./dials { DialChange }
import ./engine { Setting, column_count }
import ./excerpt { Excerpt }
import ./fair_copy { FairCopy }
import ./heading { Heading, a_heading }
import ./order { Order }
import ./plan { Days, Plan, Step }
import ./sheet
import ./sheet_line { Line }
import ./wheels { Column }

const byte_order_mark: [u8; 3] = [0xEF, 0xBB, 0xBF]

// The line's number is none if the input ended too soon.
pub data Unreadable { line_number: Int?, expected: Text }

pub fn Unreadable.message(self) -> Text {
  position = if @line_number is some(number) { "line {number}" } else { "at the end" }
  "{position}: expected {@expected}"
}

pub data Sheet { plan: Plan, rows: FairCopy }

pub type SheetReader {
  whole: List<Sheet>,
  open: OpenSheet? = none,
  line_feeds: Int = 0,
  unfinished_line: List<u8>,
}

// The sheet of the last heading, which can still have lines to come.
type OpenSheet {
  heading: Heading,
  heading_number: Int,
  order: Order,
  steps: List<Step>,
  changes: List<DialChange> = [],
  rows: FairCopy,
  next_day: Int,
  days_left: Size,
  reset_days: Days? = none,  // The days of the reset whose columns are being read.
  setting: Setting = [Column.zero(); column_count],
  columns_read: Size = 0,
}

pub fn SheetReader.new() -> SheetReader { SheetReader { whole: [], unfinished_line: [] } }

// Takes the next part of the input, and fails at the first mistake that it shows.
pub fn SheetReader.add(edit self, part: Excerpt) {
  @unfinished_line.extend(part.head)
  if part.line_feeds == 0 { return }

  @finish_line()
  for found in part.lines { @read_line(@line_feeds + found.number + 1, found.line) }
  @line_feeds += part.line_feeds
  @unfinished_line = part.tail
}

// There has to be at least one.
pub fn SheetReader.sheets(take self) -> List<Sheet> {
  @finish_line()
  if @open is some(last) and last.is_complete() { @close_sheet() }
  if @open is some(open) {
    fail Unreadable { line_number: none, expected: open.expected() }
  }

  if @whole.is_empty() { fail Unreadable { line_number: none, expected: a_heading } }
  take @whole
}

fn SheetReader.finish_line(edit self) {
  has_mark = @line_feeds == 0 and @unfinished_line.starts_with(byte_order_mark)
  line = Line.of(@unfinished_line[if has_mark { byte_order_mark.size } else { 0 }..]) else return
  @read_line(@line_feeds + 1, line)
}

fn SheetReader.read_line(edit self, number: Int, line: Line) {
  if line is :row(row) and edit @open is some(open) { return open.rows.add(number, row) }

  if @open is some(last) and last.is_complete() and not last.takes_as_dial(line) { @close_sheet() }
  edit open = @open else {
    @open = OpenSheet.of(number, line)
    return
  }

  if open.takes_as_dial(line) { return open.read_dial(number, line) }
  open.read_line(number, line)
  if open.days_left == 0 { open.check_heading() }
}

fn SheetReader.close_sheet(edit self) {
  if @open.take() is some(complete) { @whole.push(complete.into_sheet()) }
}

fn OpenSheet.of(number: Int, line: Line) -> OpenSheet {
  :other(text) = line else fail Unreadable { line_number: number, expected: a_heading }
  found = Heading.of(text) catch flaw {
    fail Unreadable { line_number: number, expected: flaw.expected() }
  }

  order = found.order
  OpenSheet {
    heading: found,
    heading_number: number,
    order,
    steps: plan.room_for_steps(order),
    rows: FairCopy(order),
    next_day: order.first.day_number(),
    days_left: order.day_count(),
  }
}

fn OpenSheet.is_complete(self) -> Bool { @days_left == 0 and not @needs_first_dial() }

fn OpenSheet.needs_first_dial(self) -> Bool { @changes.is_empty() and @dial_days() is not none }

fn OpenSheet.takes_as_dial(self, line: Line) -> Bool {
  @dial_days() is not none and (@changes.is_empty() or line.is_for_dial())
}

// The first and last days for which the next line could set the dial, or none if it can't.
fn OpenSheet.dial_days(self) -> (Int, Int)? {
  if @order.town is none or @reset_days is not none { return none }
  step_start = @next_day - (try @steps.last()).days
  previous = @changes.last() else return (step_start, step_start)
  from = max(step_start, @order.first.day_number() + previous.day + 1)
  if from < @next_day { (from, @next_day - 1) } else { none }
}

fn OpenSheet.read_dial(edit self, number: Int, line: Line) {
  if line is :dial(date, dial)
      and @dial_days() is some((from, to))
      and from <= date.day_number() <= to {
    @changes.push(DialChange { day: time.days_between(@order.first, date), dial })
  } else {
    fail Unreadable { line_number: number, expected: @expected_dial() }
  }
}

fn OpenSheet.expected_dial(self) -> Text {
  (from, to) = @dial_days() else panic("a dial can come next")
  dates = if @changes.is_empty() {
    "for {@order.first}, the first day of the sheet at line {@heading_number}"
  } else {
    "for a day from {time.Date.from_day_number(from)} to {time.Date.from_day_number(to)}"
  }

  "\"From DATE: set the dial to N s\", with N from -21600 to +25200, {dates}"
}

fn OpenSheet.read_line(edit self, number: Int, line: Line) {
  match (@reset_days, line) {
    (some(days), :column(at, column)) if at == @columns_read => {
      @setting[at] = column
      @columns_read += 1
      if @columns_read == column_count { @add_step(Step { days, action: :reset(@setting) }) }
    }
    (none, :instruction(step))
        if step.days <= @days_left and step.date.day_number() == @next_day => {
      if step.polar is some(polar) {
        @add_step(Step { days: step.days, action: :mark(polar) })
      } else {
        @reset_days = step.days
      }
    }
    else => fail Unreadable { line_number: number, expected: @expected_for(line) }
  }
}

fn OpenSheet.add_step(edit self, step: Step) {
  @steps.push(step)
  (@next_day, @days_left) = (@next_day + step.days, @days_left - step.days)
  (@reset_days, @columns_read) = (none, 0)
}

// What the next line has to be.
fn OpenSheet.expected(self) -> Text {
  if @reset_days is not none {
    return "column {@columns_read} and its {wheels.wheel_count} wheels"
  }

  if @needs_first_dial() { return @expected_dial() }
  "an instruction for 1 to {@days_left} days from {time.Date.from_day_number(@next_day)}"
}

// If a wrong line at least begins as the next instruction could, this gives all the words. The
// model says whether they're for a reset or a mark, since the line can't be trusted to.
fn OpenSheet.expected_for(self, line: Line) -> Text {
  days = match line {
    :instruction(step) => some(step.days)
    :other(text) => sheet_line.days_in(text)
    :column(_, _) | :dial(_, _) | :row(_) => none
  }

  if @reset_days is none and days is some(count) and count <= @days_left {
    polar = if @order.wheel_time(@next_day) is :never_rises(kind) { kind } else { none }
    var wording = List<u8>()
    sheet.add_instruction(edit wording, time.Date.from_day_number(@next_day), count, polar)
    return "\"{wording.utf8_lossy()}\""
  }

  @expected()
}

fn OpenSheet.check_heading(self) {
  if @heading.correction(plan.resets_among(@steps)) is some(expected) {
    fail Unreadable { line_number: @heading_number, expected }
  }
}

fn OpenSheet.into_sheet(take self) -> Sheet {
  Sheet { plan: Plan.of(@order, take @steps, take @changes), rows: take @rows }
}
