// Reads printed sheets back. A sheet's rows are kept apart from its plan, so that nothing but the
// instructions decides what the engine prints.
import time
import ./dials { DialChange }
import ./engine { Setting, column_count }
import ./excerpt { Excerpt }
import ./fair_copy { FairCopy }
import ./heading { Heading, a_heading }
import ./plan { Days, Plan, Step }
import ./sheet
import ./sheet_line { Line }
import ./wheels { Column }

const byte_order_mark: [u8; 3] = [0xEF, 0xBB, 0xBF]

// The line's number is none if the input ended too soon.
pub data Unreadable { line_number: Int?, expected: Text }

pub fn Unreadable.message(self) -> Text {
  position = if @line_number is some(number) { "line {number}" } else { "at the end" }
  "{position}: expected {@expected}"
}

pub data Sheet { plan: Plan, rows: FairCopy }

pub type SheetReader {
  whole: List<Sheet>,
  open: OpenSheet? = none,
  line_feeds: Int = 0,
  unfinished_line: List<u8>,
}

// The sheet of the last heading, which can still have lines to come.
type OpenSheet {
  heading: Heading,
  heading_number: Int,
  steps: List<Step>,
  changes: List<DialChange> = [],
  rows: FairCopy,
  next_day: Int,  // The number of the first day that no step covers.
  due: Due = :next_step,
}

// What a sheet's next line can be, apart from a row, which can come anywhere. Only a clock sheet
// has dials, and they follow a whole step. Days go by their numbers.
type Due =
  | next_step              // An instruction, unless the steps already cover every day.
  | column(HalfReadReset)  // The reset's next column.
  | first_dial             // The dial for the first day, which has to follow the first step.
  | later_dial(from: Int)  // As next_step, or a dial for any day of the last step from this one on.

data HalfReadReset {
  days: Days,
  setting: Setting = [Column.zero(); column_count],
  columns_read: Size = 0,
}

pub fn SheetReader.new() -> SheetReader { SheetReader { whole: [], unfinished_line: [] } }

// Takes the next part of the input, and fails at the first mistake that it shows.
pub fn SheetReader.add(edit self, part: Excerpt) {
  @unfinished_line.extend(part.head)
  if part.line_feeds == 0 { return }

  @finish_line()
  for found in part.lines { @read_line(@line_feeds + found.number + 1, found.line) }
  @line_feeds += part.line_feeds
  @unfinished_line = part.tail
}

// There has to be at least one.
pub fn SheetReader.sheets(take self) -> List<Sheet> {
  @finish_line()
  if @open is some(last) and not last.is_complete() {
    fail Unreadable { line_number: none, expected: last.expected() }
  }

  @close_sheet()
  if @whole.is_empty() { fail Unreadable { line_number: none, expected: a_heading } }
  take @whole
}

fn SheetReader.finish_line(edit self) {
  has_mark = @line_feeds == 0 and @unfinished_line.starts_with(byte_order_mark)
  line = Line.of(@unfinished_line[if has_mark { byte_order_mark.size } else { 0 }..]) else return
  @read_line(@line_feeds + 1, line)
}

fn SheetReader.read_line(edit self, number: Int, line: Line) {
  if edit @open is some(open) and open.owns(line) { return open.add_line(number, line) }

  @close_sheet()
  @open = OpenSheet.of(number, line)
}

fn SheetReader.close_sheet(edit self) {
  if @open.take() is some(complete) { @whole.push(complete.into_sheet()) }
}

fn OpenSheet.of(number: Int, line: Line) -> OpenSheet {
  :other(text) = line else fail Unreadable { line_number: number, expected: a_heading }
  found = Heading.of(text) catch flaw {
    fail Unreadable { line_number: number, expected: flaw.expected() }
  }

  OpenSheet {
    heading: found,
    heading_number: number,
    steps: plan.room_for_steps(found.order),
    rows: FairCopy(found.order),
    next_day: found.order.first.day_number(),
  }
}

fn OpenSheet.first_day(self) -> Int { @heading.order.first.day_number() }

fn OpenSheet.days_left(self) -> Int { @heading.order.last.day_number() + 1 - @next_day }

fn OpenSheet.is_complete(self) -> Bool { @due is :next_step | :later_dial(_) and @days_left() == 0 }

// Whether the line belongs to this sheet, right or wrong. If not, it has to be the next heading.
inline fn OpenSheet.owns(self, line: Line) -> Bool {
  line is :row(_) or not @is_complete() or (@due is :later_dial(_) and line.is_for_dial())
}

inline fn OpenSheet.add_line(edit self, number: Int, line: Line) {
  if line is :row(row) { return @rows.add(number, row) }

  match @due {
    :column(_) => @read_column(number, line)
    :first_dial => @read_dial(number, line, @first_day(), @first_day())
    :later_dial(from) if line.is_for_dial() => @read_dial(number, line, from, @next_day - 1)
    :later_dial(_) | :next_step => @read_instruction(number, line)
  }
}

fn OpenSheet.read_instruction(edit self, number: Int, line: Line) {
  if line is :instruction(step)
      and step.days <= @days_left()
      and step.date.day_number() == @next_day {
    polar = step.polar else {
      @due = :column(HalfReadReset { days: step.days })
      return
    }

    @add_step(Step { days: step.days, action: :mark(polar) })
  } else {
    fail Unreadable { line_number: number, expected: @wording_for(line) else @expected() }
  }
}

fn OpenSheet.read_column(edit self, number: Int, line: Line) {
  if edit @due is :column(reset) and line is :column(at, column) and at == reset.columns_read {
    reset.setting[at] = column
    reset.columns_read += 1
    if reset.columns_read == column_count {
      @add_step(Step { days: reset.days, action: :reset(reset.setting) })
    }
  } else {
    fail Unreadable { line_number: number, expected: @expected() }
  }
}

// It has to be for one of the days from `from` to `to`.
fn OpenSheet.read_dial(edit self, number: Int, line: Line, from: Int, to: Int) {
  if line is :dial(date, dial) and from <= date.day_number() <= to {
    day = date.day_number()
    @changes.push(DialChange { day: day - @first_day(), dial })
    @due = if day + 1 < @next_day { :later_dial(day + 1) } else { :next_step }
  } else {
    fail Unreadable { line_number: number, expected: @expected_dial(from, to) }
  }
}

fn OpenSheet.add_step(edit self, step: Step) {
  @due = if @heading.order.town is none {
    :next_step
  } else if @steps.is_empty() {
    :first_dial
  } else {
    :later_dial(@next_day)
  }

  @steps.push(step)
  @next_day += step.days
  if @days_left() == 0 { @check_heading() }
}

fn OpenSheet.check_heading(self) {
  if @heading.correction(plan.resets_among(@steps)) is some(expected) {
    fail Unreadable { line_number: @heading_number, expected }
  }
}

// What the sheet needs next, if it isn't complete.
fn OpenSheet.expected(self) -> Text {
  match @due {
    :column(reset) => "column {reset.columns_read} and its {wheels.wheel_count} wheels"
    :first_dial => @expected_dial(@first_day(), @first_day())
    :later_dial(_) | :next_step =>
      "an instruction for 1 to {@days_left()} days from {time.Date.from_day_number(@next_day)}"
  }
}

fn OpenSheet.expected_dial(self, from: Int, to: Int) -> Text {
  dates = if @due is :first_dial {
    "for {@heading.order.first}, the first day of the sheet at line {@heading_number}"
  } else {
    "for a day from {time.Date.from_day_number(from)} to {time.Date.from_day_number(to)}"
  }

  "\"From DATE: set the dial to N s\", with N from -21600 to +25200, {dates}"
}

// If a wrong line at least begins as the next instruction could, this quotes all the words. The
// model says whether they're for a reset or a mark, since the line can't be trusted to.
fn OpenSheet.wording_for(self, line: Line) -> Text? {
  days = match line {
    :instruction(step) => step.days
    :other(text) => try sheet_line.days_in(text)
    :column(_, _) | :dial(_, _) | :row(_) => return none
  }

  if days > @days_left() { return none }

  date = time.Date.from_day_number(@next_day)
  polar = if @heading.order.wheel_time(@next_day) is :never_rises(kind) { kind } else { none }

  var wording = List<u8>()
  sheet.add_instruction(edit wording, date, days, polar)
  "\"{wording.utf8_lossy()}\""
}

fn OpenSheet.into_sheet(take self) -> Sheet {
  Sheet { plan: Plan.of(@heading.order, take @steps, take @changes), rows: take @rows }
}
