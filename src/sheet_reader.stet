// Reads the instructions back from printed sheets. The table's rows are passed over, so that
// nothing but the instructions decides what the engine prints.
import time
import ./engine { Setting, column_count }
import ./excerpt { Excerpt }
import ./order { Order, Tolerance }
import ./plan { Days, Plan, Step }
import ./sheet
import ./sheet_line { Line }
import ./sun { Latitude }
import ./wheels { Column }

const byte_order_mark: [u8; 3] = [0xEF, 0xBB, 0xBF]

// The line's number is none if the input ended too soon.
pub data Unreadable { line_number: Int?, expected: Text }

pub type SheetReader {
  whole: List<Plan>,
  open: OpenSheet? = none,
  line_feeds: Int = 0,
  unfinished_line: List<u8>,
}

// A sheet whose steps don't reach its last day yet.
type OpenSheet {
  heading: Text,
  heading_number: Int,
  order: Order,
  steps: List<Step>,
  next_day: Int,
  days_left: Size,
  reset_days: Days? = none,  // The days of the reset whose columns are being read.
  setting: Setting = [Column.zero(); column_count],
  columns_read: Size = 0,
}

pub fn SheetReader.new() -> SheetReader { SheetReader { whole: [], unfinished_line: [] } }

// Takes the next part of the input, and fails at the first mistake that it shows.
pub fn SheetReader.add(edit self, part: Excerpt) {
  @unfinished_line.extend(part.head)
  if part.line_feeds == 0 { return }

  @finish_line()
  for found in part.lines { @read_line(@line_feeds + found.number + 1, found.line) }
  @line_feeds += part.line_feeds
  @unfinished_line = part.tail
}

// Returns a plan for each sheet in the input. There has to be at least one.
pub fn SheetReader.plans(take self) -> List<Plan> {
  @finish_line()
  if @open is some(open) {
    fail Unreadable { line_number: none, expected: open.expected() }
  }

  if @whole.is_empty() { fail Unreadable { line_number: none, expected: a_heading } }
  take @whole
}

fn SheetReader.finish_line(edit self) {
  has_mark = @line_feeds == 0 and @unfinished_line.starts_with(byte_order_mark)
  line = Line.of(@unfinished_line[if has_mark { byte_order_mark.size } else { 0 }..]) else return
  @read_line(@line_feeds + 1, line)
}

const a_heading = "a heading that begins \"Sunrise at latitude\""

fn SheetReader.read_line(edit self, number: Int, line: Line) {
  edit open = @open else {
    @open = OpenSheet.of(number, line)
      else fail Unreadable { line_number: number, expected: a_heading }
    return
  }

  open.read_line(number, line)
  if open.days_left == 0 and @open.take() is some(complete) { @whole.push(complete.into_plan()) }
}

fn OpenSheet.of(number: Int, line: Line) -> OpenSheet? {
  :other(heading) = line else return none
  order = try order_in(heading)
  OpenSheet {
    heading,
    heading_number: number,
    order,
    steps: plan.room_for_steps(order),
    next_day: order.first.day_number(),
    days_left: order.day_count(),
  }
}

fn order_in(heading: Str) -> Order? {
  ["Sunrise", _, _, degrees, _, first_day, _, last_day, _, seconds, ..] =
    heading.words().list() else return none
  latitude = try Latitude.of(try degrees.to_float())
  tolerance = try Tolerance.of(try seconds.to_int())
  (first, last) = (try time.Date.parse(first_day), try time.Date.parse(last_day))
  if last.is_before(first) { none } else { Order { latitude, tolerance, first, last } }
}

fn OpenSheet.read_line(edit self, number: Int, line: Line) {
  match (@reset_days, line) {
    (some(days), :column(at, column)) if at == @columns_read => {
      @setting[at] = column
      @columns_read += 1
      if @columns_read == column_count { @add_step(Step { days, action: :reset(@setting) }) }
    }
    (none, :instruction(step))
        if step.days <= @days_left and step.date.day_number() == @next_day => {
      if step.polar is some(polar) {
        @add_step(Step { days: step.days, action: :mark(polar) })
      } else {
        @reset_days = step.days
      }
    }
    else => fail Unreadable { line_number: number, expected: @expected_for(line) }
  }
}

fn OpenSheet.add_step(edit self, step: Step) {
  @steps.push(step)
  (@next_day, @days_left) = (@next_day + step.days, @days_left - step.days)
  (@reset_days, @columns_read) = (none, 0)
}

// What the next line has to be.
fn OpenSheet.expected(self) -> Text {
  if @reset_days is not none {
    return "column {@columns_read} and its {wheels.wheel_count} wheels"
  }

  "an instruction for 1 to {@days_left} days from {time.Date.from_day_number(@next_day)}"
}

// If a wrong line at least begins as the next instruction could, this gives all the words. The
// model says whether they're for a reset or a mark, since the line can't be trusted to.
fn OpenSheet.expected_for(self, line: Line) -> Text {
  days = match line {
    :instruction(step) => some(step.days)
    :other(text) => sheet_line.days_in(text)
    :column(_, _) => none
  }

  if @reset_days is none and days is some(count) and count <= @days_left {
    polar = if @order.wheel_time(@next_day) is :never_rises(kind) { kind } else { none }
    var wording = List<u8>()
    sheet.add_instruction(edit wording, time.Date.from_day_number(@next_day), count, polar)
    return "\"{wording.utf8_lossy()}\""
  }

  @expected()
}

fn OpenSheet.into_plan(take self) -> Plan {
  whole = Plan.of(@order, take @steps, [])
  wording = sheet.heading(whole)
  if not sheet_line.says(@heading, wording) {
    fail Unreadable { line_number: @heading_number, expected: "\"{wording}\"" }
  }

  whole
}
