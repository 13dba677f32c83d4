// The plain version of sheet_reader.stet, which has to accept and refuse exactly the same input.
import time
import ./engine { Setting, column_count }
import ./order { Order, Tolerance }
import ./plan { Days, Plan, Step }
import ./plain_sheet as sheet
import ./sheet_reader { Unreadable }
import ./sun { Latitude, Polar }
import ./wheels { Column }

data Line { number: Int, text: Text }

pub type SheetReader { pending: Deque<Line>, line_count: Int }

pub fn SheetReader.new() -> SheetReader { SheetReader { pending: Deque(), line_count: 0 } }

pub fn SheetReader.add_line(edit self, bytes: [u8]) {
  @line_count += 1
  first = bytes.trim().first() else return
  if not first.is_digit() {
    @pending.push_back(Line { number: @line_count, text: bytes.utf8_lossy() })
  }
}

// Returns a plan for each sheet in the lines that were added. There has to be at least one.
pub fn SheetReader.plans(edit self) -> List<Plan> {
  var plans: List<Plan> = [@read_plan()]
  while @pending.size > 0 { plans.push(@read_plan()) }
  plans
}

fn SheetReader.read_plan(edit self) -> Plan {
  expected = "a heading that begins \"Sunrise at latitude\""
  heading = @next_line(expected)
  order = order_in(heading.text) else fail heading.unreadable(expected)

  var steps = List<Step>(), done = 0
  while done < order.day_count() {
    date = time.Date.from_day_number(order.first.day_number() + done)
    step = @read_step(order, date, order.day_count() - done)
    steps.push(step)
    done += step.days
  }

  whole = Plan { order, steps }
  heading.must_say(sheet.heading(whole))
  whole
}

fn order_in(heading: Str) -> Order? {
  ["Sunrise", _, _, degrees, _, first_day, _, last_day, _, seconds, ..] =
    heading.words().list() else return none
  latitude = try Latitude.of(try degrees.to_float())
  tolerance = try Tolerance.of(try seconds.to_int())
  (first, last) = (try time.Date.parse(first_day), try time.Date.parse(last_day))
  if last.is_before(first) { none } else { Order { latitude, tolerance, first, last } }
}

fn SheetReader.read_step(edit self, order: Order, date: time.Date, days_left: Int) -> Step {
  expected = "an instruction for 1 to {days_left} days from {date}"
  line = @next_line(expected)
  days = days_in(line.text, days_left) else fail line.unreadable(expected)
  for polar in Polar.all {
    marking = Step { days, action: :mark(polar) }
    if line.says(sheet.instruction(date, marking)) { return marking }
  }

  any_reset = Step { days, action: :reset([Column.zero(); column_count]) }
  if line.says(sheet.instruction(date, any_reset)) {
    return Step { days, action: :reset(@read_setting()) }
  }

  right = match sun.sunrise(order.latitude, order.east(), date.day_number()) {
    :at(_) => any_reset
    :never_rises(polar) => Step { days, action: :mark(polar) }
  }

  fail line.unreadable("\"{sheet.instruction(date, right)}\"")
}

fn days_in(instruction: Str, days_left: Int) -> Days? {
  ["For", digits, ..] = instruction.words().list() else return none
  days = try Days.of(try digits.to_int())
  if days <= days_left { days } else { none }
}

fn SheetReader.read_setting(edit self) -> Setting {
  var setting = [Column.zero(); column_count]
  for at in 0..column_count {
    expected = "column {at} and its {wheels.wheel_count} wheels"
    line = @next_line(expected)
    setting[at] = column_in(line.text) else fail line.unreadable(expected)
    if not line.says(sheet.column_line(at, setting[at])) { fail line.unreadable(expected) }
  }

  setting
}

fn column_in(line: Str) -> Column? {
  ["column", _, digits] = line.words().list() else return none
  Column.of(try digits.replace(".", "").to_int())
}

fn SheetReader.next_line(edit self, expected: Str) -> Line {
  @pending.pop_front() else fail Unreadable { line_number: none, expected }
}

fn Line.says(self, text: Str) -> Bool { @text.words().list() == text.words().list() }

fn Line.must_say(self, text: Str) {
  if not @says(text) { fail @unreadable("\"{text}\"") }
}

fn Line.unreadable(self, expected: Str) -> Unreadable {
  Unreadable { line_number: @number, expected }
}
