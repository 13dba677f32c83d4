// The plain version of sheet_reader.stet, which has to accept and refuse exactly the same input.
import time
import ./dials { DialChange }
import ./engine { Setting, column_count }
import ./order { Order, Tolerance }
import ./plan { Days, Plan, Step }
import ./plain_sheet as sheet
import ./sheet_reader { Unreadable }
import ./summer { Summer }
import ./sun { Latitude, Polar }
import ./town { Longitude, Town, Zone }
import ./wheels { Column }

data Line { number: Int, text: Text }

pub type SheetReader { pending: Deque<Line>, line_count: Int }

pub fn SheetReader.new() -> SheetReader { SheetReader { pending: Deque(), line_count: 0 } }

pub fn SheetReader.add_line(edit self, bytes: [u8]) {
  @line_count += 1
  first = bytes.trim().first() else return

  // Rows make no difference to the plans, but one can't stand in the place of the first heading.
  if not first.is_digit() or @pending.is_empty() {
    @pending.push_back(Line { number: @line_count, text: bytes.utf8_lossy() })
  }
}

// Returns a plan for each sheet in the lines that were added. There has to be at least one.
pub fn SheetReader.plans(edit self) -> List<Plan> {
  var plans: List<Plan> = [@read_plan()]
  while @pending.size > 0 { plans.push(@read_plan()) }
  plans
}

fn SheetReader.read_plan(edit self) -> Plan {
  expected = "a heading that begins \"Sunrise at latitude\""
  heading = @next_line(expected)
  order = order_in(heading.text) else fail heading.unreadable(expected)

  var steps = List<Step>(), changes = List<DialChange>(), done = 0
  while done < order.day_count() {
    date = time.Date.from_day_number(order.first.day_number() + done)
    step = @read_step(order, date, order.day_count() - done)
    steps.push(step)
    start = done
    done += step.days
    if done == order.day_count() { heading.must_say(sheet.heading(Plan { order, steps })) }
    if order.town is none { continue }

    if start == 0 {
      dates = "for {order.first}, the first day of the sheet at line {heading.number}"
      changes.push(@read_change(order, 0, 0, dates))
    }

    while @pending.first() is some(line) and line.text.words().first() == "From" {
      from = max(start, changes[changes.size - 1].day + 1)
      if from == done { break }
      dates = "for a day from {date_of(order, from)} to {date_of(order, done - 1)}"
      changes.push(@read_change(order, from, done - 1, dates))
    }
  }

  Plan { order, steps, changes }
}

fn date_of(order: Order, day: Int) -> time.Date {
  time.Date.from_day_number(order.first.day_number() + day)
}

fn SheetReader.read_change(edit self, order: Order, from: Int, to: Int, dates: Str) -> DialChange {
  expected = "\"From DATE: set the dial to N s\", with N from -21600 to +25200, {dates}"
  line = @next_line(expected)
  if line.text.words().get(6)?.to_int() is some(dial) and -21_600 <= dial <= 25_200 {
    for day in from..=to {
      if line.says(sheet.dial_line(date_of(order, day), dial)) { return DialChange { day, dial } }
    }
  }

  fail line.unreadable(expected)
}

fn order_in(heading: Str) -> Order? {
  var words = heading.words().list(), place: Town? = none
  if words.get(4) == "longitude" {
    var clock = List<Str>()
    while try words.get(4) != "from" { clock.push(words.remove(4)) }
    longitude = try Longitude.of(try (try clock.get(1)).to_float())
    rule = if clock.size > 5 { some(try Summer.parse(clock[5])) } else { none }
    place = some(try Town.of(longitude, try Zone.parse(try clock.get(3)), rule))
  }

  ["Sunrise", _, _, degrees, _, first_day, _, last_day, _, seconds, ..] = words else return none
  latitude = try Latitude.of(try degrees.to_float())
  tolerance = try Tolerance.of(try seconds.to_int())
  (first, last) = (try time.Date.parse(first_day), try time.Date.parse(last_day))
  if last.is_before(first) { return none }
  order = Order { latitude, tolerance, first, last, town: place }
  if words[10..] is [_, "to", ..] { Order { ..order, precision: :minute } } else { order }
}

fn SheetReader.read_step(edit self, order: Order, date: time.Date, days_left: Int) -> Step {
  expected = "an instruction for 1 to {days_left} days from {date}"
  line = @next_line(expected)
  days = days_in(line.text, days_left) else fail line.unreadable(expected)
  for polar in Polar.all {
    marking = Step { days, action: :mark(polar) }
    if line.says(sheet.instruction(date, marking)) { return marking }
  }

  any_reset = Step { days, action: :reset([Column.zero(); column_count]) }
  if line.says(sheet.instruction(date, any_reset)) {
    return Step { days, action: :reset(@read_setting()) }
  }

  right = match sun.sunrise(order.latitude, order.east(), date.day_number()) {
    :at(_) => any_reset
    :never_rises(polar) => Step { days, action: :mark(polar) }
  }

  fail line.unreadable("\"{sheet.instruction(date, right)}\"")
}

fn days_in(instruction: Str, days_left: Int) -> Days? {
  ["For", digits, ..] = instruction.words().list() else return none
  days = try Days.of(try digits.to_int())
  if days <= days_left { days } else { none }
}

fn SheetReader.read_setting(edit self) -> Setting {
  var setting = [Column.zero(); column_count]
  for at in 0..column_count {
    expected = "column {at} and its {wheels.wheel_count} wheels"
    line = @next_line(expected)
    setting[at] = column_in(line.text) else fail line.unreadable(expected)
    if not line.says(sheet.column_line(at, setting[at])) { fail line.unreadable(expected) }
  }

  setting
}

fn column_in(line: Str) -> Column? {
  ["column", _, digits] = line.words().list() else return none
  Column.of(try digits.replace(".", "").to_int())
}

fn SheetReader.next_line(edit self, expected: Str) -> Line {
  @pending.pop_front() else fail Unreadable { line_number: none, expected }
}

fn Line.says(self, text: Str) -> Bool { @text.words().list() == text.words().list() }

fn Line.must_say(self, text: Str) {
  if not @says(text) { fail @unreadable("\"{text}\"") }
}

fn Line.unreadable(self, expected: Str) -> Unreadable {
  Unreadable { line_number: @number, expected }
}
