// The plain version of sheet_reader.stet, which has to accept and refuse exactly the same input.
import time
import ./dials { DialChange }
import ./engine { Setting, column_count }
import ./heading { Flaw, Part }
import ./order { Order, Tolerance }
import ./plan { Days, Plan, Step }
import ./plain_sheet as sheet
import ./precision { Precision }
import ./sheet_reader { Unreadable }
import ./summer { Summer }
import ./sun { Latitude, Polar }
import ./town { Longitude, Town, Zone }
import ./wheels { Column }

data Line { number: Int, text: Text }

pub type SheetReader { pending: Deque<Line>, line_count: Int }

pub fn SheetReader.new() -> SheetReader { SheetReader { pending: Deque(), line_count: 0 } }

pub fn SheetReader.add_line(edit self, bytes: [u8]) {
  @line_count += 1
  first = bytes.trim().first() else return

  // Rows make no difference to the plans, but one can't stand in the place of the first heading.
  if not first.is_digit() or @pending.is_empty() {
    @pending.push_back(Line { number: @line_count, text: bytes.utf8_lossy() })
  }
}

// Returns a plan for each sheet in the lines that were added. There has to be at least one.
pub fn SheetReader.plans(edit self) -> List<Plan> {
  var plans: List<Plan> = [@read_plan()]
  while @pending.size > 0 { plans.push(@read_plan()) }
  plans
}

fn SheetReader.read_plan(edit self) -> Plan {
  expected = "a heading that begins \"Sunrise at latitude\""
  heading = @next_line(expected)
  order = order_in(heading.text) catch flaw {
    begins_so = heading.text.words().list().join(" ").starts_with("Sunrise at latitude")
    fail heading.unreadable(if begins_so { flaw.expected() } else { expected })
  }

  var steps = List<Step>(), changes = List<DialChange>(), done = 0
  while done < order.day_count() {
    date = time.Date.from_day_number(order.first.day_number() + done)
    step = @read_step(order, date, order.day_count() - done)
    steps.push(step)
    start = done
    done += step.days
    if done == order.day_count() { heading.must_head(Plan { order, steps }) }
    if order.town is none { continue }

    if start == 0 {
      dates = "for {order.first}, the first day of the sheet at line {heading.number}"
      changes.push(@read_change(order, 0, 0, dates))
    }

    while @pending.first() is some(line) and line.text.words().first() == "From" {
      from = max(start, changes[changes.size - 1].day + 1)
      if from == done { break }
      dates = "for a day from {date_of(order, from)} to {date_of(order, done - 1)}"
      changes.push(@read_change(order, from, done - 1, dates))
    }
  }

  precision: Precision = if heading.text.contains("minute") { :minute } else { :second }
  Plan { order: Order { ..order, precision }, steps, changes }
}

fn date_of(order: Order, day: Int) -> time.Date {
  time.Date.from_day_number(order.first.day_number() + day)
}

fn SheetReader.read_change(edit self, order: Order, from: Int, to: Int, dates: Str) -> DialChange {
  expected = "\"From DATE: set the dial to N s\", with N from -21600 to +25200, {dates}"
  line = @next_line(expected)
  if line.text.words().get(6)?.to_int() is some(dial) and -21_600 <= dial <= 25_200 {
    for day in from..=to {
      if line.says(sheet.dial_line(date_of(order, day), dial)) { return DialChange { day, dial } }
    }
  }

  fail line.unreadable(expected)
}

fn order_in(text: Str) -> Order {
  words = text.words().list()
  if words.size < 3 or words[0] != "Sunrise" { fail Flaw.not_a_heading }

  latitude = Latitude.of(number_in(words.get(3) else "")) else fail Flaw.wrong(:latitude)
  var at = 4, town: Town? = none, previous = Part.latitude
  if ["longitude", "zone", "summer"].any(word => words[at..].has(word)) {
    degrees = word_after("longitude", words[4..], :latitude, :longitude)
    longitude = Longitude.of(number_in(degrees)) else fail Flaw.wrong(:longitude)
    zone = Zone.parse(word_after("zone", words[6..], :longitude, :zone)) else fail Flaw.wrong(:zone)
    town = some(Town.of(longitude, zone, none) else fail Flaw.unsuited_zone)
    (at, previous) = (8, :zone)
    if words[8..].has("summer") or (words[8..].has("from") and words[8] != "from") {
      rule =
        Summer.parse(word_after("summer", words[8..], :zone, :summer)) else fail Flaw.wrong(:summer)
      (at, previous, town) = (10, :summer, Town.of(longitude, zone, rule))
    }
  }

  first =
    time.Date.parse(word_after("from", words[at..], previous, :dates)) else fail Flaw.wrong(:dates)
  last = time.Date.parse(bare(word_after("to", words[at + 2..], :dates, :dates)))
    else fail Flaw.wrong(:dates)
  if last.is_before(first) { fail Flaw.wrong(:dates) }

  seconds = bare(word_after("within", words[at + 4..], :dates, :tolerance)).to_int()
  tolerance = Tolerance.of(seconds else 0) else fail Flaw.wrong(:tolerance)
  Order { latitude, tolerance, first, last, town }
}

fn number_in(word: Str) -> F64 { word.to_float() else F64.nan() }

fn bare(word: Str) -> Str { word.trim_chars(ascii_set("s,:")) }

// The words have to begin with the keyword. Any strays before it belong to the previous part.
fn word_after(keyword: Str, words: [Str], previous: Part, part: Part) -> Text {
  at = words.find(keyword) else fail Flaw.wrong(part)
  if at == 0 { return words.get(1) else "" }
  fail Flaw.wrong(if Part.all.any(other => other.keyword == words[0]) { part } else { previous })
}

fn SheetReader.read_step(edit self, order: Order, date: time.Date, days_left: Int) -> Step {
  expected = "an instruction for 1 to {days_left} days from {date}"
  line = @next_line(expected)
  days = days_in(line.text, days_left) else fail line.unreadable(expected)
  for polar in Polar.all {
    marking = Step { days, action: :mark(polar) }
    if line.says(sheet.instruction(date, marking)) { return marking }
  }

  any_reset = Step { days, action: :reset([Column.zero(); column_count]) }
  if line.says(sheet.instruction(date, any_reset)) {
    return Step { days, action: :reset(@read_setting()) }
  }

  right = match sun.sunrise(order.latitude, order.east(), date.day_number()) {
    :at(_) => any_reset
    :never_rises(polar) => Step { days, action: :mark(polar) }
  }

  fail line.unreadable("\"{sheet.instruction(date, right)}\"")
}

fn days_in(instruction: Str, days_left: Int) -> Days? {
  ["For", digits, ..] = instruction.words().list() else return none
  days = try Days.of(try digits.to_int())
  if days <= days_left { days } else { none }
}

fn SheetReader.read_setting(edit self) -> Setting {
  var setting = [Column.zero(); column_count]
  for at in 0..column_count {
    expected = "column {at} and its {wheels.wheel_count} wheels"
    line = @next_line(expected)
    setting[at] = column_in(line.text) else fail line.unreadable(expected)
    if not line.says(sheet.column_line(at, setting[at])) { fail line.unreadable(expected) }
  }

  setting
}

fn column_in(line: Str) -> Column? {
  ["column", _, digits] = line.words().list() else return none
  Column.of(try digits.replace(".", "").to_int())
}

fn SheetReader.next_line(edit self, expected: Str) -> Line {
  @pending.pop_front() else fail Unreadable { line_number: none, expected }
}

fn Line.says(self, text: Str) -> Bool { @text.words().list() == text.words().list() }

fn Line.must_head(self, whole: Plan) {
  to_second = sheet.heading(whole)
  to_minute = sheet.heading(Plan { ..whole, order: Order { ..whole.order, precision: :minute } })
  if @says(to_second) or @says(to_minute) { return }

  (written, right) = (@text.words().list(), to_second.words().list())
  end = right.size - 3
  var advice = match written[end..] {
    ["s:"] | ["s:", _] | ["s:", _, _] => "\"{to_second}\""
    ["s,", "to", "the", "minute:", ..] => "\"{to_minute}\""
    else => "\"{to_second}\" or \"{to_minute}\""
  }

  if List.filled_by(end, at => at).first_where(at => written[at] != right[at]) is some(at)
      and Part.all.last_where(part => right[..at + 1].has(part.keyword)) is some(part) {
    advice.add(", with the {part.noun} written just so")
  }

  fail @unreadable(advice)
}

fn Line.unreadable(self, expected: Str) -> Unreadable {
  Unreadable { line_number: @number, expected }
}
