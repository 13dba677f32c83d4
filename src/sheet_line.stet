// What one line of a printed sheet says, taken by itself.
//
// The values are picked out of a line, and it has to have the same words as the line that would be
// printed for them. So the sheet module decides what's accepted. But finding the values relies on
// some of its words and their order, so a change of wording has to be made here too, or in the
// heading and row modules, which read those lines.
import time
import ./engine { column_count }
import ./plan { Days }
import ./row { Row }
import ./sheet
import ./sun { Polar }
import ./town { Dial }
import ./wheels { Column }

// `polar` is none for a reset.
pub data Instruction { days: Days, date: time.Date, polar: Polar? }

pub spec fn Instruction.text(self) -> [u8] { sheet.instruction_text(@date, @days, @polar) }

pub type Line =
  | column(at: Int, Column)
  | instruction(Instruction)
  | dial(time.Date, Dial)
  | row(Row?)    // It begins with a digit, and is none if no sheet could have it.
  | other(Text)  // A heading, or a mistake.

// Returns none for a blank line.
pub fn Line.of(bytes: [u8]) -> Line? {
  line = bytes.trim()
  if (try line.first()).is_digit() { return :row(Row.of(line)) }
  if column_in(line) is some(column) { return column }
  if instruction_in(line) is some(instruction) {
    :instruction(instruction)
  } else {
    dial_in(line) else :other(line.utf8_lossy())
  }
}

// A column's line reads back as the same column.
pub proof fn column_reads_back(at: Int, column: Column, line: [u8]) {
  require 0 <= at < column_count, line == sheet.column_text(at, column)
  claim Line.of(line) is some(:column(found_at, found)) and found_at == at and found == column

  sheet.wheels_text_is_number(column)
  prove line.size == 29 and line[28] == sheet.wheels_text(column)[16]
  prove line.trim() == line[2..]
  prove line[12..] == sheet.wheels_text(column)
}

// So does an instruction's, with the same days, date and work.
pub proof fn instruction_reads_back(step: Instruction, line: [u8]) {
  require line == step.text()
  claim Line.of(line) is some(:instruction(found)) and found == step

  prove line.trim() == line
}

// Whether they have the same words.
pub inline fn says(line: [u8], wording: [u8]) -> Bool {
  line == wording or has_words_of(line, wording)
}

fn has_words_of(line: [u8], wording: [u8]) -> Bool { line.words().list() == wording.words().list() }

fn column_in(line: [u8]) -> Line? {
  rest = (try line.strip_prefix("column")).trim_start()
  if rest.size < sheet.wheels_size { return none }

  at = Int(rest[0]) - '0'
  column = try sheet.column_in(rest[rest.size - sheet.wheels_size..])
  if 0 <= at < column_count and says(line, sheet.column_line(at, column)[2..]) {
    :column(at, column)
  } else {
    none
  }
}

fn dial_in(line: [u8]) -> Line? {
  [day, _, _, _, _, seconds, _] = (try line.strip_prefix("From")).words().list() else return none
  date = try time.Date.parse(try day.strip_suffix(":"))
  dial = try Dial.of(try seconds.to_int())

  var wording = List<u8>()
  sheet.add_dial_line(edit wording, date, dial)
  if says(line, wording) { :dial(date, dial) } else { none }
}

// Whether it's a dial's line, or a miscopied one.
pub fn Line.is_for_dial(self) -> Bool {
  self is :dial(_, _) or (self is :other(text) and text.words().first() == "From")
}

fn instruction_in(line: [u8]) -> Instruction? {
  claim every step: Instruction {
    if line == step.text() { result == step }
  }

  prove every step: Instruction {
    if line == step.text() { has_parts(line, step) }
  } by {
    text_has_parts(step, line)
  }

  (before, some(work)) = line.cut(':') else return none
  days = try days_in(before)
  date = try time.Date.parse(before.last_items("2027-01-01".size))
  polar: Polar? = match work.last() {
    some('"') => if work.ends_with("sun)\"") { :midnight_sun } else { :polar_night }
    else => none
  }

  var wording = List<u8>()
  wording.reserve(line.size)
  sheet.add_instruction(edit wording, date, days, polar)
  if says(line, wording) { Instruction { days, date, polar } } else { none }
}

// Whether the step's values are where `instruction_in` looks for them.
spec fn has_parts(line: [u8], step: Instruction) -> Bool {
  (before, some(work)) = line.cut(':') else return false
  before.starts_with("For " + signed_decimal(step.days) + " ")
    and before.size >= 10
    and time.parsed_date(before[before.size - 10..]) == step.date
    and (work.last() == '"') == (step.polar is not none)
    and work.ends_with("sun)\"") == (step.polar == :midnight_sun)
}

proof fn text_has_parts(step: Instruction, line: [u8]) {
  claim if line == step.text() { has_parts(line, step) }

  if line == step.text() {
    date = time.date_text(step.date)
    time.date_text_round_trip(step.date, date)
    before = "For "
      + signed_decimal(step.days)
      + (if step.days == 1 { " day" } else { " days" })
      + " from "
      + date
    prove line[..before.size] == before and line[before.size] == ':'
    prove line.find(':') == before.size
    prove before[before.size - 10..] == date
  }
}

// The number of days, if the line begins as an instruction does.
pub fn days_in(line: [u8]) -> Days? {
  claim every days: Days {
    if line.starts_with("For " + signed_decimal(days) + " ") { result == days }
  }

  var words = line.words()
  if try words.next() != "For".bytes { return none }
  Days.of(try (try words.next()).to_int())
}
