import ./order { Order }
import ./plain_reader
import ./samples {
  AnyClockOrder, AnyOrder, checked, date, in_minutes, planned, printed, town_at, years_from_2027,
}
import ./sun { Latitude }

type Outcome = accepted(List<Plan>) | refused(Unreadable)

type Degrees = Int where -90 <= it <= 90

fn plain_outcome(text: [u8]) -> Outcome {
  var reader = plain_reader.SheetReader()
  for line in text.split('\n') { reader.add_line(line) }
  :accepted(reader.plans() catch problem { return :refused(problem) })
}

fn plans_in_parts(text: [u8], part_size: Size) -> List<Plan> {
  var reader = SheetReader()
  for part in text.chunks(part_size) { reader.add(Excerpt.of(part)) }
  reader.sheets().map(found => found.plan)
}

fn outcome(text: [u8], part_size: Size) -> Outcome {
  :accepted(plans_in_parts(text, part_size) catch problem { return :refused(problem) })
}

// Whatever a test reads, the plain version has to make the same of it.
fn plans_in(text: [u8]) -> List<Plan> {
  expect outcome(text, 300) == plain_outcome(text)
  plans_in_parts(text, text.size + 1)
}

// Nine days of sunrises, and then two of midnight sun.
fn sample() -> Text {
  order = Order {
    latitude: 69.65,
    tolerance: 30,
    first: date("2027-05-10"),
    last: date("2027-05-20"),
  }

  printed([checked(planned(order))], :instructions)
}

// A reset with dials on lines 12 and 13, and then the midnight sun, with a dial on line 16.
fn clock_sample() -> Text {
  order = Order {
    latitude: 69.65,
    tolerance: 900,
    first: date("2027-05-10"),
    last: date("2027-06-10"),
    town: town_at(18.96, "+01:00", "second-fri-may,first-sun-jun"),
  }

  printed([checked(planned(order))], :instructions)
}

// The advice on a sheet whose heading is miscopied so, or none if it can still be read.
fn advice_on(text: Str, heading: Str) -> Text? {
  _ = plans_in(text.replace(text.cut('\n').0, heading)) catch problem {
    expect problem.line_number == 1
    return problem.expected
  }

  none
}

fn parts_named(advice: Str) -> List<Text> {
  parts: List<Text> = ["latitude", "longitude", "zone", "summer time", "dates", "tolerance"]
  parts.filter(part => advice.contains("the {part}"))
}

// Sheets that are right

// The latitude is drawn by itself, so that a heading has to carry any float's digits.
test "any sheet reads back as its plan" (
  any: AnyOrder,
  latitude: Latitude,
  contents: sheet.Contents,
) {
  whole = planned(Order { ..any.order(), latitude })
  expect plans_in(printed([checked(whole)], contents)) == [whole]
}

test "any clock sheet reads back as its plan" (any: AnyClockOrder, contents: sheet.Contents) {
  whole = planned(any.order())
  expect plans_in(printed([checked(whole)], contents)) == [whole]
}

test "any sheet to the minute reads back as its plan" (
  any: AnyClockOrder,
  contents: sheet.Contents,
) {
  whole = planned(in_minutes(Order { ..any.order(), town: each(none, some(any.clock.town())) }))
  expect plans_in(printed([checked(whole)], contents)) == [whole]
}

test "a sheet reads the same with any spacing" {
  expect plans_in(sample().replace(" ", " \t").replace("\n", "\r\n\n")) == plans_in(sample())
}

test "a clock sheet can have any spacing, any neighbors and any dial within the limits" {
  text = clock_sample()
  expect plans_in(text.replace(" ", " \t").replace("\n", "\r\n\n")) == plans_in(text)
  expect plans_in(text + sample() + text) == plans_in(text) + plans_in(sample()) + plans_in(text)
  (words, dial) = each(("+25200", 25_200), ("-21600", -21_600), ("+0", 0), ("-950", -950))
  expect plans_in(text.replace("+2650", words))[0].changes[1] == DialChange { day: 4, dial }
}

test "it doesn't matter where the input is cut into parts" {
  text = "\u{FEFF}{sample()}2027-05-20  a row\r\n  7 and another\n{sample().trim()}"
  for part_size in 1..=140 {
    expect plans_in_parts(text, part_size) == plans_in(sample() + sample())
    expect plans_in_parts("{text}\n\nmore", part_size) fails Unreadable { line_number, .. }
      and line_number == 30
  }
}

// Mistakes in the instructions and the dials

test "a mistake is reported with its line" {
  (right, wrong, number) = each(
    ("69.65", "96.65", 1),
    ("to 2027-05-20", "to 2027-05-09", 1),
    ("30 s", "0 s", 1),
    ("1 reset", "2 resets", 1),
    ("For 9 days", "For 0 days", 3),
    ("For 9 days", "For 99999999999999 days", 3),
    ("For 9 days", "For 8 days", 13),
    ("column 0  0", "column 0  ", 4),
    ("column 0  0", "column 0  10", 4),
    ("column 0  0", "column 0  -", 4),
    ("column 3", "column 4", 7),
    ("midnight sun", "midday moon", 13),
  )

  expect plans_in(sample().replace(right, wrong)) fails Unreadable { line_number, .. }
    and line_number == number
}

test "a mistake in a clock sheet is reported with its line" {
  (right, wrong, number) = each(
    ("18.96", "378.96", 1),
    ("18.96", "18.960", 1),
    ("+01:00", "+08:00", 1),
    ("+01:00", "-00:00", 1),
    (" zone +01:00", "", 1),
    (" longitude 18.96", "", 1),
    (" longitude 18.96 zone +01:00", "", 1),
    ("sun-jun", "sun-may", 1),
    ("summer", "winter", 1),
    (" longitude 18.96 zone +01:00 summer second-fri-may,first-sun-jun", "", 12),
    ("From 2027-05-10: set the dial to -950 s\n", "", 12),
    ("From 2027-05-10", "From 2027-05-09", 12),
    ("From 2027-05-14", "From 2027-05-10", 13),
    ("From 2027-05-14", "From 2027-05-19", 13),
    ("+2650", "+25201", 13),
    ("+2650", "-21601", 13),
    ("+2650", "2650", 13),
    ("+2650", "-0", 13),
    ("From 2027-06-06", "From 2027-05-18", 16),
    ("From 2027-06-06", "From 2027-06-11", 16),
  )

  expect plans_in(clock_sample().replace(right, wrong)) fails Unreadable { line_number, .. }
    and line_number == number
}

test "a miscopied mark isn't answered with the words for a reset" {
  expect plans_in(sample().replace("midnight", "midnite")) fails Unreadable { expected, .. }
    and expected
      == `"For 2 days from 2027-05-19: leave the engine, and write "no sunrise (midnight sun)""`
}

test "any miscopied instruction is answered with the one that was printed" (
  degrees: Degrees,
  choice: u8,
) {
  text = printed([checked(planned(years_from_2027(1, F64(degrees), 30)))], :instructions)
  instructions = text.lines().filter(line => line.starts_with("For "))
  right = instructions[choice % instructions.size]
  wrong = each(right.replace("2027", "2072"), right.replace(" the ", " "), right.cut(':').0)
  expect plans_in(text.replace(right, wrong)) fails Unreadable { expected, .. }
    and expected == "\"{right}\""
}

test "a clock sheet that ends before its first dial is named by its heading's line" {
  expect plans_in(sample() + clock_sample().cut_text("From").0) fails Unreadable { expected, .. }
    and expected.ends_with("for 2027-05-10, the first day of the sheet at line 14")
}

test "a dial after a sheet in mean time isn't given to the clock sheet before it" {
  text = clock_sample() + sample() + "From 2027-06-08: set the dial to +0 s"
  expect plans_in(text) fails Unreadable { line_number, .. } and line_number == 30
}

// Mistakes in a heading

test "after the tolerance, a heading can only say that it's to the minute" {
  text = each(sample(), clock_sample())
  expect plans_in(text.replace(" s: ", " s,  to\tthe minute: "))[0].order.precision == :minute

  wrong = each(
    " s, to the hour: ",
    " s, to the second: ",
    " s, to the minutes: ",
    " s, to the Minute: ",
    " s, to the minute ",
    " s, to the minute, to the minute: ",
    " s to the minute: ",
    " s: to the minute: ",
    " s, in minutes: ",
    " s, ",
  )

  expect plans_in(sample() + text.replace(" s: ", wrong)) fails Unreadable { line_number, .. }
    and line_number == 14
}

test "whichever word of a heading is lost or spoiled, the advice names just its part" {
  (part, right) = each(
    ("latitude", "69.65"),
    ("longitude", "longitude 18.96"),
    ("zone", "zone +01:00"),
    ("summer time", "summer second-fri-may,first-sun-jun"),
    ("dates", "from 2027-05-10 to 2027-06-10"),
    ("tolerance", "within 900"),
  )

  // A heading needn't have summer time, so that alone can be lost whole.
  var slips: List<Text> = if part == "summer time" { [] } else { [""] }
  for word in right.words() {
    for wrong in ["", "{word}x", "x{word}", "0{word}", "{word},"] {
      slips.push(right.replace(word, wrong))
    }
  }

  if part != "tolerance" { slips.push("{right} N") }

  text = clock_sample()
  heading = text.cut('\n').0.replace(" s: ", each(" s: ", " s, to the minute: "))
  for slip in slips {
    advice = advice_on(text, heading.replace(right, slip)) else panic("{slip} was taken")
    expect (slip, parts_named(advice)) == (slip, [part])
  }
}

test "however a heading's end is miscopied, the one that was printed is among those quoted" {
  text = each(sample(), clock_sample())
  printed_heading = text.cut('\n').0
  heading = printed_heading.replace(" s: ", each(" s: ", " s, to the minute: "))
  start = printed_heading.find_bytes(" s: ") else panic("a heading has a tolerance")
  for from in start + 1..heading.size {
    for to in from..=min(from + 2, heading.size) {
      for added in ["", " ", ",", ":", ": ", "T", "2"] {
        advice = advice_on(text, "{heading[..from]}{added}{heading[to..]}") else continue
        expect advice.contains("\"{heading}\"")
      }
    }
  }
}

test "the advice names the first wrong part of a heading whose parts are lost or out of order" {
  (right, wrong, part) = each(
    (" within 900 s", "", "tolerance"),
    (" within 900 s: 1 reset", "", "tolerance"),
    ("900 s", "900s", "tolerance"),
    ("900 s", "0 s", "tolerance"),
    ("900 s", "1,900 s", "tolerance"),
    ("2027-05-10", "2027-06-11", "dates"),
    ("sun-jun", "sun-may", "summer time"),
    (" longitude 18.96 zone +01:00", "", "longitude"),
    ("longitude 18.96 zone +01:00", "zone +01:00 longitude 18.96", "longitude"),
    ("18.96", "181", "longitude"),
    ("latitude 69.65", "latitude69.65", "latitude"),
  )

  heading = clock_sample().cut('\n').0.replace(right, wrong)
  expect advice_on(clock_sample(), heading) is some(advice) and parts_named(advice) == [part]
}

test "a heading that's only miswritten or miscounted is quoted once, as it was printed" {
  heading = sample().cut('\n').0.replace(" s: ", each(" s: ", " s, to the minute: "))
  (right, wrong, ending) = each(
    ("69.65", "69.650", ", with the latitude written just so"),
    ("1 reset", "2 resets", ""),
    (" at ", " in ", ""),
  )

  expect advice_on(sample(), heading.replace(right, wrong)) == "\"{heading}\"{ending}"
}

// Damaged input

test "a sheet that's cut short anywhere is refused" {
  text = sample().trim().bytes
  for size in 0..text.size { expect plans_in(text[..size]) fails Unreadable { .. } }
}

test "a sheet with any one byte damaged is refused, or has the same days" {
  intact = sample().into_bytes()
  for at in 0..intact.size {
    for byte in [u8(0), '\n', ' ', '-', '.', '0', '9', 'e', 0xFF] {
      var text = copy intact
      text[at] = byte
      plans = plans_in(text) catch _ { continue }
      expect plans.size == 1 and plans[0].steps.map(step => step.days) == [9, 2]
    }
  }
}

test "lines that are out of place get the plain version's message" (from: u8, to: u8, moves: Bool) {
  var lines = (sample() + sample()).lines().map(line => "{line}")
  line = if moves { lines.remove(from % lines.size) } else { copy lines[from % lines.size] }
  lines.insert(to % lines.size, line)
  expect outcome(lines.join("\n"), 100) == plain_outcome(lines.join("\n"))
}

test "a clock sheet with a damaged byte or a misplaced line gets the plain version's answer" {
  intact = clock_sample()
  for at in 0..intact.size {
    for byte in [u8(0), '\n', ' ', '-', '+', '0', '9', 0xFF] {
      var text = copy intact.bytes
      text[at] = byte
      expect outcome(text, 100) == plain_outcome(text)
    }
  }

  lines = (intact + intact).lines().map(line => "{line}")
  for from in 0..lines.size {
    for to in 0..lines.size {
      var moved = copy lines
      line = moved.remove(from)
      moved.insert(to, line)
      expect outcome(moved.join("\n"), 100) == plain_outcome(moved.join("\n"))
    }
  }
}

test "a sheet with any bytes put into it gets the plain version's answer" (
  text: List<u8>,
  at: u16,
) {
  intact = sample().bytes
  mixed = concat([intact[..at % intact.size], "\n", text, intact[at % intact.size..]])
  expect outcome(mixed, 100) == plain_outcome(mixed)
}
