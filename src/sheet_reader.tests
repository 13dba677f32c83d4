import ./samples { checked, date, planned, printed }

fn plans_in(text: [u8]) -> List<Plan> {
  var reader = SheetReader()
  for line in text.split('\n') { reader.add_line(line) }
  reader.plans()
}

// Nine days of sunrises, and then two of midnight sun.
fn sample() -> Text {
  order = Order {
    latitude: 69.65,
    tolerance: 30,
    first: date("2027-05-10"),
    last: date("2027-05-20"),
  }

  printed([checked(planned(order))], :instructions)
}

test "any sheet reads back as its plan" (
  latitude: Latitude,
  tolerance: Tolerance,
  first: time.Date,
  span: u8,
  contents: sheet.Contents,
) {
  last = first.plus_days(span) else date("9999-12-31")
  whole = planned(Order { latitude, tolerance, first, last })
  expect plans_in(printed([checked(whole)], contents)) == [whole]
}

test "spacing doesn't matter" {
  expect plans_in(sample().replace(" ", " \t").replace("\n", "\r\n\n")) == plans_in(sample())
}

test "a mistake is reported with its line" {
  (right, wrong, number) = each(
    ("69.65", "96.65", 1),
    ("to 2027-05-20", "to 2027-05-09", 1),
    ("30 s", "0 s", 1),
    ("1 reset", "2 resets", 1),
    ("For 9 days", "For 0 days", 3),
    ("For 9 days", "For 99999999999999 days", 3),
    ("For 9 days", "For 8 days", 13),
    ("column 0  0", "column 0  ", 4),
    ("column 0  0", "column 0  10", 4),
    ("column 0  0", "column 0  -", 4),
    ("column 3", "column 4", 7),
    ("midnight sun", "midday moon", 13),
  )

  expect plans_in(sample().replace(right, wrong)) fails Unreadable { line_number, .. }
    and line_number == number
}

test "a sheet that's cut short anywhere is refused" {
  text = sample().trim().bytes
  for size in 0..text.size { expect plans_in(text[..size]) fails Unreadable { .. } }
}

test "a sheet with any one byte damaged is refused, or has the same days" {
  intact = sample().into_bytes()
  for at in 0..intact.size {
    for byte in [u8(0), '\n', ' ', '-', '.', '0', '9', 'e', 0xFF] {
      var text = copy intact
      text[at] = byte
      plans = plans_in(text) catch _ { continue }
      expect plans.size == 1 and plans[0].steps.map(step => step.days) == [9, 2]
    }
  }
}
