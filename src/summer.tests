import ./samples { date }

fn summer(text: Str) -> Summer { Summer.parse(text) else panic("not a summer") }

// The days of a year that differ from the day before.
fn changes(rule: Summer, year: time.Year) -> List<Text> {
  days = time.Date { year, month: 1, day: 1 }.through(time.Date { year, month: 12, day: 31 })
  var found = List<Text>()
  for at in 1..days.size {
    if rule.includes(days[at]) != rule.includes(days[at - 1]) { found.push("{days[at]}") }
  }

  found
}

test "the clocks change on the well-known days" {
  expect changes(summer("last-sun-mar,last-sun-oct"), 2027) == ["2027-03-28", "2027-10-31"]
  expect changes(summer("second-sun-mar,first-sun-nov"), 2026) == ["2026-03-08", "2026-11-01"]
  expect changes(summer("first-sun-oct,first-sun-apr"), 2027) == ["2027-04-04", "2027-10-03"]
}

test "a leap day can be the last of its weekday, but never the fourth" {
  expect changes(summer("last-tue-feb,third-fri-may"), 2028) == ["2028-02-29", "2028-05-19"]
  expect changes(summer("fourth-tue-feb,last-sun-dec"), 2028) == ["2028-02-22", "2028-12-31"]
}

test "only a summer that starts in the later month takes in New Year" {
  day = date(each("0000-01-01", "2027-12-31", "2028-01-01", "9999-12-31"))
  expect summer("first-sun-oct,first-sun-apr").includes(day)
  expect not summer("first-sun-apr,first-sun-oct").includes(day)
}

// Counts through the month, as one would on a calendar.
fn Changeover.falls_on(self, day: time.Date) -> Bool {
  if day.month != Int(@month) + 1 { return false }
  alike = day.with_day(1).through(day.with_day(31)).filter(d => d.weekday() == Int(@weekday) + 1)
  day == alike[if @week == :last { alike.size - 1 } else { Int(@week) }]
}

test "a day is in summer if the latest changeover was a start" (rule: Summer, day: time.Date) {
  var earlier = day
  while not rule.start.falls_on(earlier) and not rule.end.falls_on(earlier) {
    earlier = earlier.plus_days(-1) else {
      expect rule.includes(day) == (Int(rule.start.month) > Int(rule.end.month))
      return
    }
  }

  expect rule.includes(day) == rule.start.falls_on(earlier)
}

test "any summer reads back from its words" (rule: Summer) { expect Summer.parse("{rule}") == rule }

test "a summer is refused unless it's two changeovers in different months" {
  expect Summer.parse(
    each(
      "",
      "last-sun-mar",
      "last-sun-mar,",
      "first-sun-mar,last-sun-mar",
      "fifth-sun-mar,last-sun-oct",
      "last-Sun-mar,last-sun-oct",
      "last-sun-march,last-sun-oct",
      "last-mar-sun,last-sun-oct",
      "last-sun-mar, last-sun-oct",
      "last-sun-mar-,last-sun-oct",
      "last-sun-mar,last-sun-oct,last-sun-nov",
    )
  ) is none
}
