import ./samples { AnyTown, date, town_at }

test "the dial is the correction to the nearest second, on either side of the date line" {
  (longitude, zone, east, dial, leftover) = each(
    (-0.13, "+00:00", -0.13, 31, 0.2),
    (151.21, "+10:00", 151.21, -290, -0.4),
    (18.96, "+01:00", 18.96, -950, -0.4),
    (-3.19, "+00:00", -3.19, 766, -0.4),
    (-171.75, "+13:00", 188.25, 1620, 0.0),
    (167.75, "-12:00", -192.25, 2940, 0.0),
    (-180.0, "+12:00", 180.0, 0, 0.0),
  )

  town = town_at(longitude, zone)
  expect town.east() == east and town.dial_on(0) == dial
  expect town.leftover().is_near(leftover, 1e-9)
}

test "summer time puts the dial an hour ahead" {
  london = town_at(-0.13, "+00:00", "last-sun-mar,last-sun-oct")
  days = ["2027-03-27", "2027-03-28", "2027-10-30", "2027-10-31"]
  expect days.map(day => london.dial_on(date(day).day_number())) == [31, 3631, 3631, 31]
}

test "the dial and its leftover add up to the unrounded correction" (any: AnyTown) {
  town = any.town()
  expect town.leftover().abs() <= 0.5
  expect F64(town.standard_dial()) + town.leftover() == town.correction()
  expect town.correction().is_near(F64(any.thousandths) * -0.24, 1e-9)
}

test "a zone suits a longitude up to six hours away, and no further" {
  (minutes, last, beyond) =
    each((0, 90.0, 90.001), (0, -90.0, -90.001), (840, -60.0, -59.999), (-720, 90.0, 89.999))
  expect Zone { minutes }.suits(last) and not Zone { minutes }.suits(beyond)
  expect Town.of(each(180.0, -180.0), Zone { minutes: 0 }, none) is none
}

test "every zone reads back from its text, and zero takes a plus" {
  for minutes in -720..=840 { expect Zone.parse("{Zone { minutes }}") == Zone { minutes } }
  expect "{Zone { minutes: -30 }} {Zone { minutes: 765 }}" == "-00:30 +12:45"
  expect Zone.parse("-00:00") is some(zone) and "{zone}" == "+00:00"
}

test "a zone is refused unless it's +HH:MM or -HH:MM, within the limits" {
  expect Zone.parse(
    each("", "01:00", "+1:00", "+0100", "+01.00", "+01:60", "+14:01", "-12:01", "+-1:00", "+01:+0")
  ) is none
}
