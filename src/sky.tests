import ./samples { date }

fn expect_as_computed_directly(
  latitude: Latitude,
  first: time.Date,
  last: time.Date,
  skipped: Size,
) {
  from = first.day_number() + skipped
  var found = List.filled(last.day_number() - from + 1, 0.0)
  Sky.over(first, last).find_sunrises(latitude, from, edit found)
  for at, sunrise in found { expect unpacked(sunrise) == sun.sunrise(latitude, from + at) }
}

type Tenths = Int where -900 <= it <= 900

test "the sunrises are exactly the model's" (tenths: Tenths, first: time.Date, span: u8) {
  last = first.plus_days(span) else date("9999-12-31")
  expect_as_computed_directly(F64(tenths) / 10.0, first, last, time.days_between(first, last) / 3)
}

test "and so they are where one core's part meets the next" {
  expect_as_computed_directly(each(51.5, -69.65), date("2000-01-01"), date("2049-12-31"), 8000)
}

test "a sky covers its own dates, and no others" {
  year = Sky.over(date("2027-01-01"), date("2027-12-31"))
  expect year.covers(date("2027-01-01"), date("2027-12-31"))
  expect not year.covers(date("2026-12-31"), date("2027-12-31"))
  expect not year.covers(date("2027-01-01"), date("2028-01-01"))
}
