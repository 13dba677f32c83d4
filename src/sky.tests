import ./samples { AnyClockOrder, AnyOrder, date, town_at, years_from_2027 }

fn expect_as_computed_directly(order: Order, skipped: Size) {
  from = order.first.day_number() + skipped
  var found = List.filled(order.last.day_number() - from + 1, 0.0)
  Sky.over(order).find_sunrises(order, from, edit found)
  for at, sunrise in found { expect unpacked(sunrise) == order.wheel_time(from + at) }
}

test "the sunrises are exactly the model's" (any: AnyOrder) {
  expect_as_computed_directly(any.order(), (any.order().day_count() - 1) / 3)
}

test "a town's sunrises are exactly the model's" (any: AnyClockOrder) {
  expect_as_computed_directly(any.order(), 0)
}

test "the sunrises are exactly the model's where one core's part meets the next" {
  expect_as_computed_directly(years_from_2027(50, each(51.5, -69.65), 1), 8000)
}

test "a sky covers its own dates and longitude, and no others" {
  order = years_from_2027(1, 51.5, 30)
  year = Sky.over(order)
  expect year.covers(order) and year.covers(Order { ..order, latitude: 0.0 })
  expect not year.covers(Order { ..order, town: town_at(-0.13, "+00:00") })
  expect not year.covers(Order { ..order, first: date("2026-12-31") })
  expect not year.covers(Order { ..order, last: date("2028-01-01") })
}
