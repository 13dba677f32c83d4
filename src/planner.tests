import ./order { Tolerance }
import ./plain_planner
import ./samples {
  AnyClockOrder, AnyOrder, checked, date, in_minutes, planned, town_at, years_from_2027,
}
import ./sun { Latitude }

type Tight = Int where 1 <= it <= 30

fn resets_in_ten_years(latitude: Latitude, tolerance: Tolerance) -> Int {
  planned(years_from_2027(10, latitude, tolerance)).reset_count()
}

// Follows the plan as an operator would on paper, where no number ever goes round.
fn expect_as_on_paper(order: Order) {
  book = checked(planned(order))
  var done = 0
  for step in book.plan.steps {
    if step.action is :reset(setting) {
      var columns = setting.map(column => i128(column.value()))
      for entry in book.entries[done..done + step.days] {
        expect columns[0].floor_div(engine.units_per_second) == entry
        for at in 0..column_count - 1 { columns[at] += columns[at + 1] }
      }
    }

    done += step.days
  }
}

// The steps of a plan

test "resets are few" {
  expect resets_in_ten_years(0.0, 30) <= 12
  expect resets_in_ten_years(51.5, 1) <= 28
  expect resets_in_ten_years(51.5, 30) <= 16
  expect resets_in_ten_years(51.5, 600) <= 6
  expect resets_in_ten_years(65.5, 30) <= 27
  expect resets_in_ten_years(69.65, 30) <= 60
}

test "resets are few to the minute too" {
  (latitude, tolerance, most) = each(
    (0.0, 30, 23),
    (51.5, 30, 27),
    (51.5, 60, 16),
    (65.5, 30, 46),
    (69.65, 30, 70),
    (69.65, 60, 60),
  )

  expect planned(in_minutes(years_from_2027(10, latitude, tolerance))).reset_count() <= most
}

test "one setting does for ever if the tolerance is wider than the seasons" {
  expect resets_in_ten_years(51.5, each(4 * 3600, Int.max_value())) == 1
}

test "days without a sunrise are marked, and take no setting" {
  steps = planned(years_from_2027(1, 80.0, 600)).steps
  marks = steps.map(step => if step.action is :mark(polar) { polar.name } else { "reset" })
  expect marks == ["polar_night", "reset", "midnight_sun", "reset", "polar_night"]
  expect resets_in_ten_years(90.0, 1) == 0
}

test "a single day takes a single setting" {
  day = date("2027-06-21")
  steps = planned(Order { latitude: 51.5, tolerance: 1, first: day, last: day }).steps
  expect steps is [Step { days: 1, action: :reset(_) }]
}

test "at longitude 0 the wheels are those for mean time, in any zone" {
  mean = years_from_2027(2, each(51.5, -69.65), 1)
  town = town_at(0.0, each("+00:00", "-06:00", "+05:45"), "last-sun-mar,last-sun-oct")
  expect planned(Order { ..mean, town }).steps == planned(mean).steps
}

// Overflow

test "a wide tolerance doesn't let a time come from wheels that have overflowed" {
  (first, last) = (date("2008-09-15"), date("2008-09-25"))
  expect_as_on_paper(Order { latitude: -87.96, tolerance: 20_000, first, last })
  expect_as_on_paper(years_from_2027(1, 0.0, 86_400))
}

test "any plan gives the same times on paper as on the engine" (any: AnyOrder) {
  expect_as_on_paper(any.order())
}

// The limits of rounding to the minute

test "a first sunrise that's a hair to either side of the half minute can be planned" {
  first = date("2027-01-01").plus_days(each(0..40)) else panic("not a date")
  order = in_minutes(Order { latitude: 45.0, tolerance: 30, first, last: date("2027-02-20") })

  // These close in on the latitude where the sun rises at 07:00:30.
  var south = 0.0, north = 60.0
  for _ in 0..60 {
    middle = (south + north) / 2.0
    :at(seconds) = sun.sunrise(middle, 0.0, first.day_number()) else panic("the sun rises")
    if seconds < 25_230.0 { south = middle } else { north = middle }
  }

  expect checked(planned(Order { ..order, latitude: south })).entries[0] == 25_200
  expect checked(planned(Order { ..order, latitude: north })).entries[0] == 25_260
}

test "an order is planned up to the first day that no minute could meet" (
  any: AnyClockOrder,
  tight: Tight,
) {
  var order = Order { ..any.order(), tolerance: each(tight, 29), precision: :minute }
  impossible = order.first.through(order.last).first_where(day => {
    :at(seconds) = order.wheel_time(day.day_number()) else return false
    clock = seconds + F64(order.dial_on(day.day_number()))
    (clock - 60.0 * (clock / 60.0).round()).abs() > F64(order.tolerance)
  })

  expect first_impossible_day(order) == impossible
  if impossible == order.first { return }
  if impossible is some(day) { order.last = day.plus_days(-1) else panic("not a date") }
  expect checked(planned(order)).entries.size == order.day_count()
}

// The plain planner

test "the plans are the plain planner's, anywhere and at any time" (any: AnyOrder) {
  expect planned(any.order()) == plain_planner.plan(any.order())
}

test "a town's plan is the plain planner's, and passes the check" (any: AnyClockOrder) {
  order = Order { ..any.order(), tolerance: each(1, any.mean.tolerance) }
  expect checked(planned(order)).plan == plain_planner.plan(order)
}

test "a plan to the minute is the plain planner's, and passes the check" (any: AnyClockOrder) {
  town = each(none, some(any.clock.town()))
  order = in_minutes(Order { ..any.order(), tolerance: each(30, any.mean.tolerance), town })
  expect checked(planned(order)).plan == plain_planner.plan(order)
}

test "the plans are the plain planner's over more years than are worked out at once" {
  order = years_from_2027(13, each(0.0, 65.7, -78.2), each(1, 30, 2500, 9000))
  expect planned(order) == plain_planner.plan(order)
}

test "latitudes that are planned together get the plans that they would alone" {
  tolerance = each(1, 30)
  orders = [35.0, 90.0, -66.5, 78.2, 0.0].map(latitude => years_from_2027(3, latitude, tolerance))
  sky = Sky.over(Order { ..orders[0], first: date("2020-01-01"), last: date("2030-12-31") })
  expect plans(orders, sky, each(1, 2, 8)) == orders.map(order => plain_planner.plan(order))
}
