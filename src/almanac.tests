import ./engine { Reading }
import ./samples { checked, date, planned, years_from_2027 }
import ./wheels { Column }

test "an entry agrees up to the tolerance, and not past it" {
  expect agrees(:printed(100), :at(130.0), 30) and agrees(:printed(100), :at(70.0), 30)
  expect not agrees(:printed(100), :at(130.001), 30) and not agrees(:printed(100), :at(69.999), 30)
  expect not agrees(:printed(100), :at(F64.nan()), 30)
  expect not agrees(:marked(:midnight_sun), :never_rises(:polar_night), 30)
}

type Hundredths = Int where -9000 <= it <= 9000
type Span = Int where 0 <= it <= 800

test "the planner's tables pass the check, anywhere and at any time" (
  hundredths: Hundredths,
  tolerance: Tolerance,
  first: time.Date,
  span: Span,
) {
  last = first.plus_days(span) else date("9999-12-31")
  order = Order { latitude: F64(hundredths) / 100.0, tolerance, first, last }
  expect checked(planned(order)).entries.size == time.days_between(first, last) + 1
}

test "they pass at one second, on the edges of the polar regions" {
  latitude = each(65.72, 65.73, 65.74, 67.39, 67.4, 89.5, 89.8, 89.95, 90.0) * each(1.0, -1.0)
  expect checked(planned(years_from_2027(4, latitude, 1))).entries.size == 1461
}

fn one_step(order: Order, action: plan.Action) -> Plan {
  Plan { order, steps: [Step { days: order.day_count(), action }] }
}

test "a setting that's kept too long is refused, from the day that it goes wrong" {
  order = years_from_2027(1, 51.5, 30)
  step = planned(order).steps[0]
  expect checked(one_step(order, step.action)) fails WrongEntry { date: wrong, .. }
    and time.days_between(order.first, wrong) == step.days
}

test "a mark on a day with a sunrise is refused, and so is a time in the polar night" {
  expect checked(one_step(years_from_2027(1, 51.5, 30), :mark(:polar_night))) fails WrongEntry {
    ..,
  }

  expect checked(
    one_step(years_from_2027(1, 90.0, 100_000), :reset([Column.zero(); 8]))
  ) fails WrongEntry { .. }
}

test "packed entries agree just as the plain ones do" (any: Reading, tolerance: Tolerance) {
  entry = i32(each(any, 100, 49_999, -50_000, midnight_sun, polar_night))
  model: Sunrise = each(
    :at(130.0),
    :at(F64(entry) - F64(tolerance)),
    :at(F64(entry) + F64(tolerance) + 0.001),
    :at(F64.nan()),
    :never_rises(:midnight_sun),
    :never_rises(:polar_night),
  )

  expect agrees_packed(entry, sky.packed(model), tolerance)
    == agrees(entry_of(entry), model, tolerance)
}

test "of several wrong days in a long table, the first is the one that's named" {
  var steps = planned(years_from_2027(50, 0.0, 600)).steps
  for at in [10, steps.size - 1] { steps[at].action = :mark(:polar_night) }
  whole = Plan { order: years_from_2027(50, 0.0, 600), steps }
  expect checked(whole) fails WrongEntry { date: wrong, .. }
    and time.days_between(whole.order.first, wrong) == steps[..10].sum(step => step.days)
}
