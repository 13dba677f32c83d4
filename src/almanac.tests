import ./engine { Reading }
import ./samples {
  AnyClockOrder, AnyOrder, checked, date, in_minutes, planned, town_at, years_from_2027,
}
import ./summer { Summer }
import ./town { Town }
import ./wheels { Column }

fn one_step(order: Order, action: plan.Action) -> Plan {
  Plan { order, steps: [Step { days: order.day_count(), action }] }
}

// A plan for one day on the equator, whose sunrise is at 05:59:43.
fn one_minute(seconds: Int, dial: Dial, tolerance: Tolerance) -> Plan {
  day = date("2027-01-01")
  town = town_at(0.0, "+00:00")
  order = Order { latitude: 0.0, tolerance, first: day, last: day, town, precision: :minute }
  setting = engine.setting_of([seconds * engine.units_per_second, 0, 0, 0, 0, 0, 0, 0])
  Plan { ..one_step(order, :reset(setting)), changes: [DialChange { day: 0, dial }] }
}

// One entry and the model

test "an entry agrees up to the tolerance, and not past it" {
  expect agrees(:printed(100), :at(130.0), 0, 30) and agrees(:printed(100), :at(70.0), 0, 30)
  expect not agrees(:printed(100), :at(130.001), 0, 30)
    and not agrees(:printed(100), :at(69.999), 0, 30)
  expect not agrees(:printed(100), :at(F64.nan()), 0, 30)
  expect not agrees(:marked(:midnight_sun), :never_rises(:polar_night), 0, 30)
}

test "packed entries agree just as the plain ones do" (
  any: Reading,
  any_dial: Dial,
  tolerance: Tolerance,
) {
  set_time_limit(120s)
  dial = each(0, any_dial)
  entry = i32(each(any + dial, 100, 49_999 + dial, -50_000 + dial, midnight_sun, polar_night))
  model: Sunrise = each(
    :at(130.0),
    :at(F64(Int(entry) - dial) - F64(tolerance)),
    :at(F64(Int(entry) - dial) + F64(tolerance) + 0.001),
    :at(F64.nan()),
    :never_rises(:midnight_sun),
    :never_rises(:polar_night),
  )

  expect agrees_packed(entry, sky.packed(model), dial, tolerance)
    == agrees(entry_of(entry), model, dial, tolerance)
}

// Tables that pass

test "the planner's tables pass the check, anywhere and at any time" (any: AnyOrder) {
  order = any.order()
  expect checked(planned(order)).entries.size == time.days_between(order.first, order.last) + 1
}

test "the planner's tables pass the check at one second, on the edges of the polar regions" {
  latitude = each(65.72, 65.73, 65.74, 67.39, 67.4, 89.5, 89.8, 89.95, 90.0) * each(1.0, -1.0)
  expect checked(planned(years_from_2027(4, latitude, 1))).entries.size == 1461
}

test "a clock time is within the tolerance of mean time plus the unrounded correction" (
  any: AnyClockOrder,
) {
  order = Order { ..any.order(), tolerance: 1, town: Town { ..any.clock.town(), summer: none } }
  past_meridian = F64(any.clock.thousandths) / 1000.0
  east = F64(any.clock.zone.minutes) / 4.0 + past_meridian
  for at, entry in checked(planned(order)).entries {
    match sun.sunrise(order.latitude, east, order.first.day_number() + at) {
      :at(mean) => expect F64(entry).is_near(mean - 240.0 * past_meridian, 1.000_001)
      :never_rises(polar) => expect entry_of(entry) == :marked(polar)
    }
  }
}

test "summer time changes no wheel, and adds an hour on just its own days" (
  any: AnyClockOrder,
  rule: Summer,
) {
  town = any.clock.town()
  order = each(any.order(), in_minutes(Order { ..any.order(), tolerance: 30 }))
  standard = checked(planned(Order { ..order, town: Town { ..town, summer: none } }))
  ahead = checked(planned(Order { ..order, town: Town { ..town, summer: rule } }))
  expect ahead.plan.steps == standard.plan.steps
  for at, day in order.first.through(order.last) {
    is_moved = rule.includes(day) and entry_of(standard.entries[at]) is :printed(_)
    expect ahead.entries[at] - standard.entries[at] == if is_moved { 3600 } else { 0 }
  }
}

// The dial and the rounding

test "a dial is used as it's written, and refused once it puts an entry out of tolerance" {
  london = town_at(-0.13, "+00:00", "last-sun-mar,last-sun-oct")
  right = planned(Order { ..years_from_2027(1, 51.5, 1), town: london })
  var changes = copy right.changes
  changes[1].dial += 10
  expect checked(Plan { ..right, changes }) fails WrongEntry { date: wrong, .. }
    and wrong == date("2027-03-28")

  lenient = Plan { ..right, order: Order { ..right.order, tolerance: 11 }, changes }
  expect checked(lenient).entries[100] == checked(right).entries[100] + 10
}

test "no sum of the wheels and the dial passes for a mark" {
  (seconds, dial) = each((40_000, 10_000), (40_000, 10_001), (49_999, 25_200), (-50_000, -21_600))
  day = date("2027-01-01")
  order = Order {
    latitude: 0.0,
    tolerance: 100_000,
    first: day,
    last: day,
    town: town_at(0.0, "+00:00"),
  }

  setting = engine.setting_of([seconds * engine.units_per_second, 0, 0, 0, 0, 0, 0, 0])
  whole = Plan { ..one_step(order, :reset(setting)), changes: [DialChange { day: 0, dial }] }
  expect entry_of(checked(whole).entries[0]) == :printed(i32(seconds + dial))
}

test "to the minute, it's the sum of the wheels and the dial that's rounded" {
  (seconds, dial, entry) = each(
    (20, 9, 0),
    (20, 10, 60),
    (40, -70, 0),
    (40, -71, -60),
    (49_999, 25_200, 75_180),
    (-50_000, -21_600, -71_580),
  )

  expect checked(one_minute(seconds, dial, 100_000)).entries == [i32(entry)]
}

test "the tolerance is for the rounded time, whether that's nearer or further" {
  expect checked(one_minute(21_629, 0, 30)).entries == [21_600]
  expect checked(one_minute(21_569, 0, 30)) fails WrongEntry { .. }
}

test "rounding leaves the marks alone" {
  whole = planned(years_from_2027(1, 90.0, 1))
  expect checked(Plan { ..whole, order: Order { ..whole.order, precision: :minute } }).entries
    == checked(whole).entries
}

// Tables that are refused

test "a setting that's kept too long is refused, from the day that it goes wrong" {
  order = years_from_2027(1, 51.5, 30)
  step = planned(order).steps[0]
  expect checked(one_step(order, step.action)) fails WrongEntry { date: wrong, .. }
    and time.days_between(order.first, wrong) == step.days
}

test "a mark on a day with a sunrise is refused, and so is a time in the polar night" {
  expect checked(one_step(years_from_2027(1, 51.5, 30), :mark(:polar_night))) fails WrongEntry {
    ..,
  }

  expect checked(
    one_step(years_from_2027(1, 90.0, 100_000), :reset([Column.zero(); 8]))
  ) fails WrongEntry { .. }
}

test "of several wrong days in a long table, the first is the one that's named" {
  var steps = planned(years_from_2027(50, 0.0, 600)).steps
  for at in [10, steps.size - 1] { steps[at].action = :mark(:polar_night) }
  whole = Plan { order: years_from_2027(50, 0.0, 600), steps }
  expect checked(whole) fails WrongEntry { date: wrong, .. }
    and time.days_between(whole.order.first, wrong) == steps[..10].sum(step => step.days)
}

test "a table is refused from the first day that column 0 overflows on paper, in any step" (
  seconds: [Reading; 8],
  in_use: u8,
) {
  var units = [0; 8]
  for at in 0..1 + in_use % 8 { units[at] = seconds[at] * engine.units_per_second }
  order = Order { ..years_from_2027(1, 0.0, 100_000), last: date("2027-01-30") }
  still = Step { days: 10, action: :reset([Column.zero(); 8]) }
  moving = Step { days: 10, action: :reset(engine.setting_of(units)) }
  whole = Plan { order, steps: [still, moving, moving] }

  var on_paper = units.map(number => i128(number / engine.units_per_second))
  for day in 10..20 {
    if not (-50_000 <= on_paper[0] < 50_000) {
      expect checked(whole) fails WrongEntry { date: wrong, reason: :overflow, .. }
        and time.days_between(order.first, wrong) == day
      return
    }

    for at in 0..7 { on_paper[at] += on_paper[at + 1] }
  }

  expect checked(whole).entries.size == 30
}
