import ./engine { units_per_second }
import ./plain_planner

fn expect_as_on_wheels(units: Units, times: [F64], goal: Goal) {
  expect trusted_days(units, times, goal)
    == plain_planner.trusted_days(engine.setting_of(units), times, goal)
}

test "a setting is trusted up to the first day that it would print wrongly" {
  still = [1005 * units_per_second / 10, 0, 0, 0, 0, 0, 0, 0]
  expect trusted_days(still, [100.0, 102.0, 98.0, 102.01, 100.0], Goal { tolerance: 2 }) == 3
  expect trusted_days(still, [97.99], Goal { tolerance: 2 }) == 0
  expect trusted_days(still, [100.0, 101.0], Goal { tolerance: 2 }) == 2
}

test "a setting isn't trusted once column 0 overflows, whatever it goes round to" {
  climbing = [49_998 * units_per_second, units_per_second, 0, 0, 0, 0, 0, 0]
  expect trusted_days(climbing, [49_998.0, 49_999.0, -50_000.0, -49_999.0, 0.0], Goal {
    tolerance: 1,
  }) == 2

  expect trusted_days(climbing, [49_998.0, 49_999.0, 50_000.0], Goal { tolerance: 1 }) == 2

  falling = [-49_999 * units_per_second, -units_per_second, 0, 0, 0, 0, 0, 0]
  expect trusted_days(falling, [0.0, 0.0, 0.0], Goal { tolerance: Int.max_value() }) == 2
}

test "a difference that's too large for the wheels counts as what they show" {
  units = [100 * units_per_second, 100_001 * units_per_second, 0, 0, 0, 0, 0, 0]
  expect trusted_days(units, [100.0, 101.0, 102.0, 105.0], Goal { tolerance: 1 }) == 3
}

test "any numbers last as long as they do on the wheels" (units: Units, tolerance: Tolerance) {
  expect_as_on_wheels(units, List.filled(40, 21_600.0), Goal { tolerance })
}

test "numbers that drift off slowly last as long as they do on the wheels" (
  numbers: [i32; 8],
  tolerance: u16,
) {
  var units = [0; 8]
  for at, number in numbers { units[at] = number }
  expect_as_on_wheels(units, List.filled(400, 0.5), Goal { tolerance: Int(tolerance) + 1 })
}

test "to the minute, a setting is trusted until it rounds to one that's too far off" {
  climbing = [27 * units_per_second, units_per_second, 0, 0, 0, 0, 0, 0]
  times = List.filled(9, 27.0)
  expect trusted_days(climbing, times, Goal { tolerance: 30, precision: :minute }) == 3
  expect trusted_days(climbing, times, Goal { tolerance: 30, precision: :minute, dial: -62 }) == 5
  expect trusted_days(climbing, times, Goal { tolerance: 33, precision: :minute }) == 9
}

test "to the minute, a setting lasts as long as it does on the wheels, with any dial" (
  numbers: [i32; 8],
  tolerance: u8,
  dial: Dial,
) {
  var units = [0; 8]
  for at, number in numbers { units[at] = number }
  goal = Goal { tolerance: Int(tolerance) + 1, precision: :minute, dial }
  expect_as_on_wheels(units, List.filled(400, 0.5), goal)
}
