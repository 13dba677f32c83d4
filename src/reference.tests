// One round's findings for a lane. With so few days, the worst is often in the reference already.
data Finding { day: u8, is_above: Bool, is_level_above: Bool }

const day_count = 20

fn height_on(day: F64) -> F64 { 100.0 + day * day }

// `level` divides by the distance between each two days, which a Divisor needs to be 1 or more.
fn expect_days_in_order(references: References, lane: Lane, end: Int) {
  for at in 0..size {
    day = references.days[at][lane]
    expect day == day.floor() and 0.0 <= day < F64(end)
    if at > 0 { expect references.days[at - 1][lane] < day }
  }
}

test "a first guess has nine different days, from the stretch's first to its last" {
  for count in List.filled_by(1000, extra => size + extra) + [3_652_425] {
    var references = References()
    references.start(0, List.filled(count, 0.0), 0.0)
    expect_days_in_order(references, 0, count)
    expect references.days[0][0] == 0.0 and references.days[size - 1][0] == F64(count - 1)
  }
}

test "any exchange keeps the days in order, with their own heights" (rounds: [[Finding; 4]; 12]) {
  var references = References()
  values = List.filled_by(day_count, day => height_on(F64(day)))
  for lane in 0..lanes { references.start(lane, values, 0.0) }

  for findings in rounds {
    var worst = Worst { days: [0.0; lanes], heights: [0.0; lanes], misses: [0.0; lanes] }
    var levels = [0.0; lanes]
    for lane, finding in findings {
      worst.days[lane] = F64(finding.day % day_count)
      worst.heights[lane] = height_on(worst.days[lane])
      worst.misses[lane] = if finding.is_above { 2.0 } else { -2.0 }
      levels[lane] = if finding.is_level_above { 1.0 } else { -1.0 }
    }

    before = copy references.days
    repeated = references.exchange(levels, worst)
    for lane in 0..lanes {
      expect_days_in_order(references, lane, day_count)
      expect references.days.any(days => days[lane] == worst.days[lane])
      expect ((repeated >> lane) & 1 == 1) == before.any(days => days[lane] == worst.days[lane])
      for at in 0..size {
        expect references.heights[at][lane] == height_on(references.days[at][lane])
      }
    }
  }
}
