fn engine_set_to(differences: [Int]) -> Engine {
  var setting = [Column.zero(); column_count], engine = Engine()
  for at, difference in differences { setting[at] = Column.of(difference) }
  engine.reset(setting)
  engine
}

fn readings(differences: [Int], count: Int) -> List<Int> {
  var engine = engine_set_to(differences), printed = List<Int>()
  for _ in 0..count {
    printed.push(engine.reading())
    engine.crank()
  }

  printed
}

fn in_units(seconds: [Int]) -> List<Int> { seconds.map(each_one => each_one * units_per_second) }

expect units_per_second == 10.pow(fraction_wheels)

test "the engine tabulates Babbage's x^2 + x + 41" {
  expect readings(in_units([41, 2, 2]), 6) == [41, 43, 47, 53, 61, 71]
}

test "a seventh power takes every column" {
  differences = in_units([0, 1, 126, 1806, 8400, 16_800, 15_120, 5040])
  expect readings(differences, 5) == [0, 1, 128, 2187, 16_384]
}

test "negative differences take the table down through zero" {
  expect readings(in_units([9, -1, -2]), 6) == [9, 8, 5, 0, -7, -16]
}

test "the printer rounds down, on both sides of zero" {
  expect readings([units_per_second, -units_per_second / 2], 5) == [1, 0, 0, -1, -1]
}

test "cranking agrees with a table of integers" (start: [wheels.Value; 8], turns: u8) {
  var engine = engine_set_to(start.map(value => Int(value)))
  var numbers = start.map(value => Int(value))
  for _ in 0..turns {
    engine.crank()
    numbers = List.filled_by(8, at => (numbers[at] + (numbers.get(at + 1) else 0)) % 10.pow(16))
    for at in 0..8 {
      expect engine.bank.column(at).digits() == numbers[at].floor_mod(10.pow(16))
    }
  }
}

test "a run of days prints what one day at a time does" (start: [wheels.Value; 8], days: u8) {
  differences = start.map(value => Int(value))
  var engine = engine_set_to(differences), printed = List.filled(days, i32(0))
  engine.print_and_crank(edit printed)
  expect printed.map(reading => Int(reading)) == readings(differences, days)
}
