import ./samples { date }

fn rows(entries: [PackedEntry], precision: Precision = :second, polar: Polar? = none) -> Text {
  var out = List<u8>()
  add_run(edit out, date("2027-05-17"), entries, polar, precision)
  out.utf8_lossy()
}

fn marked_row(polar: Polar) -> Text { rows([almanac.packed(:marked(polar))], :second, polar) }

test "a row is a date and then a time, which may be the day before, or a mark" {
  expect rows([0]) == "2027-05-17  00:00:00\n"
  expect rows([29_172]) == "2027-05-17  08:06:12\n"
  expect rows([-1]) == "2027-05-17  23:59:59 the day before\n"
  expect rows([49_999, -50_000, 61])
    == "2027-05-17  13:53:19\n2027-05-18  10:06:40 the day before\n2027-05-19  00:01:01\n"
  expect rows([75_199, -71_600]) == "2027-05-17  20:53:19\n2027-05-18  04:06:40 the day before\n"
  expect marked_row(:midnight_sun) == "2027-05-17  no sunrise (midnight sun)\n"
  expect marked_row(:polar_night) == "2027-05-17  no sunrise (polar night)\n"
}

test "a row to the minute has no seconds" {
  expect rows([28_740, 0, -60, 75_180], :minute).lines() == [
    "2027-05-17  07:59",
    "2027-05-18  00:00",
    "2027-05-19  23:59 the day before",
    "2027-05-20  20:53",
  ]
}
