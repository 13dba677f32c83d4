import ./samples { date }

fn row(entry: Entry) -> Text {
  var out = ""
  add_row(edit out, date("2027-05-17"), entry)
  out
}

test "rows" {
  expect row(:printed(0)) == "2027-05-17  00:00:00\n"
  expect row(:printed(29_172)) == "2027-05-17  08:06:12\n"
  expect row(:printed(-1)) == "2027-05-17  23:59:59 the day before\n"
  expect row(:marked(:midnight_sun)) == "2027-05-17  no sunrise (midnight sun)\n"
  expect row(:marked(:polar_night)) == "2027-05-17  no sunrise (polar night)\n"
}

test "a column shows all sixteen wheels" {
  expect column_line(7, Column.of(42)) == "  column 7  00000.00000000042"
  expect column_line(1, Column.of(-250_000_000_000)) == "  column 1  99997.50000000000"
}
