import ./plain_sheet

test "a column shows all sixteen wheels" {
  expect column_line(7, Column.of(42)).utf8() == "  column 7  00000.00000000042"
  expect column_line(1, Column.of(-250_000_000_000)).utf8() == "  column 1  99997.50000000000"
}

test "any column's line is the plain version's" (number: wheels.Value, at: u8) {
  column = Column.of(number)
  expect column_line(at % 8, column).utf8_lossy() == plain_sheet.column_line(at % 8, column)
}
