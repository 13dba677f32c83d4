import ./order { Order }
import ./plain_sheet
import ./samples {
  AnyClockOrder, AnyOrder, checked, date, in_minutes, planned, printed, town_at, years_from_2027,
}

type Jammed {}

test "a sheet is the plain version's" (any: AnyOrder, contents: Contents) {
  book = checked(planned(any.order()))
  expect printed([book], contents) == plain_sheet.text(book, contents)
}

test "a clock sheet is the plain version's" (any: AnyClockOrder, contents: Contents) {
  book = checked(planned(any.order()))
  expect printed([book], contents) == plain_sheet.text(book, contents)
}

test "a sheet to the minute is the plain version's" (any: AnyClockOrder, contents: Contents) {
  town = each(none, some(any.clock.town()))
  book = checked(planned(in_minutes(Order { ..any.order(), town })))
  expect printed([book], contents) == plain_sheet.text(book, contents)
}

test "sheets that take several pages are the plain version's" {
  books = [90.0, 69.65].map(latitude => checked(planned(years_from_2027(30, latitude, 600))))
  expect printed(books, :instructions_and_table)
    == books.map(book => plain_sheet.text(book, :instructions_and_table)).join("\n")
}

test "a clock sheet of several pages is the plain version's, with dials on marked days too" {
  longyearbyen = town_at(15.63, "+01:00", "last-sun-mar,last-sun-oct")
  book = checked(planned(Order { ..years_from_2027(60, 78.22, 600), town: longyearbyen }))
  expect printed([book], :instructions_and_table) == plain_sheet.text(book, :instructions_and_table)
}

test "each sheet keeps its own precision, over several pages" {
  order = Order { ..years_from_2027(50, 70.37, 60), town: town_at(31.11, "+01:00") }
  books = [in_minutes(order), order, in_minutes(order)].map(wanted => checked(planned(wanted)))
  expect printed(books, :instructions_and_table)
    == books.map(book => plain_sheet.text(book, :instructions_and_table)).join("\n")
}

// The proofs stop at `hand_on`, so these tests are what tie them to the calls of `write`.
test "whole pages are handed on, each once, wherever a sheet's end falls among them" {
  first = date("2027-01-01")
  last = first.plus_days(each(12_456..12_466)) else panic("not a date")
  book = checked(planned(Order { latitude: 0.0, tolerance: 9000, first, last }))
  var printer = Printer(:instructions_and_table), pages = List<List<u8>>()
  for _ in 0..2 { printer.print(book, page => pages.push(page)) }
  expect pages.all(page => page.size == page_size)

  printer.finish(page => pages.push(page))
  text = plain_sheet.text(book, :instructions_and_table)
  expect pages.join([]) == "{text}\n{text}".bytes
}

test "a page that can't be written stops the sheet, so that none follows a gap" {
  book = checked(planned(years_from_2027(80, 0.0, 9000)))
  var printer = Printer(:instructions_and_table), tries = 0
  expect printer.print(book, _ => {
    tries += 1
    if tries == 1 { fail Jammed {} }
  }) fails Jammed {}

  expect tries == 1
}
