// Orders for the tests of several modules.
import time
import ./almanac { Almanac }
import ./order { Order, Tolerance }
import ./plan { Plan }
import ./planner
import ./printer { Printer }
import ./sheet { Contents }
import ./sky { Sky }
import ./sun { Latitude }

pub fn date(text: Str) -> time.Date { time.Date.parse(text) else panic("not a date") }

pub fn years_from_2027(years: Int, latitude: Latitude, tolerance: Tolerance) -> Order {
  Order { latitude, tolerance, first: date("2027-01-01"), last: date("{2026 + years}-12-31") }
}

pub fn planned(order: Order) -> Plan {
  planner.plans([order], Sky.over(order.first, order.last), 1)[0]
}

pub fn checked(whole: Plan) -> Almanac {
  Almanac.of(whole, Sky.over(whole.order.first, whole.order.last))
}

pub fn printed(books: [Almanac], contents: Contents) -> Text {
  var printer = Printer(contents), out = List<u8>()
  for book in books { printer.print(book, page => out.extend(page)) }
  printer.finish(page => out.extend(page))
  out.into_text() else panic("a sheet is text")
}
