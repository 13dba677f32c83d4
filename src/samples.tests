// Orders for the tests of several modules.
import time
import ./almanac { Almanac }
import ./order { Order, Tolerance }
import ./plan { Plan }
import ./planner
import ./printer { Printer }
import ./sheet { Contents }
import ./sky { Sky }
import ./summer { Summer }
import ./sun { Latitude }
import ./town { Longitude, Town, Zone }

pub fn date(text: Str) -> time.Date { time.Date.parse(text) else panic("not a date") }

pub fn years_from_2027(years: Int, latitude: Latitude, tolerance: Tolerance) -> Order {
  Order { latitude, tolerance, first: date("2027-01-01"), last: date("{2026 + years}-12-31") }
}

// An empty `summer` means that it has none.
pub fn town_at(longitude: Longitude, zone: Str, summer: Str = "") -> Town {
  Town {
    longitude,
    zone: Zone.parse(zone) else panic("not a zone"),
    summer: if summer == "" { none } else { some(Summer.parse(summer) else panic("not a summer")) },
  }
}

// Any town, in a form that can be generated. It's up to 90 degrees east of its zone's meridian.
pub data AnyTown { zone: Zone, thousandths: Thousandths, summer: Summer? }
pub type Thousandths = Int where -90_000 <= it <= 90_000

pub fn AnyTown.town(self) -> Town {
  thousandths = (@zone.minutes * 250 + @thousandths + 180_000).floor_mod(360_000) - 180_000
  Town { longitude: F64(thousandths) / 1000.0, zone: @zone, summer: @summer }
}

// Any order in mean time, for up to two years or so.
pub data AnyOrder { hundredths: Hundredths, tolerance: Tolerance, first: time.Date, span: Span }

pub type Hundredths = Int where -9000 <= it <= 9000  // Of a degree of latitude.
pub type Span = Int where 0 <= it <= 800             // The days after the first.

pub fn AnyOrder.order(self) -> Order {
  last = @first.plus_days(@span) else date("9999-12-31")
  Order { latitude: F64(@hundredths) / 100.0, tolerance: @tolerance, first: @first, last }
}

// Any such order, for a clock sheet.
pub data AnyClockOrder { mean: AnyOrder, clock: AnyTown }

pub fn AnyClockOrder.order(self) -> Order { Order { ..@mean.order(), town: @clock.town() } }

pub fn planned(order: Order) -> Plan { planner.plans([order], Sky.over(order), 1)[0] }

pub fn checked(whole: Plan) -> Almanac { Almanac.of(whole, Sky.over(whole.order)) }

pub fn printed(books: [Almanac], contents: Contents) -> Text {
  var printer = Printer(contents), out = List<u8>()
  for book in books { printer.print(book, page => out.extend(page)) }
  printer.finish(page => out.extend(page))
  out.into_text() else panic("a sheet is text")
}

// The same order to the minute, with a tolerance of at least 30 s, which any day can meet.
pub fn in_minutes(order: Order) -> Order {
  Order { ..order, tolerance: max(order.tolerance, 30), precision: :minute }
}
