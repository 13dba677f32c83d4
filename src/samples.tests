// Orders for the tests of several modules.
import time
import ./order { Order, Tolerance }
import ./sun { Latitude }

pub fn date(text: Str) -> time.Date { time.Date.parse(text) else panic("not a date") }

pub fn years_from_2027(years: Int, latitude: Latitude, tolerance: Tolerance) -> Order {
  Order { latitude, tolerance, first: date("2027-01-01"), last: date("{2026 + years}-12-31") }
}
