import math { tau }
import ./samples { Hundredths }

fn sunrise_on(latitude: Latitude, date: Str) -> Sunrise {
  sunrise(latitude, 0.0, (time.Date.parse(date) else panic("not a date")).day_number())
}

fn is_about(found: Sunrise, hour: Int, minute: Int) -> Bool {
  found is :at(seconds) and seconds.is_near(F64(hour * 3600 + minute * 60), 90.0)
}

test "the model is close to the well-known times at Greenwich and the equator" {
  expect is_about(sunrise_on(51.48, "2027-01-01"), 8, 5)
  expect is_about(sunrise_on(51.48, "2027-03-20"), 6, 3)
  expect is_about(sunrise_on(51.48, "2027-06-21"), 3, 43)
  expect is_about(sunrise_on(0.0, "2027-02-11"), 6, 11)
  expect is_about(sunrise_on(0.0, "2027-11-03"), 5, 40)
}

test "Tromso has its polar night and its midnight sun, and the south has them reversed" {
  expect sunrise_on(69.65, "2027-11-25") is :at(_)
  expect sunrise_on(69.65, "2027-11-29") == :never_rises(:polar_night)
  expect sunrise_on(69.65, "2027-05-16") is :at(_)
  expect sunrise_on(69.65, "2027-05-20") == :never_rises(:midnight_sun)
  expect sunrise_on(-69.65, "2027-06-21") == :never_rises(:polar_night)
  expect sunrise_on(-90.0, "2027-12-21") == :never_rises(:midnight_sun)
}

// This works forward from the time to the sun's altitude, by vectors, with no equation of time.
fn altitude_degrees(latitude: F64, east: F64, day: Int, seconds: F64) -> F64 {
  days = F64(day) - 10_957.25 - east / 360.0
  mean = (280.460 + 0.985_647_4 * days).to_radians()
  anomaly = (357.528 + 0.985_600_3 * days).to_radians()
  longitude = mean + (1.915 * anomaly.sin() + 0.020 * (2.0 * anomaly).sin()).to_radians()
  (tilt, north) = (F64(23.439).to_radians(), latitude.to_radians())
  meridian = mean + tau * (seconds / 86_400.0 - 0.5)
  outward = longitude.cos() * meridian.cos() + longitude.sin() * tilt.cos() * meridian.sin()
  (outward * north.cos() + longitude.sin() * tilt.sin() * north.sin()).asin().to_degrees()
}

type DegreesEast = Int where -270 <= it <= 300

test "the sun is on the horizon at sunrise, and otherwise stays on one side of it" (
  hundredths: Hundredths,
  degrees_east: DegreesEast,
  day: time.DayNumber,
) {
  (latitude, east) = (F64(hundredths) / 100.0, F64(each(0, degrees_east)))
  match sunrise(latitude, east, day) {
    :at(seconds) => {
      expect altitude_degrees(latitude, east, day, seconds).is_near(-0.833, 0.005)
      expect -17.0 * 60.0 < seconds < 12.0 * 3600.0 + 17.0 * 60.0
    }
    :never_rises(polar) => for hour in 0..24 {
      is_up = altitude_degrees(latitude, east, day, F64(hour * 3600)) > -0.833
      expect is_up == (polar == :midnight_sun)
    }
  }
}
