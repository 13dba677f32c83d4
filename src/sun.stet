// The sunrise model, computed directly. It uses the Astronomical Almanac's low-precision formulas
// for the sun, with the orbit of the year 2000 for all years. Times are local mean time.
import time

// Degrees north of the equator.
pub type Latitude = F64 where -90.0 <= it <= 90.0, "has to be from -90 to 90"

// Why a day has no sunrise.
pub type Polar = midnight_sun | polar_night

// A time is in seconds after midnight. Close to the midnight sun it can be slightly negative.
pub type Sunrise = at(F64) | never_rises(Polar)

const obliquity_sine = sin_degrees(23.439)

// Refraction and the sun's own width bring its edge into view while its center is this low.
const horizon_sine = sin_degrees(-0.833)

const seconds_per_degree = 240.0
const day_of_epoch = 10_957  // 2000-01-01, at whose noon the formulas start.

// The model only needs the sine and cosine of a latitude or a declination.
pub data Angle { sine: F64, cosine: F64 }

// `noon_degrees` is how far the Earth turns from midnight until the sun is highest.
pub data Place { declination: Angle, noon_degrees: F64 }

// `east` is the longitude in degrees.
pub fn sunrise(latitude: Latitude, east: F64, day: time.DayNumber) -> Sunrise {
  sunrise_from(Angle.of(latitude.to_radians()), place_of_sun(east, day))
}

pub inline fn Sunrise.later_by(self, delay: F64) -> Sunrise {
  if self is :at(seconds) { :at(seconds + delay) } else { self }
}

pub inline fn Angle.of(radians: F64) -> Angle {
  Angle { sine: radians.sin(), cosine: radians.cos() }
}

pub inline fn sunrise_from(north: Angle, place: Place) -> Sunrise {
  // Through the day, the sine of the sun's altitude swings by `swing` on either side of `middle`.
  // They're compared before dividing, since the swing vanishes at the poles.
  middle = north.sine * place.declination.sine
  swing = north.cosine * place.declination.cosine
  climb = horizon_sine - middle
  if climb >= swing { return :never_rises(:polar_night) }
  if climb <= -swing { return :never_rises(:midnight_sun) }

  hour_angle = (climb / swing).acos().to_degrees()
  :at((place.noon_degrees - hour_angle) * seconds_per_degree)
}

// The sun's place is taken once for each day, east/360 of a day before 06:00 in Greenwich.
pub inline fn place_of_sun(east: F64, day: time.DayNumber) -> Place {
  days = F64(day - day_of_epoch) - 0.25 - east / 360.0
  anomaly = 357.528 + 0.985_600_3 * days
  lead = 1.915 * sin_degrees(anomaly) + 0.020 * sin_degrees(2.0 * anomaly)
  longitude = 280.460 + 0.985_647_4 * days + lead

  declination = (obliquity_sine * sin_degrees(longitude)).asin()
  equation_of_time =
    2.466 * sin_degrees(2.0 * longitude) - 0.053 * sin_degrees(4.0 * longitude) - lead
  Place { declination: Angle.of(declination), noon_degrees: 180.0 - equation_of_time }
}

inline fn sin_degrees(angle: F64) -> F64 { angle.to_radians().sin() }
