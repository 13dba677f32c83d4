// The model's answers for many days at once. Most of its work is finding the sun's place, which is
// the same at every latitude, so that's done once for each day and kept.
import parallel
import time
import cpu/simd512
import ./sun { Angle, Latitude, Place, Sunrise }

// A Sunrise as one number, so that vectors can hold it: its seconds, or else an infinity.
pub type Packed = F64

// A core takes this many days at a time.
const part_days = 8192

// The parts of each day's Place have a list each, which suits vectors.
pub type Sky { first: time.DayNumber, sines: List<F64>, cosines: List<F64>, noons: List<F64> }
  claim are_places(@first, @sines, @cosines, @noons)

spec fn are_places(from: Int, sines: [F64], cosines: [F64], noons: [F64]) -> Bool {
  cosines.size == sines.size
    and noons.size == sines.size
    and every at in 0..sines.size { is_place(from + at, sines[at], cosines[at], noons[at]) }
}

spec fn is_place(day: Int, sine: F64, cosine: F64, noon_degrees: F64) -> Bool {
  time.DayNumber.of(day) is some(number) and identical(sun.place_of_sun(number), Place {
    declination: Angle { sine, cosine },
    noon_degrees,
  })
}

// Both of the dates are included.
pub fn Sky.over(first: time.Date, last: time.Date) -> Sky {
  require first.day_number() <= last.day_number()
  claim result.covers(first, last)

  start = first.day_number()
  count = last.day_number() - start + 1
  var sines = List.filled(count, 0.0), cosines = List.filled(count, 0.0)
  var noons = List.filled(count, 0.0)
  parallel.each_index(count.ceil_div(part_days), part => {
    find_places(
      start + part * part_days,
      edit sines.chunk_up_to(part, part_days),
      edit cosines.chunk_up_to(part, part_days),
      edit noons.chunk_up_to(part, part_days),
    )
  })

  Sky { first: start, sines, cosines, noons }
}

pub fn Sky.covers(self, first: time.Date, last: time.Date) -> Bool {
  @first <= first.day_number() and last.day_number() < @first + @sines.size
}

simd fn find_places(
  from: time.DayNumber,
  edit sines: [F64],
  edit cosines: [F64],
  edit noons: [F64],
) {
  require cosines.size == sines.size, noons.size == sines.size
  require time.DayNumber.of(from + sines.size - 1) is not none
  claim are_places(from, sines, cosines, noons)

  simd512.enable()
  for at in 0..sines.size {
    place = sun.place_of_sun(from + at)
    sines[at] = place.declination.sine
    cosines[at] = place.declination.cosine
    noons[at] = place.noon_degrees
  }
}

// Fills the slice with the sunrises from this day on. The sky has to cover them.
pub simd fn Sky.find_sunrises(
  self,
  latitude: Latitude,
  from: time.DayNumber,
  edit found: [Packed],
) {
  claim every at in 0..found.size {
    identical(found[at], packed(sun.sunrise(latitude, from + at)))
  }

  simd512.enable()
  north = Angle.of(latitude.to_radians())
  start = from - @first
  end = start + found.size
  (sines, cosines, noons) = (@sines[start..end], @cosines[start..end], @noons[start..end])
  for at in 0..found.size {
    declination = Angle { sine: sines[at], cosine: cosines[at] }
    found[at] = packed(sun.sunrise_from(north, Place { declination, noon_degrees: noons[at] }))
  }
}

// No time is infinite, but one that was mustn't pass for a day without a sunrise.
pub inline fn packed(sunrise: Sunrise) -> Packed {
  match sunrise {
    :at(seconds) => if seconds.is_finite() { seconds } else { F64.nan() }
    :never_rises(:polar_night) => F64.infinity()
    :never_rises(:midnight_sun) => -F64.infinity()
  }
}

pub inline fn unpacked(sunrise: Packed) -> Sunrise {
  if sunrise == F64.infinity() { return :never_rises(:polar_night) }
  if sunrise == -F64.infinity() { :never_rises(:midnight_sun) } else { :at(sunrise) }
}
