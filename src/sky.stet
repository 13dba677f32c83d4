// The model's answers for many days at once. Most of its work is finding the sun's place, which is
// the same at every latitude of one longitude, so that's done once for each day and kept.
import parallel
import time
import cpu/simd512
import ./order { Order }
import ./sun { Angle, Place, Sunrise }

// A Sunrise as one number, so that vectors can hold it: its seconds, or else an infinity.
pub type Packed = F64

// A core takes this many days at a time.
const part_days = 8192

// The parts of each day's Place have a list each, which suits vectors.
pub type Sky {
  east: F64,
  first: time.DayNumber,
  sines: List<F64>,
  cosines: List<F64>,
  noons: List<F64>,
}
  claim are_places(@east, @first, @sines, @cosines, @noons)

spec fn are_places(east: F64, from: Int, sines: [F64], cosines: [F64], noons: [F64]) -> Bool {
  cosines.size == sines.size
    and noons.size == sines.size
    and every at in 0..sines.size { is_place(east, from + at, sines[at], cosines[at], noons[at]) }
}

spec fn is_place(east: F64, day: Int, sine: F64, cosine: F64, noon_degrees: F64) -> Bool {
  time.DayNumber.of(day) is some(number) and identical(sun.place_of_sun(east, number), Place {
    declination: Angle { sine, cosine },
    noon_degrees,
  })
}

// It also covers the same order at any other latitude.
pub fn Sky.over(order: Order) -> Sky {
  claim result.covers(order)

  (east, start, count) = (order.east(), order.first.day_number(), order.day_count())
  var sines = List.filled(count, 0.0), cosines = List.filled(count, 0.0)
  var noons = List.filled(count, 0.0)
  parallel.each_index(count.ceil_div(part_days), part => {
    find_places(
      east,
      start + part * part_days,
      edit sines.chunk_up_to(part, part_days),
      edit cosines.chunk_up_to(part, part_days),
      edit noons.chunk_up_to(part, part_days),
    )
  })

  Sky { east, first: start, sines, cosines, noons }
}

pub fn Sky.covers(self, order: Order) -> Bool {
  @east.bits() == order.east().bits()
    and @first <= order.first.day_number()
    and order.last.day_number() < @first + @sines.size
}

simd fn find_places(
  east: F64,
  from: time.DayNumber,
  edit sines: [F64],
  edit cosines: [F64],
  edit noons: [F64],
) {
  require cosines.size == sines.size, noons.size == sines.size
  require time.DayNumber.of(from + sines.size - 1) is not none
  claim are_places(east, from, sines, cosines, noons)

  simd512.enable()
  for at in 0..sines.size {
    place = sun.place_of_sun(east, from + at)
    sines[at] = place.declination.sine
    cosines[at] = place.declination.cosine
    noons[at] = place.noon_degrees
  }
}

// Fills the slice with the order's sunrises from this day on, as the wheels carry them.
pub simd fn Sky.find_sunrises(self, order: Order, from: time.DayNumber, edit found: [Packed]) {
  require @covers(order)
  claim every at in 0..found.size { identical(found[at], packed(order.wheel_time(from + at))) }

  simd512.enable()
  (north, leftover) = (Angle.of(order.latitude.to_radians()), order.leftover())
  start = from - @first
  end = start + found.size
  (sines, cosines, noons) = (@sines[start..end], @cosines[start..end], @noons[start..end])
  for at in 0..found.size {
    declination = Angle { sine: sines[at], cosine: cosines[at] }
    sunrise = sun.sunrise_from(north, Place { declination, noon_degrees: noons[at] })
    found[at] = packed(sunrise.later_by(leftover))
  }
}

// No time is infinite, but one that was mustn't pass for a day without a sunrise.
pub inline fn packed(sunrise: Sunrise) -> Packed {
  match sunrise {
    :at(seconds) => if seconds.is_finite() { seconds } else { F64.nan() }
    :never_rises(:polar_night) => F64.infinity()
    :never_rises(:midnight_sun) => -F64.infinity()
  }
}

pub inline fn unpacked(sunrise: Packed) -> Sunrise {
  if sunrise == F64.infinity() { return :never_rises(:polar_night) }
  if sunrise == -F64.infinity() { :never_rises(:midnight_sun) } else { :at(sunrise) }
}
