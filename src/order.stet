// What the almanac maker asks for.
import time
import ./precision { Precision }
import ./sun { Latitude, Sunrise }
import ./town { Dial, Town }

// In seconds. No table is printed more finely than that, so none can promise less than one.
pub type Tolerance = Int where it >= 1, "has to be at least 1 second"

// Both of the dates are included. With no town, the table is in mean time.
pub data Order {
  latitude: Latitude,
  tolerance: Tolerance,
  first: time.Date,
  last: time.Date,
  town: Town? = none,
  precision: Precision = :second,
} where first.day_number() <= last.day_number()

pub fn Order.day_count(self) -> Size { @last.day_number() - @first.day_number() + 1 }

// The longitude for which the sun's place is taken.
pub fn Order.east(self) -> F64 {
  if @town is some(town) { town.east() } else { 0.0 }
}

pub fn Order.leftover(self) -> F64 {
  if @town is some(town) { town.leftover() } else { 0.0 }
}

// The part of the model's sunrise that the wheels carry. The rest is the dial's whole seconds.
pub fn Order.wheel_time(self, day: time.DayNumber) -> Sunrise {
  sun.sunrise(@latitude, @east(), day).later_by(@leftover())
}

// The dial outside summer time.
pub fn Order.standard_dial(self) -> Dial {
  if @town is some(town) { town.standard_dial() } else { 0 }
}

// Where the dial should stand on this day. For mean time, it stays at zero.
pub inline fn Order.dial_on(self, day: time.DayNumber) -> Dial {
  if @town is some(town) { town.dial_on(day) } else { 0 }
}
