// What the almanac maker asks for.
import time
import ./sun { Latitude }

// In seconds. The table is printed to the second, so it can't promise less than one.
pub type Tolerance = Int where it >= 1, "has to be at least 1 second"

// Both of the dates are included.
pub data Order { latitude: Latitude, tolerance: Tolerance, first: time.Date, last: time.Date }
  where first.day_number() <= last.day_number()

pub fn Order.day_count(self) -> Size { @last.day_number() - @first.day_number() + 1 }
