// How a town's clocks differ from its mean time.
import time
import ./summer { Summer }

// Degrees east of Greenwich.
pub type Longitude = F64 where -180.0 <= it <= 180.0, "has to be from -180 to 180"

// Standard time's lead on UTC.
pub data Zone { minutes: ZoneMinutes }
pub type ZoneMinutes = Int where -12 * 60 <= it <= 14 * 60

// The whole seconds that the engine's printer adds to column 0's.
pub type Dial = Int where -21_600 <= it <= 25_200

pub data Town { longitude: Longitude, zone: Zone, summer: Summer? } where zone.suits(longitude)

const hour = 3600
const seconds_per_degree = 240.0

pub Zone is Shown {
  fn text(self) -> Text {
    (sign, size) = (if @minutes < 0 { "-" } else { "+" }, @minutes.abs())
    "{sign}{(size / 60).zero_pad(2)}:{(size % 60).zero_pad(2)}"
  }
}

pub Zone is FromText {
  misfit = "must be +HH:MM or -HH:MM, from -12:00 to +14:00"

  fn read(text: Str) -> Zone? { Zone.parse(text) }
}

pub fn Zone.parse(text: [u8]) -> Zone? {
  if text is not ['+' | '-', _, _, ':', _, _] { return none }
  (hours, minutes) = (try text[1..3].parse_digits(10), try text[4..].parse_digits(10))
  if minutes >= 60 { return none }
  size = hours * 60 + minutes
  Zone { minutes: try ZoneMinutes.of(if text[0] == '-' { -size } else { size }) }
}

pub fn Zone.suits(self, longitude: Longitude) -> Bool {
  @correction(@counted(longitude)).abs() <= F64(6 * hour)
}

// The seconds by which standard time is ahead of mean time, this many degrees east.
fn Zone.correction(self, east: F64) -> F64 { F64(@minutes * 60) - seconds_per_degree * east }

// Near the date line, a town can keep the date of the other side.
fn Zone.counted(self, longitude: Longitude) -> F64 {
  correction = @correction(longitude)
  if correction > F64(12 * hour) { return longitude + 360.0 }
  if correction < F64(-12 * hour) { longitude - 360.0 } else { longitude }
}

// Returns none if the zone doesn't suit the longitude.
pub fn Town.of(longitude: Longitude, zone: Zone, summer: Summer?) -> Town? {
  if zone.suits(longitude) { Town { longitude, zone, summer } } else { none }
}

// The longitude as the model counts it, which can be past 180 either way.
pub fn Town.east(self) -> F64 { @zone.counted(@longitude) }

fn Town.correction(self) -> F64 { @zone.correction(@east()) }

// The part of a second that the dial's rounding leaves for the wheels to carry.
pub fn Town.leftover(self) -> F64 { @correction() - F64(@standard_dial()) }

pub fn Town.standard_dial(self) -> Dial {
  @correction().round().to_int(-6 * hour, 6 * hour) else panic("a town's zone suits it")
}

// Where the dial should stand on this day.
pub inline fn Town.dial_on(self, day: time.DayNumber) -> Dial {
  is_summer = @summer is some(rule) and rule.includes(time.Date.from_day_number(day))
  @standard_dial() + if is_summer { hour } else { 0 }
}

// Summer time moves the dial by an hour on just its own days, and leaves the wheels' work alone.
pub proof fn summer_only_moves_dial(plain: Town, rule: Summer, day: time.DayNumber) {
  require plain.summer is none

  spec ahead = Town { ..plain, summer: rule }
  claim ahead.dial_on(day) - plain.dial_on(day)
    == if rule.includes(time.Date.from_day_number(day)) { 3600 } else { 0 }
  claim identical(ahead.east(), plain.east()) and identical(ahead.leftover(), plain.leftover())
}
