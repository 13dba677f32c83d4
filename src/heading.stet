// Reads a sheet's heading, and says what's wrong with one that's miscopied.
import time
import ./order { Order, Tolerance }
import ./precision { Precision }
import ./sheet
import ./sheet_line { says }
import ./summer { Summer }
import ./sun { Latitude }
import ./town { Longitude, Town, Zone }

pub const a_heading = "a heading that begins \"Sunrise at latitude\""

pub table Part | keyword: Str | noun: Str     | form: Str {
  latitude     | "latitude"   | "latitude"    | "from -90 to 90"
  longitude    | "longitude"  | "longitude"   | `as "longitude N", with N from -180 to 180`
  zone         | "zone"       | "zone"        | `as "zone +HH:MM" or "zone -HH:MM", from -12:00 to +14:00`
  summer       | "summer"     | "summer time" | `as "summer START,END", with two days in different months`
  dates        | "from"       | "dates"       | `as "from YYYY-MM-DD to YYYY-MM-DD", both real and in order`
  tolerance    | "within"     | "tolerance"   | `as "within N", with N in whole seconds from 1 up`
}

// Why no order can be read from a line.
pub type Flaw = not_a_heading | wrong(Part) | unsuited_zone

pub fn Flaw.expected(self) -> Text {
  match self {
    :not_a_heading => a_heading
    :wrong(part) => "the {part.noun}, {part.form}"
    :unsuited_zone =>
      "a zone within six hours of mean time, but the zone doesn't suit the longitude"
  }
}

// Its words can't all be checked until the sheet's resets have been counted.
pub type Heading { text: Text, pub readonly order: Order, is_precision_clear: Bool }

pub fn Heading.of(text: Str) -> Heading {
  words = text.words().list()
  ["Sunrise", at, latitude, ..] = words else fail Flaw.not_a_heading
  var rest = Words { left: words[3..] }
  order = rest.read_order() catch flaw {
    fail if at == "at" and latitude.starts_with("latitude") { flaw } else { Flaw.not_a_heading }
  }

  precision = precision_in(rest.left)
  Heading {
    text,
    order: Order { ..order, precision: precision else :second },
    is_precision_clear: precision is not none,
  }
}

// What the heading should have been, or none if it's right.
pub fn Heading.correction(self, resets: Size) -> Text? {
  wording = sheet.heading_for(@order, resets)
  if says(@text, wording) { return none }

  var advice = "\"{wording}\""
  if not @is_precision_clear {
    advice.add(" or \"{sheet.heading_for(Order { ..@order, precision: :minute }, resets)}\"")
  }

  if miswritten_part(@text, wording) is some(part) {
    advice.add(", with the {part.noun} written just so")
  }

  advice
}

// The first part whose value could be read, but isn't written as it's printed, as with 51.50.
fn miswritten_part(text: Str, wording: Str) -> Part? {
  written = text.words().list()
  var part: Part? = none
  for at, word in wording.words().list() {
    if word is "s:" | "s," { break }
    part = part_for(word) else part
    if written[at] != word { return part }
  }

  none
}

fn part_for(keyword: Str) -> Part? { Part.all.first_where(part => part.keyword == keyword) }

// Takes the words after the tolerance's number. More of them than a count of resets needs could be
// a misplaced ", to the minute".
fn precision_in(words: [Str]) -> Precision? {
  match words {
    ["s,", "to", "the", "minute:", ..] => :minute
    ["s:", ..] if words.size <= 3 => :second
    else => none
  }
}

// The words that are still to be read, and the part that the last one belonged to.
type Words { left: [Str], part: Part = :latitude }

// What's left stuck to a value if the words after it are lost, or the space is.
const value_end = ascii_set("s,:")

fn Words.read_order(edit self) -> Order {
  latitude = @value(word => Latitude.of(try word.to_float()))
  has_town = @left.any(word => part_for(word) is some(:longitude | :zone | :summer))
  town = if has_town { some(@read_town()) } else { none }

  @keyword("from", :dates)
  first = @value(word => time.Date.parse(word))
  @keyword("to", :dates)
  last = @value(word => time.Date.parse(word.trim_chars(value_end)))
  if last.is_before(first) { fail Flaw.wrong(:dates) }

  @keyword("within", :tolerance)
  tolerance = @value(word => Tolerance.of(try word.trim_chars(value_end).to_int()))
  Order { latitude, tolerance, first, last, town }
}

fn Words.read_town(edit self) -> Town {
  @keyword("longitude", :longitude)
  longitude = @value(word => Longitude.of(try word.to_float()))
  @keyword("zone", :zone)
  zone = @value(word => Zone.parse(word))
  if not zone.suits(longitude) { fail Flaw.unsuited_zone }

  // Only summer time can stand between the zone and the dates.
  if not @left.has("summer") and (@left.find("from") else 0) == 0 {
    return Town { longitude, zone, summer: none }
  }

  @keyword("summer", :summer)
  Town { longitude, zone, summer: @value(word => Summer.parse(word)) }
}

// If the keyword only comes after some stray words, they belong to the part before.
fn Words.keyword(edit self, keyword: Str, part: Part) {
  if @left.first() != keyword {
    has_strays = @left.has(keyword) and part_for(@left[0]) is none
    fail Flaw.wrong(if has_strays { @part } else { part })
  }

  (@left, @part) = (@left[1..], part)
}

fn Words.value<T>(edit self, parse: fn(Str) -> T?) -> T {
  [word, ..] = @left else fail Flaw.wrong(@part)
  @left = @left[1..]
  parse(word) else fail Flaw.wrong(@part)
}
