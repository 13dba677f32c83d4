import ./plain_sheet

type Seconds = Int where -86_400 <= it < 86_400

fn plain_text(row: Row) -> Text {
  var text = ""
  date = time.Date.from_day_number(row.day)
  plain_sheet.add_row(edit text, date, entry_of(row.entry), row.precision else :second)
  text.trim()
}

fn rows_like(date: time.Date, seconds: Seconds) -> List<Row> {
  day = date.day_number()
  [
    Row { day, entry: i32(seconds), precision: :second },
    Row { day, entry: i32(seconds.floor_div(60) * 60), precision: :minute },
    Row { day, entry: almanac.packed(:marked(:midnight_sun)), precision: none },
    Row { day, entry: almanac.packed(:marked(:polar_night)), precision: none },
  ]
}

test "any row reads back, with any spacing" (date: time.Date, seconds: Seconds) {
  for row in rows_like(date, seconds) {
    expect Row.of(plain_text(row)) == row and Row.of(plain_text(row).replace(" ", "\t ")) == row
  }
}

test "a row that's damaged or cut short is refused, or reads as just what it now says" {
  for row in rows_like(time.Date { year: 2027, month: 2, day: 28 }, each(-1, 0, 29_172)) {
    intact = plain_text(row).into_bytes()
    for at in 0..intact.size {
      for byte in 0..256 {
        var line = copy intact
        line[at] = u8(byte)
        for text in [line[..], line[..at + 1]] {
          found = Row.of(text) else continue
          expect plain_text(found).bytes.words().list() == text.words().list()
        }
      }
    }
  }
}

test "a time that no clock shows isn't taken for another" {
  said =
    each("24:00:00", "07:60:00", "07:59:60", "8:00", "08: 00", "08:00:", "24:00 the day before")
  expect Row.of("2027-01-14  {said}") is none
}
