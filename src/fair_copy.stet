// The rows that came with a sheet, and their comparison with the table that its instructions give.
import time
import ./almanac { Almanac, PackedEntry }
import ./order { Order }
import ./precision { Precision }
import ./row { Row }
import ./row_wording

// It keeps the rows until the first that has the wrong date or form, which is the stray. Those
// after it make no difference.
pub type FairCopy {
  first_day: time.DayNumber,
  last_day: time.DayNumber,
  precision: Precision,
  entries: List<PackedEntry> = [],  // For each day, from the first.
  runs: List<Run> = [],
  stray_line: Int? = none,
}

// From this day on, each row is on the line after the one before.
data Run { day: Size, line_number: Int }

// Where a copy first departs from its table.
pub type Miscopy =
  | differs(line_number: Int, due: Text)
  | extra(line_number: Int)
  | ends_early(last_line: Int, due: Text)

pub fn FairCopy.new(order: Order) -> FairCopy {
  FairCopy {
    first_day: order.first.day_number(),
    last_day: order.last.day_number(),
    precision: order.precision,
  }
}

// Takes the sheet's next row, which is none if it can't be read.
pub fn FairCopy.add(edit self, line_number: Int, row: Row?) {
  // No row is passed over, and a stray is never forgotten.
  claim if @stray_line is none {
    old @stray_line is none
      and row is some(found)
      and (old self).is_next(found)
      and @entries == old @entries + [found.entry]
  }

  if @stray_line is not none { return }

  if row is some(found) and @is_next(found) {
    day = @entries.size
    if day == 0 or @line_of(day) != line_number { @runs.push(Run { day, line_number }) }
    @entries.push(found.entry)
  } else {
    @stray_line = line_number
  }
}

// Whether it has the date and the form that the next row should.
fn FairCopy.is_next(self, row: Row) -> Bool {
  row.day == @first_day + @entries.size
    and row.day <= @last_day
    and (row.precision is none or row.precision == @precision)
}

fn FairCopy.line_of(self, day: Size) -> Int {
  run = @runs.last_where(run => run.day <= day) else panic("the first row begins a run")
  run.line_number + day - run.day
}

// Whether there were no rows, or just the table's.
pub spec fn FairCopy.agrees_with(self, book: Almanac) -> Bool {
  @stray_line is none and (@entries.is_empty() or @entries == book.entries)
}

// The table has to be for the copy's order.
pub fn FairCopy.proofread(self, book: Almanac) {
  require @entries.size <= book.entries.size
  claim succeeds == @agrees_with(book)

  for day, entry in @entries {
    if entry != book.entries[day] { fail Miscopy.differs(@line_of(day), due_row(book, day)) }
  }

  next = @entries.size
  if @stray_line is some(number) {
    if next == book.entries.size { fail Miscopy.extra(number) }
    fail Miscopy.differs(number, due_row(book, next))
  }

  if 0 < next < book.entries.size {
    fail Miscopy.ends_early(@line_of(next - 1), due_row(book, next))
  }
}

fn due_row(book: Almanac, day: Size) -> Text {
  order = book.plan.order
  date = time.Date.from_day_number(order.first.day_number() + day)
  var text = List<u8>()
  row_wording.add_one(edit text, date, book.entries[day], order.precision)
  text.trim_end().utf8_lossy()
}
