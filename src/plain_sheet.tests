// The plain version of sheet.stet, which has to print exactly the same text.
import time
import ./almanac { Almanac, Entry }
import ./engine
import ./plan { Plan, Step }
import ./precision { Precision }
import ./sheet { Contents }
import ./sun { Polar }
import ./wheels { Column }

const seconds_per_day = 86_400

pub fn text(book: Almanac, contents: Contents) -> Text {
  first = book.plan.order.first.day_number()
  var out = "{heading(book.plan)}\n", done = 0
  for step in book.plan.steps {
    out.add("\n{instruction(time.Date.from_day_number(first + done), step)}\n")
    if step.action is :reset(setting) {
      for at, column in setting { out.add("{column_line(at, column)}\n") }
    }

    for at in done..done + step.days {
      date = time.Date.from_day_number(first + at)
      for change in book.plan.changes {
        if change.day == at { out.add("{dial_line(date, change.dial)}\n") }
      }

      if contents == :instructions_and_table {
        add_row(edit out, date, almanac.entry_of(book.entries[at]), book.plan.order.precision)
      }
    }

    done += step.days
  }

  out
}

pub fn heading(whole: Plan) -> Text {
  order = whole.order
  var site = "latitude {order.latitude}"
  if order.town is some(town) {
    site.add(" longitude {town.longitude} zone {town.zone}")
    if town.summer is some(rule) { site.add(" summer {rule}") }
  }

  var promise = "within {order.tolerance} s"
  if order.precision == :minute { promise.add(", to the minute") }

  "Sunrise at {site} from {order.first} to {order.last}"
    + " {promise}: {counted(whole.reset_count(), "reset")}"
}

pub fn instruction(date: time.Date, step: Step) -> Text {
  work = match step.action {
    :reset(_) => "set the wheels as below, then print and crank once a day"
    :mark(polar) => "leave the engine, and write \"{mark(polar)}\""
  }

  "For {counted(step.days, "day")} from {date}: {work}"
}

pub fn dial_line(date: time.Date, dial: Int) -> Text {
  "From {date}: set the dial to {if dial >= 0 { "+" } else { "" }}{dial} s"
}

// Shows each wheel as the operator has to set it, so a negative number begins with nines.
pub fn column_line(at: Int, column: Column) -> Text {
  whole = column.digits() / engine.units_per_second
  fraction = column.digits() % engine.units_per_second
  "  column {at}  {whole.zero_pad(wheels.wheel_count - engine.fraction_wheels)}"
    + ".{fraction.zero_pad(engine.fraction_wheels)}"
}

pub fn add_row(edit out: Text, date: time.Date, entry: Entry, precision: Precision) {
  match entry {
    :marked(polar) => out.add("{date}  {mark(polar)}\n")
    :printed(seconds) => {
      on_clock = seconds.floor_mod(seconds_per_day)
      out.add("{date}  {(on_clock / 3600).zero_pad(2)}:{(on_clock / 60 % 60).zero_pad(2)}")
      if precision == :second { out.add(":{(on_clock % 60).zero_pad(2)}") }
      out.add(if seconds < 0 { " the day before\n" } else { "\n" })
    }
  }
}

table mark(polar: Polar) -> Str {
  :midnight_sun => "no sunrise (midnight sun)"
  :polar_night  => "no sunrise (polar night)"
}

fn counted(count: Int, noun: Str) -> Text { "{count} {noun}{if count == 1 { "" } else { "s" }}" }
