// The command line. This is the only module that reaches the outside world.
import cli
import cores
import io
import parallel
import system
import time
import ./almanac { Almanac, WrongEntry }
import ./excerpt { Excerpt }
import ./order { Order, Tolerance }
import ./plan { Plan, are_for }
import ./planner
import ./printer { Printer }
import ./reference
import ./sheet { Contents }
import ./sheet_reader { SheetReader, Unreadable }
import ./sky { Sky }
import ./summer { Summer }
import ./sun { Latitude }
import ./town { Longitude, Town, Zone }

// Apart from the help, only a Printer's pages reach standard output, and none is written twice.
claim never uses Stdout except [write, cli.read, cli.report]
claim before write(_) inside printer.hand_on { not write called }

// A core reads this many bytes of a large file at a time.
const part_size = 128 * 1024

// Prints sunrise tables with a simulated difference engine.
type Command =
  | table(latitudes: Latitudes, Options)  // print the reset instructions and the table
  | plan(latitudes: Latitudes, Options)   // print only the reset instructions
  | follow(file: cli.FileOrDash?)         // follow printed instructions on a fresh engine

type Latitudes = List<Latitude> where it.size > 0

data Options {
  tolerance: Tolerance = 30,  // how far a printed time may be from the model
  first: time.Date?,          // the first day, as in 2027-01-01 (default: the start of the year)
  last: time.Date?,           // the last day (default: the end of the first day's year)
  longitude: Longitude?,      // degrees east, to print clock time (needs --zone)
  zone: Zone?,                // standard time's lead on UTC, as in +01:00 or -05:00
  summer: Summer?,            // when clocks are an hour ahead, as in last-sun-mar,last-sun-oct
  minutes: Bool,              // round the times to the nearest minute
}

Command is cli.Cli

Options is cli.Cli {
  tolerance as "-t --tolerance SECONDS",
  first as "--from DATE",
  last as "--to DATE",
  longitude as "--longitude DEGREES",
  zone as "--zone OFFSET",
  summer as "--summer START,END"
}

// The ways that a request can be refused. Each holds the message for the user.
type Refusal = bad_input(Text) | wrong_table(Text)

// How a sheet's check came out.
type Checked = passed(Almanac) | refused(WrongEntry)

// Returns none for mean time.
fn Options.town(self) -> Town? {
  match (@longitude, @zone, @summer) {
    (none, none, none) => none
    (some(longitude), some(zone), _) => some(
      Town.of(longitude, zone, @summer) else fail cli.invalid(
        "brass",
        "the zone doesn't suit the longitude: --zone and --longitude are over six hours apart",
      )
    )
    (_, _, some(_)) => fail cli.invalid("brass", "--summer needs --longitude and --zone")
    (some(_), none, none) => fail cli.invalid("brass", "--longitude needs --zone")
    (none, some(_), none) => fail cli.invalid("brass", "--zone needs --longitude")
  }
}

fn print_planned(latitudes: [Latitude], options: Options, contents: Contents) {
  first = options.first
    else time.Date { year: (options.last else time.date(Clock.now())).year, month: 1, day: 1 }
  last = options.last else time.Date { year: first.year, month: 12, day: 31 }
  if last.is_before(first) { fail cli.invalid("brass", "--to is before --from") }

  place = options.town()
  orders = latitudes.map(latitude => Order {
    latitude,
    tolerance: options.tolerance,
    first,
    last,
    town: place,
    precision: if options.minutes { :minute } else { :second },
  })

  for order in orders { refuse_if_impossible(order) }

  var printer = Printer(contents)
  print_orders(orders, Sky.over(orders[0]), edit printer)
  printer.finish(write)
}

fn refuse_if_impossible(order: Order) {
  date = planner.first_impossible_day(order) else return
  fail Refusal.bad_input(
    "at latitude {order.latitude}, no whole minute is within {order.tolerance} s of the sunrise"
      + " on {date}: use a --tolerance of 30 or more, or leave out --minutes"
  )
}

fn print_orders(orders: [Order], sky: Sky, edit printer: Printer) {
  proved require printer.plans.is_empty()
  proved require every order in orders { sky.covers(order) }
  claim if succeeds { are_for(printer.plans, orders) }

  spec var done = 0
  for batch in orders.chunks(cores.count() * reference.lanes) {
    invariant 0 <= done <= orders.size and are_for(printer.plans, orders[..done])
    invariant identical(_rest.remaining().flat_map(part => part), orders[done..])

    var waiting = planner.plans(batch, sky, cores.count())
    waiting.reverse()
    if print_checked(edit waiting, sky, edit printer) is some(wrong) {
      panic("the planner trusted a setting that's wrong on {wrong.date}")
    }

    spec done += batch.size
  }
}

fn print_followed(path: Path?) {
  // The table comes from the instructions that were read, and isn't planned again.
  claim never uses planner.plans

  plans = read_sheets(path).plans() catch failure {
    fail Refusal.bad_input(match failure {
      io.Error(e) => "{e}"
      Unreadable(problem) => describe(problem)
    })
  }

  var printer = Printer(:instructions_and_table)
  refused = print_plans(plans, edit printer)
  printer.finish(write)
  if refused is some(wrong) {
    fail Refusal.wrong_table(
      "at latitude {wrong.order.latitude}, the entry for {wrong.date}"
        + " would not be within {wrong.order.tolerance} s of the model"
    )
  }
}

// It stops before a sheet with a wrong entry, and returns that.
fn print_plans(take plans: List<Plan>, edit printer: Printer) -> WrongEntry? {
  proved require printer.plans.is_empty()
  claim if succeeds {
    printer.plans.size <= (old plans).size
      and identical(printer.plans, (old plans)[..printer.plans.size])
  }

  claim if succeeds { (result is none) == (printer.plans.size == (old plans).size) }

  var waiting = take plans
  waiting.reverse()
  while waiting.last() is some(next) {
    invariant identical(printer.plans + waiting.reversed(), old plans)

    sky = Sky.over(next.order)
    if print_checked(edit waiting, sky, edit printer) is some(wrong) { return wrong }
  }

  none
}

// Takes plans from the end of the list while the sky covers them, and prints each one's sheet as
// other cores crank and check the next. It stops before a sheet with a wrong entry, and returns
// that.
fn print_checked(edit waiting: List<Plan>, sky: Sky, edit printer: Printer) -> WrongEntry? {
  spec all = (old printer).plans + (old waiting).reversed()
  claim if succeeds and result is none {
    identical(printer.plans + waiting.reversed(), all)
      and (waiting.last() is none or waiting.last() is some(next) and not sky.covers(next.order))
  }

  claim if succeeds and result is not none {
    printer.plans.size < all.size and identical(printer.plans, all[..printer.plans.size])
  }

  var ready = check_last(edit waiting, sky)
  loop {
    invariant identical(printer.plans + [all[printer.plans.size]] + waiting.reversed(), all)
    invariant if ready is :passed(book) { identical(book.plan, all[printer.plans.size]) }

    book = match take ready {
      :passed(book) => book
      :refused(wrong) => return wrong
    }

    if not waiting.last_items(1).any(next => sky.covers(next.order)) {
      printer.print(book, write)
      return none
    }

    (_, ready) =
      parallel.both_complete(() => printer.print(book, write), () => check_last(edit waiting, sky))
  }
}

fn check_last(edit waiting: List<Plan>, sky: Sky) -> Checked {
  claim identical(waiting, (old waiting)[..old waiting.size - 1])
  claim if result is :passed(book) { identical(book.plan, (old waiting)[waiting.size]) }

  :passed(Almanac.of(waiting.remove(waiting.size - 1), sky) catch wrong { return :refused(wrong) })
}

// Reads standard input if there's no path.
fn read_sheets(path: Path?) -> SheetReader {
  opened = if path is some(name) { io.open(name) } else { io.open_stdin() }
  file = take opened else return read_in_order(io.stdin())
  stat = file.stat()
  if stat.kind != :file or stat.size <= part_size { return read_in_order(file.into_reader()) }

  cores.fold(
    List.filled_by(stat.size.ceil_div(part_size), part => part * part_size),
    :in_order,
    SheetReader(),
    start => {
      // It can only end early if it's being changed.
      Excerpt.of(
        file.read_exact(start, min(part_size, stat.size - start)) else fail file.error(:busy)
      )
    },
    (edit reader, take part) => reader.add(part),
  )
}

fn read_in_order(take input: io.Reader) -> SheetReader {
  var reader = SheetReader()
  while input.next() is some(bytes) { reader.add(Excerpt.of(bytes)) }
  reader
}

fn describe(problem: Unreadable) -> Text {
  place = if problem.line_number is some(number) { "line {number}" } else { "at the end" }
  "{place}: expected {problem.expected}"
}

fn write(text: [u8]) {
  claim if succeeds { io.printed() == text }

  io.with_stdout(add => add(text))
}

fn run() {
  match cli.read<Command>("brass") {
    :table(latitudes, options) => print_planned(latitudes, options, :instructions_and_table)
    :plan(latitudes, options) => print_planned(latitudes, options, :instructions)
    :follow(file) => print_followed(file?.path())
  }
}

fn main() -> u8 {
  run() catch failure {
    return match failure {
      cli.Error(e) => cli.report(e)
      Refusal(:wrong_table(message)) => io.report(1, "brass: {system.unquoted_line(message)}")
      Refusal(:bad_input(message)) => io.report(2, "brass: {system.unquoted_line(message)}")
      io.Error(e) => io.report(3, "brass: the output is incomplete: {e}")
    }
  }

  0
}
