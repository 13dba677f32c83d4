// The command line. This is the only module that reaches the outside world.
import cli
import cores
import io
import parallel
import system
import time
import ./almanac { Almanac, WrongEntry }
import ./excerpt { Excerpt }
import ./fair_copy { FairCopy, Miscopy }
import ./order { Order, Tolerance }
import ./plan { Plan, are_for }
import ./planner
import ./printer { Printer }
import ./reference
import ./sheet { Contents }
import ./sheet_reader { Sheet, SheetReader, Unreadable }
import ./sky { Sky }
import ./summer { Summer }
import ./sun { Latitude }
import ./town { Longitude, Town, Zone }

// Apart from the help, only a Printer's pages reach standard output, and none is written twice.
claim never uses Stdout except [write, cli.read, cli.report]
claim before write(_) inside printer.hand_on { not write called }

// A core reads this many bytes of a large file at a time.
const part_size = 128 * 1024

// Prints sunrise tables with a simulated difference engine.
type Command =
  | table(latitudes: Latitudes, Options)  // print the reset instructions and the table
  | plan(latitudes: Latitudes, Options)   // print only the reset instructions
  | follow(file: cli.FileOrDash?)         // follow printed instructions on a fresh engine

type Latitudes = List<Latitude> where it.size > 0

data Options {
  tolerance: Tolerance = 30,  // how far a printed time may be from the model
  first: time.Date?,          // the first day, as in 2027-01-01 (default: the start of the year)
  last: time.Date?,           // the last day (default: the end of the first day's year)
  longitude: Longitude?,      // degrees east, to print clock time (needs --zone)
  zone: Zone?,                // standard time's lead on UTC, as in +01:00 or -05:00
  summer: Summer?,            // when clocks are an hour ahead, as in last-sun-mar,last-sun-oct
  minutes: Bool,              // round the times to the nearest minute
}

Command is cli.Cli

Options is cli.Cli {
  tolerance as "-t --tolerance SECONDS",
  first as "--from DATE",
  last as "--to DATE",
  longitude as "--longitude DEGREES",
  zone as "--zone OFFSET",
  summer as "--summer START,END"
}

// The ways that a request can be refused. Each holds the message for the user.
type Refusal = bad_input(Text) | wrong_table(Text)

// How a sheet's check came out.
type Checked = passed(Almanac) | refused(Fault)
type Fault = wrong_entry(WrongEntry) | miscopied(Miscopy)

spec fn plans_of(sheets: [Sheet]) -> [Plan] { sheets.map(each_sheet => each_sheet.plan) }

// Returns none for mean time.
fn Options.town(self) -> Town? {
  match (@longitude, @zone, @summer) {
    (none, none, none) => none
    (some(longitude), some(zone), _) => some(
      Town.of(longitude, zone, @summer) else fail cli.invalid(
        "brass",
        "the zone doesn't suit the longitude: --zone and --longitude are over six hours apart",
      )
    )
    (_, _, some(_)) => fail cli.invalid("brass", "--summer needs --longitude and --zone")
    (some(_), none, none) => fail cli.invalid("brass", "--longitude needs --zone")
    (none, some(_), none) => fail cli.invalid("brass", "--zone needs --longitude")
  }
}

fn print_planned(latitudes: [Latitude], options: Options, contents: Contents) {
  first = options.first
    else time.Date { year: (options.last else time.date(Clock.now())).year, month: 1, day: 1 }
  last = options.last else time.Date { year: first.year, month: 12, day: 31 }
  if last.is_before(first) { fail cli.invalid("brass", "--to is before --from") }

  place = options.town()
  orders = latitudes.map(latitude => Order {
    latitude,
    tolerance: options.tolerance,
    first,
    last,
    town: place,
    precision: if options.minutes { :minute } else { :second },
  })

  for order in orders { refuse_if_impossible(order) }

  var printer = Printer(contents)
  print_orders(orders, Sky.over(orders[0]), edit printer)
  printer.finish(write)
}

fn refuse_if_impossible(order: Order) {
  date = planner.first_impossible_day(order) else return
  fail Refusal.bad_input(
    "at latitude {order.latitude}, no whole minute is within {order.tolerance} s of the sunrise"
      + " on {date}: use a --tolerance of 30 or more, or leave out --minutes"
  )
}

fn print_orders(orders: [Order], sky: Sky, edit printer: Printer) {
  proved require printer.plans.is_empty()
  proved require every order in orders { sky.covers(order) }
  claim if succeeds { are_for(printer.plans, orders) }

  spec var done = 0
  for batch in orders.chunks(cores.count() * reference.lanes) {
    invariant 0 <= done <= orders.size and are_for(printer.plans, orders[..done])
    invariant identical(_rest.remaining().flat_map(part => part), orders[done..])

    var waiting = as_sheets(planner.plans(batch, sky, cores.count()))
    waiting.reverse()
    prove are_for(plans_of(waiting).reversed(), batch)
    if print_checked(edit waiting, sky, edit printer) is some(fault) {
      panic("the planner trusted a wrong setting: {describe_fault(fault)}")
    }

    prove if waiting.size > 0 { sky.covers(plans_of(waiting)[waiting.size - 1].order) }
    spec done += batch.size
  }
}

// The planner's sheets come with no rows to compare.
fn as_sheets(take plans: List<Plan>) -> List<Sheet> {
  claim identical(plans_of(result), old plans)

  var sheets = List<Sheet>()
  for at, made in take plans {
    invariant identical(plans_of(sheets), (old plans)[..at])

    sheets.push(Sheet { rows: FairCopy(made.order), plan: made })
  }

  sheets
}

fn print_followed(path: Path?) {
  // The table comes from the instructions that were read, and isn't planned again.
  claim never uses planner.plans

  sheets = read_sheets(path).sheets() catch failure {
    fail Refusal.bad_input(match failure {
      io.Error(e) => "{e}"
      Unreadable(problem) => describe(problem)
    })
  }

  var printer = Printer(:instructions_and_table)
  refused = print_sheets(sheets, edit printer)
  printer.finish(write)
  if refused is some(fault) { fail Refusal.wrong_table(describe_fault(fault)) }
}

// It stops before a sheet with a fault, and returns that.
fn print_sheets(take sheets: List<Sheet>, edit printer: Printer) -> Fault? {
  proved require printer.plans.is_empty()
  spec all = plans_of(old sheets)
  claim if succeeds {
    printer.plans.size <= all.size and identical(printer.plans, all[..printer.plans.size])
  }

  claim if succeeds { (result is none) == (printer.plans.size == all.size) }

  var waiting = take sheets
  waiting.reverse()
  while waiting.last() is some(next) {
    invariant identical(printer.plans + plans_of(waiting).reversed(), all)

    sky = Sky.over(next.plan.order)
    if print_checked(edit waiting, sky, edit printer) is some(fault) { return fault }
  }

  none
}

// Takes sheets from the end of the list while the sky covers them, and prints each one as other
// cores crank and check the next. It stops before a sheet with a fault, and returns that.
fn print_checked(edit waiting: List<Sheet>, sky: Sky, edit printer: Printer) -> Fault? {
  spec all = (old printer).plans + plans_of(old waiting).reversed()
  claim if succeeds and result is none {
    identical(printer.plans + plans_of(waiting).reversed(), all)
      and (waiting.last() is none
        or waiting.last() is some(next) and not sky.covers(next.plan.order))
  }

  claim if succeeds and result is not none {
    printer.plans.size < all.size and identical(printer.plans, all[..printer.plans.size])
  }

  var ready = check_last(edit waiting, sky)
  loop {
    invariant identical(
      printer.plans + [all[printer.plans.size]] + plans_of(waiting).reversed(),
      all,
    )
    invariant if ready is :passed(book) { identical(book.plan, all[printer.plans.size]) }

    book = match take ready {
      :passed(book) => book
      :refused(fault) => return fault
    }

    if not waiting.last_items(1).any(next => sky.covers(next.plan.order)) {
      printer.print(book, write)
      return none
    }

    (_, ready) =
      parallel.both_complete(() => printer.print(book, write), () => check_last(edit waiting, sky))
  }
}

// The entries are checked before the rows, so that no wrong time is given as the row that was due.
fn check_last(edit waiting: List<Sheet>, sky: Sky) -> Checked {
  claim identical(waiting, (old waiting)[..old waiting.size - 1])
  claim if result is :passed(book) { identical(book.plan, (old waiting)[waiting.size].plan) }
  claim if result is :passed(book) { (old waiting)[waiting.size].rows.agrees_with(book) }

  last = waiting.remove(waiting.size - 1)
  book = Almanac.of(take last.plan, sky) catch wrong { return :refused(:wrong_entry(wrong)) }
  last.rows.proofread(book) catch miscopy { return :refused(:miscopied(miscopy)) }
  :passed(book)
}

// Reads standard input if there's no path.
fn read_sheets(path: Path?) -> SheetReader {
  opened = if path is some(name) { io.open(name) } else { io.open_stdin() }
  file = take opened else return read_in_order(io.stdin())
  stat = file.stat()
  if stat.kind != :file or stat.size <= part_size { return read_in_order(file.into_reader()) }

  cores.fold(
    List.filled_by(stat.size.ceil_div(part_size), part => part * part_size),
    :in_order,
    SheetReader(),
    start => {
      // It can only end early if it's being changed.
      Excerpt.of(
        file.read_exact(start, min(part_size, stat.size - start)) else fail file.error(:busy)
      )
    },
    (edit reader, take part) => reader.add(part),
  )
}

fn read_in_order(take input: io.Reader) -> SheetReader {
  var reader = SheetReader()
  while input.next() is some(bytes) { reader.add(Excerpt.of(bytes)) }
  reader
}

fn describe(problem: Unreadable) -> Text {
  place = if problem.line_number is some(number) { "line {number}" } else { "at the end" }
  "{place}: expected {problem.expected}"
}

fn describe_fault(fault: Fault) -> Text {
  match fault {
    :wrong_entry(WrongEntry { order, date, reason: :far_from_model }) =>
      "at latitude {order.latitude}, the entry for {date}"
        + " would not be within {order.tolerance} s of the model"
    :wrong_entry(WrongEntry { order, date, reason: :overflow }) =>
      "at latitude {order.latitude}, column 0 overflows on {date}"
    :miscopied(:differs(number, due)) => "line {number}: expected the row \"{due}\""
    :miscopied(:extra(number)) => "line {number}: expected no more rows in this sheet"
    :miscopied(:ends_early(last, due)) =>
      "after line {last}: the rows ended early, and \"{due}\" was due"
  }
}

fn write(text: [u8]) {
  claim if succeeds { io.printed() == text }

  io.with_stdout(add => add(text))
}

fn run() {
  match cli.read<Command>("brass") {
    :table(latitudes, options) => print_planned(latitudes, options, :instructions_and_table)
    :plan(latitudes, options) => print_planned(latitudes, options, :instructions)
    :follow(file) => print_followed(file?.path())
  }
}

fn main() -> u8 {
  run() catch failure {
    return match failure {
      cli.Error(e) => cli.report(e)
      Refusal(:wrong_table(message)) => io.report(1, "brass: {system.unquoted_line(message)}")
      Refusal(:bad_input(message)) => io.report(2, "brass: {system.unquoted_line(message)}")
      io.Error(e) => io.report(3, "brass: the output is incomplete: {e}")
    }
  }

  0
}
