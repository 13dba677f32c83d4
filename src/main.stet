// The command line. This is the only module that reaches the outside world.
import cli
import cores
import io
import parallel
import system
import time
import ./almanac { Almanac, WrongEntry }
import ./excerpt { Excerpt }
import ./order { Order, Tolerance }
import ./plan { Plan }
import ./planner
import ./printer { Printer }
import ./reference
import ./sheet { Contents }
import ./sheet_reader { SheetReader, Unreadable }
import ./sky { Sky }
import ./sun { Latitude }

// A core reads this many bytes of a large file at a time.
const part_size = 128 * 1024

// Prints sunrise tables with a simulated difference engine.
type Command =
  | table(latitudes: Latitudes, Options)  // print the reset instructions and the table
  | plan(latitudes: Latitudes, Options)   // print only the reset instructions
  | follow(file: cli.FileOrDash?)         // follow printed instructions on a fresh engine

type Latitudes = List<Latitude> where it.size > 0

data Options {
  tolerance: Tolerance = 30,  // how far a printed time may be from the model
  first: time.Date?,          // the first day, as in 2027-01-01 (default: the start of the year)
  last: time.Date?,           // the last day (default: the end of the first day's year)
}

Command is cli.Cli

Options is cli.Cli {
  tolerance as "-t --tolerance SECONDS", first as "--from DATE", last as "--to DATE"
}

// The ways that `follow` can fail. Each holds the message for the user.
type Refusal = bad_input(Text) | wrong_table(Text)

// How a sheet's check came out.
type Checked = passed(Almanac) | refused(WrongEntry)

fn print_planned(latitudes: [Latitude], options: Options, contents: Contents) {
  first = options.first
    else time.Date { year: (options.last else time.date(Clock.now())).year, month: 1, day: 1 }
  last = options.last else time.Date { year: first.year, month: 12, day: 31 }
  if last.is_before(first) { fail cli.invalid("brass", "--to is before --from") }

  sky = Sky.over(first, last)
  orders = latitudes.map(latitude => Order { latitude, tolerance: options.tolerance, first, last })
  var printer = Printer(contents)
  for batch in orders.chunks(cores.count() * reference.lanes) {
    var waiting = planner.plans(batch, sky, cores.count())
    waiting.reverse()
    if print_checked(edit waiting, sky, edit printer) is some(wrong) {
      panic("the planner trusted a setting that's wrong on {wrong.date}")
    }
  }

  printer.finish(write)
}

fn print_followed(path: Path?) {
  reader = read_sheets(path) catch e { fail Refusal.bad_input("{e}") }
  var waiting = reader.plans() catch e { fail Refusal.bad_input(describe(e)) }
  waiting.reverse()

  var printer = Printer(:instructions_and_table)
  while waiting.last() is some(next) {
    sky = Sky.over(next.order.first, next.order.last)
    if print_checked(edit waiting, sky, edit printer) is some(wrong) {
      printer.finish(write)
      fail Refusal.wrong_table(
        "at latitude {wrong.order.latitude}, the entry for {wrong.date}"
          + " would not be within {wrong.order.tolerance} s of the model"
      )
    }
  }

  printer.finish(write)
}

// Takes plans from the end of the list while the sky covers them, and prints each one's sheet as
// other cores crank and check the next. It stops before a sheet with a wrong entry, and returns
// that.
fn print_checked(edit waiting: List<Plan>, sky: Sky, edit printer: Printer) -> WrongEntry? {
  var ready = check_last(edit waiting, sky)
  loop {
    book = match take ready {
      :passed(book) => book
      :refused(wrong) => return wrong
    }

    if not waiting.last_items(1).any(next => sky.covers(next.order.first, next.order.last)) {
      printer.print(book, write)
      return none
    }

    (_, ready) =
      parallel.both_complete(() => printer.print(book, write), () => check_last(edit waiting, sky))
  }
}

fn check_last(edit waiting: List<Plan>, sky: Sky) -> Checked {
  :passed(Almanac.of(waiting.remove(waiting.size - 1), sky) catch wrong { return :refused(wrong) })
}

// Reads standard input if there's no path.
fn read_sheets(path: Path?) -> SheetReader {
  opened = if path is some(name) { io.open(name) } else { io.open_stdin() }
  file = take opened else return read_in_order(io.stdin())
  stat = file.stat()
  if stat.kind != :file or stat.size <= part_size { return read_in_order(file.into_reader()) }

  cores.fold(
    List.filled_by(stat.size.ceil_div(part_size), part => part * part_size),
    :in_order,
    SheetReader(),
    start => {
      // It can only end early if it's being changed.
      Excerpt.of(
        file.read_exact(start, min(part_size, stat.size - start)) else fail file.error(:busy)
      )
    },
    (edit reader, take part) => reader.add(part),
  )
}

fn read_in_order(take input: io.Reader) -> SheetReader {
  var reader = SheetReader()
  while input.next() is some(bytes) { reader.add(Excerpt.of(bytes)) }
  reader
}

fn describe(problem: Unreadable) -> Text {
  place = if problem.line_number is some(number) { "line {number}" } else { "at the end" }
  "{place}: expected {problem.expected}"
}

fn write(text: [u8]) { io.with_stdout(add => add(text)) }

fn run() {
  match cli.read<Command>("brass") {
    :table(latitudes, options) => print_planned(latitudes, options, :instructions_and_table)
    :plan(latitudes, options) => print_planned(latitudes, options, :instructions)
    :follow(file) => print_followed(file?.path())
  }
}

fn main() -> u8 {
  run() catch failure {
    return match failure {
      cli.Error(e) => cli.report(e)
      Refusal(:wrong_table(message)) => io.report(1, "brass: {system.unquoted_line(message)}")
      Refusal(:bad_input(message)) => io.report(2, "brass: {system.unquoted_line(message)}")
      io.Error(e) => io.report(3, "brass: the output is incomplete: {e}")
    }
  }

  0
}
