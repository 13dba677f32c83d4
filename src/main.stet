// The command line: its options, its three commands and their exit codes.
import cli
import io
import system
import time
import ./input
import ./order { Order, Tolerance }
import ./output
import ./planner
import ./precision { Precision }
import ./press { Press }
import ./printer
import ./sheet { Contents }
import ./sheet_reader { Unreadable }
import ./sky { Sky }
import ./summer { Summer }
import ./sun { Latitude }
import ./town { Longitude, Town, Zone }

// Apart from the help, only a Printer's pages reach standard output, and none is written twice.
claim never uses Stdout except [output.write, cli.read, cli.report]
claim before output.write(_) inside printer.hand_on { not output.write called }

// Prints sunrise tables with a simulated difference engine.
type Command =
  | table(latitudes: Latitudes, Options)  // print the reset instructions and the table
  | plan(latitudes: Latitudes, Options)   // print only the reset instructions
  | follow(file: cli.FileOrDash?)         // follow printed instructions on a fresh engine

type Latitudes = List<Latitude> where it.size > 0

data Options {
  tolerance: Tolerance = 30,  // how far a printed time may be from the model
  first: time.Date?,          // the first day, as in 2027-01-01 (default: the start of the year)
  last: time.Date?,           // the last day (default: the end of the first day's year)
  longitude: Longitude?,      // degrees east, to print clock time (needs --zone)
  zone: Zone?,                // standard time's lead on UTC, as in +01:00 or -05:00
  summer: Summer?,            // when clocks are an hour ahead, as in last-sun-mar,last-sun-oct
  minutes: Bool,              // round the times to the nearest minute
}

Command is cli.Cli

Options is cli.Cli {
  tolerance as "-t --tolerance SECONDS",
  first as "--from DATE",
  last as "--to DATE",
  longitude as "--longitude DEGREES",
  zone as "--zone OFFSET",
  summer as "--summer START,END"
}

// The ways that a request can be refused. Each holds the message for the user.
type Refusal = bad_input(Text) | wrong_table(Text)

// Returns none for mean time.
fn Options.town(self) -> Town? {
  match (@longitude, @zone, @summer) {
    (none, none, none) => none
    (some(longitude), some(zone), _) => some(
      Town.of(longitude, zone, @summer) else fail cli.invalid(
        "brass",
        "the zone doesn't suit the longitude: --zone and --longitude are over six hours apart",
      )
    )
    (_, _, some(_)) => fail cli.invalid("brass", "--summer needs --longitude and --zone")
    (some(_), none, none) => fail cli.invalid("brass", "--longitude needs --zone")
    (none, some(_), none) => fail cli.invalid("brass", "--zone needs --longitude")
  }
}

fn Options.orders(self, latitudes: [Latitude]) -> List<Order> {
  first = @first else time.Date { year: (@last else time.date(Clock.now())).year, month: 1, day: 1 }
  last = @last else time.Date { year: first.year, month: 12, day: 31 }
  if last.is_before(first) { fail cli.invalid("brass", "--to is before --from") }

  town = @town()
  precision: Precision = if @minutes { :minute } else { :second }
  latitudes.map(latitude => Order { latitude, tolerance: @tolerance, first, last, town, precision })
}

// The commands `table` and `plan`.
fn make_sheets(latitudes: [Latitude], options: Options, contents: Contents) {
  orders = options.orders(latitudes)
  for order in orders { refuse_if_impossible(order) }

  var press = Press(contents)
  press.plan_and_print(orders, Sky.over(orders[0]))
  press.finish()
}

fn refuse_if_impossible(order: Order) {
  date = planner.first_impossible_day(order) else return
  fail Refusal.bad_input(
    "at latitude {order.latitude}, no whole minute is within {order.tolerance} s of the sunrise"
      + " on {date}: use a --tolerance of 30 or more, or leave out --minutes"
  )
}

// The command `follow`.
fn follow_sheets(path: Path?) {
  // The table comes from the instructions that were read, and isn't planned again.
  claim never uses planner.plans

  sheets = input.read_sheets(path).sheets() catch failure {
    fail Refusal.bad_input(match failure {
      io.Error(e) => "{e}"
      Unreadable(problem) => problem.message()
    })
  }

  var press = Press(:instructions_and_table)
  refused = press.proofread_and_print(sheets)
  press.finish()
  if refused is some(fault) { fail Refusal.wrong_table(fault.message()) }
}

fn run() {
  match cli.read<Command>("brass") {
    :table(latitudes, options) => make_sheets(latitudes, options, :instructions_and_table)
    :plan(latitudes, options) => make_sheets(latitudes, options, :instructions)
    :follow(file) => follow_sheets(file?.path())
  }
}

fn main() -> u8 {
  run() catch failure {
    return match failure {
      cli.Error(e) => cli.report(e)
      Refusal(:wrong_table(message)) => io.report(1, "brass: {system.unquoted_line(message)}")
      Refusal(:bad_input(message)) => io.report(2, "brass: {system.unquoted_line(message)}")
      io.Error(e) => io.report(3, "brass: the output is incomplete: {e}")
    }
  }

  0
}
