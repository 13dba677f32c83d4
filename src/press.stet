// Takes each sheet through the check and on to the printer, in order. While one sheet is printed,
// other cores crank and check the next.
import cores
import parallel
import ./almanac { Almanac, WrongEntry }
import ./fair_copy { FairCopy, Miscopy }
import ./order { Order }
import ./output
import ./plan { Plan, are_for }
import ./planner
import ./printer { Printer }
import ./reference
import ./sheet { Contents }
import ./sheet_reader { Sheet }
import ./sky { Sky }

// Why a sheet can't be printed.
pub type Fault = wrong_entry(WrongEntry) | miscopied(Miscopy)

pub fn Fault.message(self) -> Text {
  match self {
    :wrong_entry(WrongEntry { order, date, reason: :far_from_model }) =>
      "at latitude {order.latitude}, the entry for {date}"
        + " would not be within {order.tolerance} s of the model"
    :wrong_entry(WrongEntry { order, date, reason: :overflow }) =>
      "at latitude {order.latitude}, column 0 overflows on {date}"
    :miscopied(:differs(number, due)) => "line {number}: expected the row \"{due}\""
    :miscopied(:extra(number)) => "line {number}: expected no more rows in this sheet"
    :miscopied(:ends_early(last, due)) =>
      "after line {last}: the rows ended early, and \"{due}\" was due"
  }
}

type Checked = passed(Almanac) | refused(Fault)

// The last table that passed is held back, to be printed during the next check.
pub type Press { printer: Printer, held: Almanac? = none }

// The plans of the sheets that have passed so far, whether they've been printed or not.
spec fn Press.passed(self) -> [Plan] {
  if @held is some(book) { @printer.plans + [book.plan] } else { @printer.plans }
}

pub fn Press.new(contents: Contents) -> Press { Press { printer: Printer(contents) } }

// Plans a sheet for each order, as many at once as the cores have lanes, and prints it.
pub fn Press.plan_and_print(edit self, orders: [Order], sky: Sky) {
  proved require @passed().is_empty()
  proved require every order in orders { sky.covers(order) }
  claim if succeeds { are_for(@printer.plans, orders) }

  spec var done = 0
  for batch in orders.chunks(cores.count() * reference.lanes) {
    // Every order before this batch has had its sheet printed, in turn.
    invariant 0 <= done <= orders.size and are_for(@printer.plans, orders[..done])
    invariant identical(_rest.remaining().flat_map(part => part), orders[done..])
    invariant @held is none

    plans = planner.plans(batch, sky, cores.count())
    for at, made in take plans {
      invariant are_for(@passed(), orders[..done + at])

      if @feed(made, rows: none, sky) is some(fault) {
        panic("the planner trusted a wrong setting: {fault.message()}")
      }
    }

    @release()
    spec done += batch.size
  }
}

// Prints the sheets that were read. It stops before one with a fault, and returns that.
pub fn Press.proofread_and_print(edit self, take sheets: List<Sheet>) -> Fault? {
  proved require @passed().is_empty()
  spec all = (old sheets).map(given => given.plan)
  claim if succeeds {
    @printer.plans.size <= all.size and identical(@printer.plans, all[..@printer.plans.size])
  }

  claim if succeeds { (result is none) == (@printer.plans.size == all.size) }

  var sky = Sky.over((try sheets.first()).plan.order)
  for at, given in take sheets {
    invariant identical(@passed(), all[..at])

    // No table is held for printing until its own sheet's rows have been compared with it.
    invariant if @held is some(book) { at > 0 and (old sheets)[at - 1].rows.agrees_with(book) }

    if not sky.covers(given.plan.order) {
      @release()
      _ = take sky  // A sky can be 88 MB, so this one is freed before the next is made.
      sky = Sky.over(given.plan.order)
    }

    if @feed(take given.plan, take given.rows, sky) is some(fault) { return fault }
  }

  @release()
  none
}

// Writes the last page.
pub fn Press.finish(edit self) { @printer.finish(output.write) }

// Checks a sheet while the one before it is printed. If it passes, it's held in its turn. Only a
// sheet that was read has rows.
fn Press.feed(edit self, take plan: Plan, take rows: FairCopy?, sky: Sky) -> Fault? {
  claim if succeeds { identical(@printer.plans, (old self).passed()) }
  claim if succeeds { (result is none) == (@held is not none) }
  claim if succeeds and @held is some(book) { identical(book.plan, old plan) }
  claim if succeeds and @held is some(book) and old rows is some(given) { given.agrees_with(book) }

  checked = if @held.take() is some(book) {
    // A closure can only move a value out of an optional, and a plan is too large to copy.
    var next = some(plan)
    parallel.both_complete(
      () => @printer.print(book, output.write),
      () => check(next.take() else panic("a sheet is checked once"), rows, sky),
    ).1
  } else {
    check(plan, rows, sky)
  }

  match take checked {
    :passed(book) => @held = book
    :refused(fault) => return fault
  }

  none
}

// Prints any table that's held. This frees its memory before more is taken for plans or a sky.
fn Press.release(edit self) {
  claim if succeeds {
    identical(@printer.plans, (old self).passed()) and @held is none
  }

  if @held.take() is some(book) { @printer.print(book, output.write) }
}

// The entries are checked before the rows, so that no wrong time is given as the row that was due.
fn check(take plan: Plan, rows: FairCopy?, sky: Sky) -> Checked {
  claim if result is :passed(book) { identical(book.plan, old plan) }
  claim if result is :passed(book) and rows is some(given) { given.agrees_with(book) }

  book = Almanac.of(plan, sky) catch wrong { return :refused(:wrong_entry(wrong)) }
  rows?.proofread(book) catch miscopy { return :refused(:miscopied(miscopy)) }
  :passed(book)
}
