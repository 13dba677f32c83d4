// When the operator sets the dial, and to what.
import ./order { Order }
import ./town { Dial }

// `day` counts from the order's first. The dial then stays as it is until the next change.
pub data DialChange { day: Size, dial: Dial }

// Whether each change is later than those before it, and within this many days.
pub fn are_in_order(changes: [DialChange], day_count: Int) -> Bool {
  every at in 0..changes.size {
    changes[at].day < day_count and (at == 0 or changes[at - 1].day < changes[at].day)
  }
}

pub proof fn rest_are_later(changes: [DialChange], day_count: Int, at: Int) {
  require are_in_order(changes, day_count), 0 <= at
  decreases changes.size - at
  claim every next in at + 1..changes.size { changes[at].day < changes[next].day }

  if at + 1 < changes.size { rest_are_later(changes, day_count, at + 1) }
}

// The day of the change at this position, or the day after the last if there are no more.
pub inline fn day_of(changes: [DialChange], at: Size, day_count: Size) -> Size {
  if at < changes.size { changes[at].day } else { day_count }
}

// Where an operator who makes these changes has the dial on this day.
pub spec fn dial_on(changes: [DialChange], day: Int) -> Int {
  claim -21_600 <= result <= 25_200

  last = changes.last() else return 0
  if last.day <= day { last.dial } else { dial_on(changes[..changes.size - 1], day) }
}

// A town's dial is set on the first day, and wherever summer time starts or ends.
pub fn changes_for(order: Order) -> List<DialChange> {
  claim result.is_empty() == (order.town is none)
  claim every day in 0..order.day_count() {
    dial_on(result, day) == order.dial_on(order.first.day_number() + day)
  }

  // The operator is never told to set it to where it already is.
  claim every at in 1..result.size { result[at].dial != result[at - 1].dial }

  if order.town is none { return [] }

  first = order.first.day_number()
  var changes: List<DialChange> = [DialChange { day: 0, dial: order.dial_on(first) }]
  for day in 1..order.day_count() {
    invariant changes.size > 0 and changes[changes.size - 1].day < day
    invariant every past in 0..day { dial_on(changes, past) == order.dial_on(first + past) }

    dial = order.dial_on(first + day)
    if dial != changes[changes.size - 1].dial { changes.push(DialChange { day, dial }) }
  }

  changes
}
