// The operator's instructions for one latitude.
import ./dials { DialChange, are_in_order }
import ./engine { Setting }
import ./order { Order }
import ./sun { Polar }

pub type Days = Size where it >= 1

pub type Action =
  | reset(Setting)  // Set the wheels. Then for each day, print and turn the crank.
  | mark(Polar)     // Leave the engine alone, and mark each day as having no sunrise.

pub data Step { days: Days, action: Action }

// Why its days have no sunrise, or none for a reset.
pub inline fn Step.polar(self) -> Polar? {
  if @action is :mark(polar) { polar } else { none }
}

// The steps follow one another, from the order's first day.
pub data Plan { order: Order, steps: List<Step>, changes: List<DialChange> = [] }
  where steps.sum(step => step.days) == order.day_count()
    and are_in_order(changes, order.day_count())

// Whether there's a plan for each order, in turn.
pub spec fn are_for(plans: [Plan], orders: [Order]) -> Bool {
  plans.size == orders.size and every at, order in orders { identical(plans[at].order, order) }
}

// How many days come before a step's first.
pub spec fn days_before(steps: [Step], at: Int) -> Int {
  require 0 <= at <= steps.size

  steps[..at].sum(step => step.days)
}

// An empty list with room for the steps of nearly any plan for this order. Room that's never
// written takes no memory, whereas a list that grows leaves each smaller copy of itself behind.
pub fn room_for_steps(order: Order) -> List<Step> {
  var steps = List<Step>()
  steps.reserve(order.day_count() / 16)
  steps
}

// Gives back the room that the steps didn't take, if that's nearly all of it.
pub fn Plan.of(order: Order, take steps: List<Step>, take changes: List<DialChange>) -> Plan {
  if steps.size < order.day_count() / 512 { steps.shrink_to_fit() }
  Plan { order, steps, changes }
}

pub fn Plan.reset_count(self) -> Size { resets_among(@steps) }

pub fn resets_among(steps: [Step]) -> Size { steps.count(step => step.action is :reset(_)) }
