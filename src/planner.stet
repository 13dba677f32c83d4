// Decides when the wheels are reset, and to what. Each setting is kept for as long as possible.
import parallel
import time
import ./dials
import ./engine { Units, column_count }
import ./fit { Fits }
import ./order { Order }
import ./outlook { Outlook }
import ./plan { Plan, Step, are_for }
import ./polynomial { Polynomial }
import ./reference { Lane }
import ./rehearsal { Goal }
import ./sky { Sky }

// The printer rounds down, so half a second more makes it round to the nearest.
const half_second = 0.5

// This is far more than is lost in setting the wheels, and far too little to cost a reset.
const nudge = 1e-6

// A setting, and how many days it can be trusted for.
data Trial { units: Units, days: Size }

const no_trial = Trial { units: [0; column_count], days: 0 }

// A plan in the making. For each setting, it doubles the stretch that's fitted until a setting
// fails to last through it, and then bisects.
type Draft {
  order: Order,
  goal: Goal,
  outlook: Outlook,
  steps: List<Step>,
  best: Trial = no_trial,             // The best setting so far for the outlook's day.
  failed_aim: Int = Int.max_value(),  // The shortest stretch that a setting hasn't lasted through.
  aim: Size = 0,                      // The stretch that's being fitted.
}

// The first day whose sunrise is too far from any time that can be printed.
pub fn first_impossible_day(order: Order) -> time.Date? {
  // No sunrise is further than half a minute from a whole one.
  if order.precision == :second or order.tolerance >= 30 { return none }

  goal = Goal.of(order)
  for day in order.first.day_number()..=order.last.day_number() {
    if order.wheel_time(day) is :at(seconds)
        and (F64(goal.nearest(seconds)) - seconds).abs() > F64(order.tolerance) {
      return time.Date.from_day_number(day)
    }
  }

  none
}

// Plans the orders on this many cores, or more if they haven't the lanes. The sky has to cover
// them, and none may have an impossible day.
pub fn plans(orders: [Order], sky: Sky, core_count: Int) -> List<Plan> {
  claim are_for(result, orders)

  // Latitudes that are listed together tend to be equally hard, so they're dealt out like cards.
  hand_count = min(orders.size, max(core_count, orders.size.ceil_div(reference.lanes)))
  var hands = parallel.filled_by(hand_count, hand => {
    count = (orders.size - hand).ceil_div(hand_count)
    plans_in_lanes(List.filled_by(count, at => orders[hand + at * hand_count]), sky)
  })

  var dealt = List<Plan>()
  spec var turn = 0
  for at in 0..orders.size {
    // The plans so far are in order, and each hand's next is for the next order that it was dealt.
    invariant hands.size == hand_count and are_for(dealt, orders[..at])
    invariant orders.is_empty() or turn == at % hand_count
    invariant every hand, held in hands {
      is_hand(held, orders, at + hand - turn + if hand < turn { hand_count } else { 0 }, hand_count)
    }

    proof rest_of_hand(hands[turn], orders, at, hand_count)
    dealt.push(hands[at % hand_count].remove(0))
    spec turn = if turn + 1 == hand_count { 0 } else { turn + 1 }
  }

  dealt
}

// Whether the plans are for orders that are `apart` places apart, from the one at `first` on.
spec fn is_hand(held: [Plan], orders: [Order], first: Int, apart: Int) -> Bool {
  every at, each_plan in held {
    if 0 <= first + at * apart < orders.size {
      identical(each_plan.order, orders[first + at * apart])
    }
  }
}

proof fn rest_of_hand(held: [Plan], orders: [Order], first: Int, apart: Int) {
  require is_hand(held, orders, first, apart)
  claim if held.size > 0 { is_hand(held[1..], orders, first + apart, apart) }
}

fn plans_in_lanes(orders: [Order], sky: Sky) -> List<Plan> {
  require orders.size <= reference.lanes
  claim are_for(result, orders)

  var drafts = orders.map(order => Draft {
    order,
    goal: Goal.of(order),
    outlook: Outlook(order, sky),
    steps: plan.room_for_steps(order),
  })

  var fits = Fits()
  for lane in 0..drafts.size { drafts[lane].start_fit(sky, edit fits, lane) }
  while fits.has_work() {
    var finished = fits.round()
    while finished != 0 {
      lane = finished.trailing_zeros()
      finished &= finished - 1
      drafts[lane].rehearse(sky, fits.candidate(lane))
      drafts[lane].start_fit(sky, edit fits, lane)
    }
  }

  var made = List<Plan>()

  // No draft's order has changed. Without these two steps, the proof takes a long search.
  prove drafts.size == orders.size
    and every at, order in orders { identical(drafts[at].order, order) }
  for at, draft in take drafts {
    invariant are_for(made, orders[..at])  // Each plan keeps its draft's order.

    made.push(Plan.of(draft.order, take draft.steps, dials.changes_for(draft.order)))
  }

  made
}

// Goes on until there's a fit to wait for, or the plan is complete.
fn Draft.start_fit(edit self, sky: Sky, edit fits: Fits, lane: Lane) {
  while not @outlook.is_finished() {
    if @outlook.polar() is some(polar) {
      @outlook.look_ahead(sky, 366)  // No season without a sunrise lasts for a year.
      @add_step(sky, Step { days: @outlook.season().size, action: :mark(polar) })
      continue
    }

    @aim = @next_aim(sky) else {
      @add_step(sky, Step { days: @best.days, action: :reset(engine.setting_of(@best.units)) })
      continue
    }

    if @aim >= reference.size { return fits.start(lane, @outlook.season()[..@aim], @lift()) }

    @rehearse(sky, Polynomial.through(@outlook.season()[..@aim], @lift()))
  }
}

// What's added to the sunrises before they're fitted.
fn Draft.lift(self) -> F64 {
  if @goal.precision == :second { return half_second }

  // A minute is already rounded to the nearest. But a sunrise on the half minute could be tipped
  // into the wrong one, and a setting has to last for its first day.
  first = @outlook.season()[0]
  if F64(@goal.nearest(first)) > first { nudge } else { -nudge }
}

// Returns none if no setting is left to try.
fn Draft.next_aim(edit self, sky: Sky) -> Size? {
  // An end of the season that's further off than this makes no difference to the aim.
  @outlook.look_ahead(sky, max(3 * @best.days, column_count))
  if @best.days == 0 { return min(column_count, @outlook.season().size) }

  too_long = min(@failed_aim, @outlook.season().size + 1)
  if @best.days + 1 >= too_long { return none }
  min(2 * @best.days, (@best.days + too_long) / 2)
}

// Tries the polynomial that was fitted to the aim. It may last for fewer days, or for more.
fn Draft.rehearse(edit self, sky: Sky, fitted: Polynomial) {
  units = fitted.rounded(@aim)
  var days = rehearsal.trusted_days(units, @outlook.season(), @goal)
  while days == @outlook.season().size {
    @outlook.look_ahead(sky, 2 * days)
    if days == @outlook.season().size { break }
    days = rehearsal.trusted_days(units, @outlook.season(), @goal)
  }

  is_first = @best.days == 0
  if is_first and days == 0 { panic("eight columns can hold any eight days") }
  if days < @aim and not is_first { @failed_aim = @aim }
  if days > @best.days { @best = Trial { units, days } }
}

fn Draft.add_step(edit self, sky: Sky, step: Step) {
  @steps.push(step)
  @outlook.advance(sky, step.days)
  (@best, @failed_aim) = (no_trial, Int.max_value())
}
