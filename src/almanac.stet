// Carries out a plan on a fresh engine, and checks the table against the model. This is the only
// way to get an Almanac, and only an Almanac's table is ever printed.
part proofs/almanac

import parallel
import time
import cpu/simd512
import ./dials { DialChange, dial_on }
import ./engine { Engine }
import ./order { Order, Tolerance }
import ./paper
import ./plan { Action, Plan, Step, days_before }
import ./precision { Precision, rounded }
import ./sky { Packed, Sky }
import ./sun { Polar, Sunrise }
import ./town { Dial }

// A core checks this many days at a time.
const batch_days = 2048

// A core cranks whole steps, until it has at least this many days.
const part_days = 16_384

pub type Entry = printed(seconds: i32) | marked(Polar)

// An Entry as one number: its seconds, or else one of the two numbers after a day's last second.
pub type PackedEntry = i32

const earliest = -86_400
const midnight_sun = 86_400
const polar_night = 86_401

// There's an entry for each day of the plan's order. A reading is what a day's step gives, before
// the dial and any rounding make it an entry.
pub type Almanac {
  pub readonly plan: Plan,
  pub readonly entries: List<PackedEntry>,
  pub readonly readings: ProofOnly<List<PackedEntry>>,
}
  claim is_true_to_model(@entries, @plan.order)
  claim are_from_steps(@readings, @plan.steps)
  claim every step in @plan.steps { is_as_on_paper(step) }
  claim are_dialed(@entries, @readings, @plan.changes, @plan.order.precision)

// The first day on which a plan's table is wrong.
pub data WrongEntry { order: Order, date: time.Date, reason: Reason }
pub type Reason = far_from_model | overflow

spec fn is_true_to_model(entries: [PackedEntry], order: Order) -> Bool {
  entries.size == order.last.day_number() - order.first.day_number() + 1
    and agree_between(entries, 0, entries.size, order)
}

spec fn agree_between(entries: [PackedEntry], start: Int, end: Int, order: Order) -> Bool {
  first = order.first.day_number()
  every at in start..end {
    agrees(
      entry_of(entries[at]),
      order.wheel_time(first + at),
      order.dial_on(first + at),
      order.tolerance,
    )
  }
}

// Whether each day has just what an operator gets from its step.
pub spec fn are_from_steps(readings: [PackedEntry], steps: [Step]) -> Bool {
  readings.size == days_before(steps, steps.size)
    and every at in 0..steps.size { has_step(readings, days_before(steps, at), steps[at]) }
}

// Whether a step's readings are in the table, from `start` on.
pub spec fn has_step(readings: [PackedEntry], start: Int, step: Step) -> Bool {
  0 <= start <= readings.size - step.days and every day in start..start + step.days {
    is_reading(readings[day], step.action, day - start)
  }
}

// Whether it's the reading for the day that's `turns` days into a step.
pub spec fn is_reading(reading: PackedEntry, action: Action, turns: Int) -> Bool {
  match action {
    :mark(:midnight_sun) => reading == midnight_sun
    :mark(:polar_night) => reading == polar_night
    :reset(setting) => reading == engine.reading_after(setting, turns)
  }
}

// A mark takes no adding, so it always is.
spec fn is_as_on_paper(step: Step) -> Bool {
  :reset(setting) = step.action else return true
  paper.reads_as_on_paper(setting, step.days)
}

// Whether each time is its day's reading plus its day's dial, with that sum rounded.
pub spec fn are_dialed(
  entries: [PackedEntry],
  readings: [PackedEntry],
  changes: [DialChange],
  precision: Precision,
) -> Bool {
  entries.size == readings.size and every day in 0..entries.size {
    entries[day] == rounded_entry(dialed(readings[day], dial_on(changes, day)), precision)
  }
}

pub spec fn dialed(reading: PackedEntry, dial: Int) -> Int {
  if reading >= midnight_sun { reading } else { reading + dial }
}

spec fn rounded_entry(entry: Int, precision: Precision) -> Int {
  if entry >= midnight_sun { entry } else { rounded(entry, precision) }
}

pub inline fn is_time_or_mark(entry: PackedEntry) -> Bool { earliest <= entry <= polar_night }

// The sky has to cover the plan's order.
pub fn Almanac.of(take plan: Plan, sky: Sky) -> Almanac {
  claim if succeeds { identical(result.plan, old plan) }

  // Instructions that are right are never refused.
  claim every given_readings: List<PackedEntry>, table: List<PackedEntry> {
    if are_from_steps(given_readings, (old plan).steps)
        and (every step in (old plan).steps { is_as_on_paper(step) })
        and are_dialed(table, given_readings, (old plan).changes, (old plan).order.precision)
        and is_true_to_model(table, (old plan).order) {
      succeeds
    }
  }

  // These start as the readings, and are made into the entries in place.
  var entries = cranked(plan.steps)
  order = plan.order
  if entries.size != order.day_count() { panic("a plan's steps cover its order") }

  proof steps_give_readings(entries, plan.steps, plan.steps.size)
  prove every table: List<PackedEntry> {
    if are_from_steps(table, plan.steps) { table == entries }
  } by {
    steps_give_one_table(table, entries, plan.steps, plan.steps.size)
  }

  spec readings = entries
  add_dial(edit entries, plan.changes)
  if order.precision == :minute { round_to_minutes(edit entries) }

  // A time that has gone round isn't compared with the model, but any before it is.
  overflow = first_overflow(plan.steps)
  check(entries[..overflow else entries.size], order, sky)
  if overflow is some(day) { fail wrong_entry(order, day, :overflow) }

  Almanac { plan, entries, readings: proof_only(readings) }
}

pub inline fn entry_of(packed: PackedEntry) -> Entry {
  claim never panics

  if packed == midnight_sun { return :marked(:midnight_sun) }
  if packed == polar_night { :marked(:polar_night) } else { :printed(packed) }
}

pub inline fn packed(entry: Entry) -> PackedEntry {
  match entry {
    :printed(seconds) => seconds
    :marked(:midnight_sun) => midnight_sun
    :marked(:polar_night) => polar_night
  }
}

// Does what the operator does, knowing nothing of the sun. A reset leaves nothing of the work
// before it, so each core can take some of the steps to an engine of its own.
fn cranked(steps: [Step]) -> List<PackedEntry> {
  claim are_from_steps(result, steps)

  var first_steps: List<Int> = [0], first_days: List<Int> = [0], day_count = 0
  for at, step in steps {
    invariant day_count == days_before(steps, at)
    invariant are_bounds(first_steps, first_days, steps)
    invariant if at == steps.size { first_steps[first_steps.size - 1] == at }

    day_count += step.days
    if day_count - first_days[first_days.size - 1] >= part_days or at == steps.size - 1 {
      first_steps.push(at + 1)
      first_days.push(day_count)
    }
  }

  var readings = List.filled(day_count, i32(0))
  parallel.parts(edit readings, first_days, (part, edit days) => {
    invariant every at in 0..first_steps[part] {
      has_step(readings, days_before(steps, at), steps[at])
    }

    carry_out(steps[first_steps[part]..first_steps[part + 1]], edit days)
  })

  readings
}

// Whether each part begins on the first day of its first step.
spec fn are_bounds(first_steps: [Int], first_days: [Int], steps: [Step]) -> Bool {
  first_days.size == first_steps.size > 0
    and first_steps[0] == 0
    and every part, first in first_steps {
      0 <= first <= steps.size and first_days[part] == days_before(steps, first)
    }
}

fn carry_out(steps: [Step], edit readings: [PackedEntry]) {
  claim every at in 0..steps.size { has_step(readings, days_before(steps, at), steps[at]) }

  var machine = Engine(), done = 0
  for at, step in steps {
    invariant done == days_before(steps, at)
    invariant every past in 0..at {
      has_step(readings[..done], days_before(steps, past), steps[past])
    }

    edit days = readings[done..done + step.days]
    match step.action {
      :mark(:midnight_sun) => days.fill(midnight_sun)
      :mark(:polar_night) => days.fill(polar_night)
      :reset(setting) => {
        machine.reset(setting)
        machine.print_and_crank(edit days)
      }
    }

    done += step.days
  }
}

// The first day on which adding on paper puts column 0 beyond its wheels.
fn first_overflow(steps: [Step]) -> Size? {
  claim (result is none) == every step in steps { is_as_on_paper(step) }
  claim if result is some(day) { day < days_before(steps, steps.size) }

  lasting = parallel.filled_by(steps.size, at => days_as_on_paper(steps[at]))
  var start = 0
  for at, step in steps {
    if lasting[at] < step.days { return start + lasting[at] }
    start += step.days
  }

  none
}

fn days_as_on_paper(step: Step) -> Size {
  claim result <= step.days and (result == step.days) == is_as_on_paper(step)

  if step.action is :reset(setting) {
    paper.days_before_overflow(setting, step.days)
  } else {
    step.days
  }
}

// Adds to each reading the dial as the operator last set it, whether or not that's right.
fn add_dial(edit entries: [PackedEntry], changes: [DialChange]) {
  proved require dials.are_in_order(changes, entries.size)
  claim are_dialed(entries, old entries, changes, :second)

  for at, change in changes {
    invariant every day in 0..dials.day_of(changes, at, entries.size) {
      entries[day] == dialed((old entries)[day], dial_on(changes[..at], day))
    }

    invariant every day in dials.day_of(changes, at, entries.size)..entries.size {
      entries[day] == (old entries)[day]
    }

    end = dials.day_of(changes, at + 1, entries.size)
    add_to_times(edit entries[change.day..end], change.dial)
  }
}

fn add_to_times(edit entries: [PackedEntry], dial: Dial) {
  claim every day in 0..entries.size { entries[day] == dialed((old entries)[day], dial) }

  for edit entry in entries {
    if entry < midnight_sun { entry += i32(dial) }
  }
}

// This comes before the check, since the tolerance is for the times as they're printed.
fn round_to_minutes(edit entries: [PackedEntry]) {
  claim every day in 0..entries.size { entries[day] == rounded_entry((old entries)[day], :minute) }

  for edit entry in entries {
    if entry < midnight_sun { entry = i32(Precision.minute.round(entry)) }
  }
}

// Compares the entries with the model, from the order's first day.
fn check(entries: [PackedEntry], order: Order, sky: Sky) {
  require entries.size <= order.day_count()
  proved require every entry in entries { is_time_or_mark(entry) }
  claim succeeds == agree_between(entries, 0, entries.size, order)

  findings = parallel.filled_by(
    entries.size.ceil_div(batch_days),
    batch => first_wrong(entries, batch, order, sky),
  )
  for batch, wrong in findings {
    invariant agree_between(entries, 0, min(batch * batch_days, entries.size), order)

    if wrong is some(at) { fail wrong_entry(order, at, :far_from_model) }
  }
}

fn wrong_entry(order: Order, day: Size, reason: Reason) -> WrongEntry {
  WrongEntry { order, date: time.Date.from_day_number(order.first.day_number() + day), reason }
}

simd fn first_wrong(entries: [PackedEntry], batch: Size, order: Order, sky: Sky) -> Size? {
  require entries.size <= order.day_count(), batch * batch_days < entries.size
  claim if result is none {
    agree_between(entries, batch * batch_days, min((batch + 1) * batch_days, entries.size), order)
  }

  claim if result is some(at) {
    at < entries.size
      and not (is_time_or_mark(entries[at]) and agree_between(entries, at, at + 1, order))
  }

  simd512.enable()
  (start, end) = (batch * batch_days, min((batch + 1) * batch_days, entries.size))
  var sunrises = [0.0; batch_days]
  first = order.first.day_number()
  sky.find_sunrises(order, first + start, edit sunrises[..end - start])
  for at in start..end {
    invariant agree_between(entries, start, at, order)

    dial = order.dial_on(first + at)
    proof packing_agrees(entries[at], order.wheel_time(first + at), dial, order.tolerance)
    if not agrees_packed(entries[at], sunrises[at - start], dial, order.tolerance) { return at }
  }

  none
}

// This is `agrees` with no branches.
inline fn agrees_packed(
  entry: PackedEntry,
  model: Packed,
  dial: Dial,
  tolerance: Tolerance,
) -> Bool {
  ((entry >= earliest)
      & (entry < midnight_sun)
      & model.is_finite()
      & ((F64(Int(entry) - dial) - model).abs() <= F64(tolerance)))
    | ((entry == midnight_sun) & (model == sky.packed(:never_rises(:midnight_sun))))
    | ((entry == polar_night) & (model == sky.packed(:never_rises(:polar_night))))
}

proof fn packing_agrees(entry: PackedEntry, model: Sunrise, dial: Dial, tolerance: Tolerance) {
  claim agrees_packed(entry, sky.packed(model), dial, tolerance)
    == (is_time_or_mark(entry) and agrees(entry_of(entry), model, dial, tolerance))
}

// The rule that `agrees_packed` applies. The model's sunrise is `model` plus `dial`. The dial is
// taken from the entry instead, which is exact, so no rounding can set the check against the
// planner.
fn agrees(entry: Entry, model: Sunrise, dial: Dial, tolerance: Tolerance) -> Bool {
  // Nobody is sent out for a sunrise that doesn't come, or told that there's none when there is.
  claim if result { (entry is :printed(_)) == (model is :at(_)) }

  match (entry, model) {
    (:printed(shown), :at(seconds)) => (F64(shown - dial) - seconds).abs() <= F64(tolerance)
    (:marked(said), :never_rises(polar)) => said == polar
    else => false
  }
}
