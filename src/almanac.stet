// Carries out a plan on a fresh engine, and checks the table against the model. This is the only
// way to get an Almanac, and only an Almanac's table is ever printed.
import time
import ./engine { Engine, Reading }
import ./order { Order, Tolerance }
import ./plan { Plan, Step }
import ./sky { Sky, unpacked }
import ./sun { Polar, Sunrise }

// The model is asked for this many days at a time.
const batch_days = 1024

pub type Entry = printed(Reading) | marked(Polar)

// There's an entry for each day of the plan's order.
pub type Almanac { pub readonly plan: Plan, pub readonly entries: List<Entry> }
  tested claim is_true_to_model(@entries, @plan.order)

// The first day on which a plan's table disagrees with the model.
pub data WrongEntry { date: time.Date }

spec fn is_true_to_model(entries: [Entry], order: Order) -> Bool {
  first = order.first.day_number()
  entries.size == order.last.day_number() - first + 1 and every at in 0..entries.size {
    agrees(entries[at], sun.sunrise(order.latitude, first + at), order.tolerance)
  }
}

// The sky has to cover the plan's dates.
pub fn Almanac.of(take plan: Plan, sky: Sky) -> Almanac {
  tested claim if succeeds { identical(result.plan, old plan) }
  tested claim if succeeds { result.entries == cranked((old plan).steps) }

  entries = cranked(plan.steps)
  order = plan.order
  if entries.size != order.day_count() { panic("a plan's steps cover its order") }

  first = order.first.day_number()
  var sunrises = List.filled(min(batch_days, entries.size), 0.0)
  for start in 0..entries.size by batch_days {
    count = min(batch_days, entries.size - start)
    sky.find_sunrises(order.latitude, first + start, edit sunrises[..count])
    for at in 0..count {
      if not agrees(entries[start + at], unpacked(sunrises[at]), order.tolerance) {
        fail WrongEntry { date: time.Date.from_day_number(first + start + at) }
      }
    }
  }

  Almanac { plan, entries }
}

// Does what the operator does, knowing nothing of the sun.
fn cranked(steps: [Step]) -> List<Entry> {
  var machine = Engine(), entries = List<Entry>()
  for step in steps {
    match step.action {
      :mark(polar) => entries.grow_by(step.days, :marked(polar))
      :reset(setting) => {
        machine.reset(setting)
        for _ in 0..step.days {
          entries.push(:printed(machine.reading()))
          machine.crank()
        }
      }
    }
  }

  entries
}

fn agrees(entry: Entry, model: Sunrise, tolerance: Tolerance) -> Bool {
  // Nobody is sent out for a sunrise that doesn't come, or told that there's none when there is.
  claim if result { (entry is :printed(_)) == (model is :at(_)) }

  match (entry, model) {
    (:printed(reading), :at(seconds)) => (F64(reading) - seconds).abs() <= F64(tolerance)
    (:marked(said), :never_rises(polar)) => said == polar
    else => false
  }
}
