// Decides when the wheels are reset, and to what. Each setting is kept for as long as possible.
import ./engine { Units }
import ./fit
import ./order { Order, Tolerance }
import ./outlook { Outlook }
import ./plan { Plan, Step }
import ./rehearsal
import ./sky { Sky }

// A setting, and how many days it can be trusted for.
data Trial { units: Units, days: Size }

// The sky has to cover the order's dates.
pub fn plan(order: Order, sky: Sky) -> Plan {
  var steps = List<Step>(), outlook = Outlook(order, sky)
  while not outlook.is_finished() {
    step = if outlook.polar() is some(polar) {
      outlook.look_ahead(sky, 366)  // No season without a sunrise lasts for a year.
      Step { days: outlook.season().size, action: :mark(polar) }
    } else {
      best = longest_trial(edit outlook, sky, order.tolerance)
      Step { days: best.days, action: :reset(engine.setting_of(best.units)) }
    }

    steps.push(step)
    outlook.advance(sky, step.days)
  }

  Plan { order, steps }
}

// Doubles the stretch that's fitted until a setting fails to last through it, and then bisects.
fn longest_trial(edit outlook: Outlook, sky: Sky, tolerance: Tolerance) -> Trial {
  outlook.look_ahead(sky, engine.column_count)
  var best = trial(edit outlook, sky, min(engine.column_count, outlook.season().size), tolerance)
  if best.days == 0 { panic("eight columns can hold any eight days") }

  var failed_aim = Int.max_value()
  loop {
    // An end of the season that's further off than this makes no difference to the aim.
    outlook.look_ahead(sky, 3 * best.days)
    too_long = min(failed_aim, outlook.season().size + 1)
    if best.days + 1 >= too_long { return best }

    aim = min(2 * best.days, (best.days + too_long) / 2)
    tried = trial(edit outlook, sky, aim, tolerance)
    if tried.days < aim { failed_aim = aim }
    if tried.days > best.days { best = tried }
  }
}

// Fits a setting to the first `aim` days. It may turn out to last for fewer, or for more.
fn trial(edit outlook: Outlook, sky: Sky, aim: Size, tolerance: Tolerance) -> Trial {
  // The printer rounds down, so half a second more makes it round to the nearest.
  units = fit.closest(outlook.season()[..aim].map(seconds => seconds + 0.5)).rounded(aim)
  loop {
    days = rehearsal.trusted_days(units, outlook.season(), tolerance)
    if days < outlook.season().size { return Trial { units, days } }

    outlook.look_ahead(sky, 2 * days)
    if days == outlook.season().size { return Trial { units, days } }
  }
}
