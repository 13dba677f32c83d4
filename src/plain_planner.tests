// The plain version of planner.stet, which has to make exactly the same plans.
import ./dials { DialChange }
import ./engine { Engine, Setting }
import ./order { Order }
import ./plain_fit
import ./plan { Plan, Step }
import ./rehearsal { Goal }
import ./sun { Sunrise }

// A setting, and how many days it can be trusted for.
data Trial { setting: Setting, days: Size }

pub fn plan(order: Order) -> Plan {
  var steps = List<Step>()
  dial = if order.town is some(town) { town.standard_dial() } else { 0 }
  goal = Goal { tolerance: order.tolerance, precision: order.precision, dial }
  first = order.first.day_number()
  sunrises =
    List.filled_by(order.day_count(), at => sun.sunrise(order.latitude, order.east(), first + at))
  for season in sunrises.chunks_by(sunrise => polar_kind(sunrise)) {
    if polar_kind(season[0]) is some(polar) {
      steps.push(Step { days: season.size, action: :mark(polar) })
    } else {
      times = season.filter_map(sunrise => time_of(sunrise))
      steps.append(resets(times.map(seconds => seconds + order.leftover()), goal))
    }
  }

  Plan { order, steps, changes: dial_changes(order) }
}

fn dial_changes(order: Order) -> List<DialChange> {
  town = order.town else return []
  summer_days =
    order.first.through(order.last).map(date => town.summer is some(rule) and rule.includes(date))
  var changes = List<DialChange>()
  for day, is_summer in summer_days {
    if day == 0 or is_summer != summer_days[day - 1] {
      changes.push(DialChange {
        day,
        dial: town.standard_dial() + if is_summer { 3600 } else { 0 },
      })
    }
  }

  changes
}

fn polar_kind(sunrise: Sunrise) -> sun.Polar? {
  if sunrise is :never_rises(polar) { polar } else { none }
}

fn time_of(sunrise: Sunrise) -> F64? {
  if sunrise is :at(seconds) { seconds } else { none }
}

// Covers an unbroken run of sunrises.
fn resets(times: [F64], goal: Goal) -> List<Step> {
  var steps = List<Step>(), done = 0
  while done < times.size {
    best = longest_trial(times[done..], goal)
    steps.push(Step { days: best.days, action: :reset(best.setting) })
    done += best.days
  }

  steps
}

// Doubles the stretch that's fitted until a setting fails to last through it, and then bisects.
fn longest_trial(times: [F64], goal: Goal) -> Trial {
  var best = trial(times, min(engine.column_count, times.size), goal)
  if best.days == 0 { panic("eight columns can hold any eight days") }

  var too_long = times.size + 1
  while best.days + 1 < too_long {
    aim = min(2 * best.days, (best.days + too_long) / 2)
    tried = trial(times, aim, goal)
    if tried.days < aim { too_long = aim }
    if tried.days > best.days { best = tried }
  }

  best
}

// Fits a setting to the first `aim` days. It may turn out to last for fewer, or for more.
fn trial(times: [F64], aim: Size, goal: Goal) -> Trial {
  lift = match goal.precision {
    // The printer rounds down, so half a second more makes it round to the nearest.
    :second => 0.5
    // The first day is moved a little toward its own minute.
    :minute => {
      whole = times[0].floor().to_int() else panic("not a time")
      if F64(printed(whole, goal) - goal.dial) > times[0] { 1e-6 } else { -1e-6 }
    }
  }

  setting = plain_fit.closest(times[..aim].map(seconds => seconds + lift)).setting(aim)
  Trial { setting, days: trusted_days(setting, times, goal) }
}

fn printed(reading: Int, goal: Goal) -> Int {
  sum = reading + goal.dial
  past = if goal.precision == :minute { sum.floor_mod(60) } else { 0 }
  if past < 30 { sum - past } else { sum - past + 60 }
}

// Rehearses the setting on an engine, which takes in the fit's error, the rounding of the
// differences and the printer's rounding all at once. It has to print what adding on paper gives.
pub fn trusted_days(setting: Setting, times: [F64], goal: Goal) -> Size {
  var machine = Engine(), on_paper = setting.map(column => i128(column.value()))
  machine.reset(setting)
  for day, seconds in times {
    shown = printed(machine.reading(), goal)
    if (F64(shown - goal.dial) - seconds).abs() > F64(goal.tolerance) { return day }
    if on_paper[0].floor_div(engine.units_per_second) != machine.reading() { return day }
    machine.crank()
    for at in 0..engine.column_count - 1 { on_paper[at] += on_paper[at + 1] }
  }

  times.size
}
