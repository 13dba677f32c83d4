// The operator's instructions for one latitude.
import ./engine { Setting }
import ./order { Order }
import ./sun { Polar }

pub type Days = Size where it >= 1

pub type Action =
  | reset(Setting)  // Set the wheels. Then for each day, print and turn the crank.
  | mark(Polar)     // Leave the engine alone, and mark each day as having no sunrise.

pub data Step { days: Days, action: Action }

// The steps follow one another, from the order's first day.
pub data Plan { order: Order, steps: List<Step> }
  where steps.sum(step => step.days) == order.day_count()

pub fn Plan.reset_count(self) -> Size { @steps.count(step => step.action is :reset(_)) }
