// The planner's view of the days ahead at one latitude. Their sunrises are only worked out as it
// comes to them, so they stay in the processor's cache.
//
// A season is an unbroken run of sunrises, of polar night or of midnight sun.
import ./order { Order }
import ./sky { Packed, Sky, unpacked }
import ./sun { Polar }

// At least this many days are worked out together.
const batch_days = 2048

pub type Outlook {
  order: Order,
  next_day: Int,  // The first day that hasn't been worked out.
  end_day: Int,   // The day after the order's last.
  sunrises: List<Packed>,
  today: Size = 0,       // A position in `sunrises`.
  season_end: Size = 0,  // How far today's season is known to reach in `sunrises`.
}

pub fn Outlook.new(order: Order, sky: Sky) -> Outlook {
  var outlook = Outlook {
    order,
    next_day: order.first.day_number(),
    end_day: order.last.day_number() + 1,
    sunrises: [],
  }

  outlook.advance(sky, 0)
  outlook
}

pub fn Outlook.is_finished(self) -> Bool { @today == @sunrises.size }

// Why there's no sunrise today, or none if there is one.
pub fn Outlook.polar(self) -> Polar? {
  if unpacked(@sunrises[@today]) is :never_rises(polar) { polar } else { none }
}

// As much of the season as is known so far, from today on.
pub fn Outlook.season(self) -> [Packed] { @sunrises[@today..@season_end] }

pub fn Outlook.advance(edit self, sky: Sky, days: Size) {
  require days <= @season_end - @today

  @today += days
  if @today == @sunrises.size { @work_out(sky, batch_days) }
  if @today == @season_end { @find_season_end() }
}

// Sees that `season` has this many days, or else all that are left of it.
pub fn Outlook.look_ahead(edit self, sky: Sky, days: Size) {
  if @season_end - @today < days and @season_end == @sunrises.size and @next_day < @end_day {
    @work_out(sky, max(days - (@season_end - @today), batch_days))
    @find_season_end()
  }
}

// Forgets the past, and adds up to this many days.
fn Outlook.work_out(edit self, sky: Sky, days: Size) {
  @sunrises.remove_range(0, @today)
  (@today, @season_end) = (0, @season_end - @today)

  (known, added) = (@sunrises.size, min(days, @end_day - @next_day))
  if added == 0 { return }
  @sunrises.grow_by(added, 0.0)
  sky.find_sunrises(@order, @next_day, edit @sunrises[known..])
  @next_day += added
}

fn Outlook.find_season_end(edit self) {
  if not @is_finished() {
    @season_end += days_like(@sunrises[@today], @sunrises[@season_end..])
  }
}

// How many of the days, from the first on, are of the same season as this one.
simd fn days_like(model: Packed, sunrises: [Packed]) -> Size {
  other = if model.is_finite() {
    sunrises.find_where(sunrise => sunrise.abs() == F64.infinity())
  } else {
    sunrises.find_where(sunrise => sunrise != model)
  }

  other else sunrises.size
}
