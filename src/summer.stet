// The days of each year on which a town's clocks are an hour ahead.
import time

pub type Week = first | second | third | fourth | last
pub type Weekday = mon | tue | wed | thu | fri | sat | sun
pub type Month = jan | feb | mar | apr | may | jun | jul | aug | sep | oct | nov | dec

// A day on which the clocks change, such as the last Sunday in March.
pub data Changeover { week: Week, weekday: Weekday, month: Month }

// It lasts until the day before `end`, across New Year if that's in an earlier month.
pub data Summer { start: Changeover, end: Changeover } where start.month != end.month

pub Summer is Shown {
  fn text(self) -> Text { "{@start.words()},{@end.words()}" }
}

pub Summer is FromText {
  misfit = "must be two days in different months, such as last-sun-mar,last-sun-oct"

  fn read(text: Str) -> Summer? { Summer.parse(text) }
}

pub fn Summer.parse(text: Str) -> Summer? {
  (before, after) = text.cut(',')
  (start, end) = (try Changeover.parse(before), try Changeover.parse(try after))
  if start.month == end.month { none } else { Summer { start, end } }
}

pub fn Summer.includes(self, date: time.Date) -> Bool {
  (has_started, has_ended) = (@start.has_come_by(date), @end.has_come_by(date))
  if @start.month_number() < @end.month_number() {
    has_started and not has_ended
  } else {
    has_started or not has_ended
  }
}

fn Changeover.words(self) -> Text { "{@week.name}-{@weekday.name}-{@month.name}" }

fn Changeover.parse(text: Str) -> Changeover? {
  [week, weekday, month] = text.split('-').list() else return none
  Changeover {
    week: try Week.from_name(week),
    weekday: try Weekday.from_name(weekday),
    month: try Month.from_name(month),
  }
}

fn Changeover.month_number(self) -> time.Month { Int(@month) + 1 }

// Whether the date is on or after the changeover in its own year.
fn Changeover.has_come_by(self, date: time.Date) -> Bool {
  date.month > @month_number()
    or (date.month == @month_number() and date.day >= @date_in(date.year).day)
}

fn Changeover.date_in(self, year: time.Year) -> time.Date {
  claim result.year == year and result.month == Int(@month) + 1
  claim result.weekday() == Int(@weekday) + 1
  claim if @week == :last {
    result.day + 7 > time.days_in_month(year, result.month)
  } else {
    (result.day - 1) / 7 == Int(@week)
  }

  month = @month_number()
  day = if @week == :last { time.days_in_month(year, month) - 6 } else { 7 * Int(@week) + 1 }
  wait = (Int(@weekday) + 1 - time.Date { year, month, day }.weekday()).floor_mod(7)
  time.Date { year, month, day: day + wait }
}
