// Turns the dates that a caller asks about into minutes, by the owner's time zone.
import error
import time { Date }
import zone { Zone }
import server/http
import ./minutes { first_year, last_year, minute_of }
import ./spans { Span }

pub const max_period_days = 366

type DiaryDate = Date where first_year <= it.year <= last_year, "must be from 2000 to 2999"

// Both days are included. `to` is today if it's left out, and `from` is then a week's worth.
pub data Dates is http.Query { from: DiaryDate?, to: DiaryDate? }

// `span` has only the minutes that have ended, so it's empty for a day that hasn't begun.
pub data Day { date: Date, span: Span, is_over: Bool }

// One or more days in a row. `span` is all of theirs together.
pub data Period { from: Date, to: Date, days: List<Day>, span: Span, is_over: Bool }

// Whether `days` has each date from `from` to `to`, in order.
pub spec fn Period.has_each_day(self, zone: Zone, now: Moment) -> Bool {
  @days.size == time.days_between(@from, @to) + 1 and every at, day in @days {
    time.days_between(@from, day.date) == at and day == day_of(day.date, zone, minute_of(now))
  }
}

pub fn period_of(dates: Dates, zone: Zone, now: Moment, max_days: Int = max_period_days) -> Period {
  claim if succeeds { result.has_each_day(zone, now) }

  to = dates.to else zone.to_local(now).date
  from = dates.from else days_after(to, -6)
  if from > to {
    fail error.bad_request("from must not be after to", code: "empty_period")
  }

  if time.days_between(from, to) >= max_days {
    fail error.bad_request("ask for at most {max_days} days", code: "period_too_long")
  }

  period_between(from, to, zone, now)
}

// A period with as many days, each of which is `count` days earlier.
pub fn Period.earlier_by(self, count: Int, zone: Zone, now: Moment) -> Period {
  claim result.has_each_day(zone, now)
  claim time.days_between(result.from, @from) == count
    and time.days_between(result.to, @to) == count

  period_between(days_after(@from, -count), days_after(@to, -count), zone, now)
}

// This period along with the `count` days before it.
pub fn Period.with_days_before(self, count: Int, zone: Zone, now: Moment) -> Period {
  claim result.has_each_day(zone, now)
  claim time.days_between(result.from, @from) == count and result.to == @to

  period_between(days_after(@from, -count), @to, zone, now)
}

fn period_between(from: Date, to: Date, zone: Zone, now: Moment) -> Period {
  claim result.from == from and result.to == to and result.has_each_day(zone, now)

  days = from.through(to).map(date => day_of(date, zone, minute_of(now)))
  last = days[days.size - 1]
  span = Span { from: days[0].span.from, to: last.span.to }
  Period { from, to, days, span, is_over: last.is_over }
}

pub fn day_of(date: Date, zone: Zone, now: Int) -> Day {
  start = minute_of(zone.start_of_day(date))
  end = minute_of(zone.start_of_day(days_after(date, 1)))
  Day { date, span: Span { from: min(start, now), to: min(end, now) }, is_over: end <= now }
}

fn days_after(date: Date, count: Int) -> Date {
  date.plus_days(count) else panic("the diary's years are far from the calendar's ends")
}
