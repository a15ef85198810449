// The route for daily totals and rest patterns. It's all that a coach can see, so keep the names
// of keys, devices and layouts out of its reply, along with any effort for less than a day.
import json { Json }
import time { Date }
import server/http { Request }
import server/verbs { Verbs }
import ./access { OwnerOrCoach }
import ./calendar { Dates, Day }
import ./effort { Totals }
import ./history { Survey }
import ./minutes { Interval, Stamp, minute_of }
import ./recorded
import ./state { database, Settings, State }
import ./timeline { MinuteTotals }

pub fn add_routes(edit router: http.Router<Text>) { router.read("GET /days", show_days) }

data LongestStretch { from: Stamp, to: Stamp, minutes: Int, confirmed: Bool }

data DayReply {
  date: Date,
  confirmed: Bool,
  totals: Totals,
  minutes: MinuteTotals,
  longest_stretch: LongestStretch?,
  breaks: List<Interval>,
}

DayReply is Json { writes_null = true }

pub data DaysReply is Json { time_zone: Text, min_break_minutes: Int, days: List<DayReply> }

fn show_days(_: OwnerOrCoach, request: Request, dates: Dates) -> DaysReply {
  now = Clock.now()
  database.read(request, state => days_reply(state, dates, now))
}

// Put any new logic here or below, where src/privacy.stet's proof covers it.
pub fn days_reply(state: State, dates: Dates, now: Moment) -> DaysReply {
  period = calendar.period_of(dates, state.settings.zone(), now)
  survey = history.survey(state, period.span, minute_of(now))
  reply_from(state.settings, period.days, daily_totals(state, period.days), survey)
}

fn daily_totals(state: State, days: [Day]) -> List<Totals> {
  claim result.size == days.size
  claim every at, day in days { recorded.are_totals_of(result[at], state, day.span) }

  var totals = List<Totals>()
  for day in days { totals.push(history.load_in(state, day.span).totals()) }
  totals
}

fn reply_from(settings: Settings, days: [Day], totals: [Totals], survey: Survey) -> DaysReply {
  DaysReply {
    time_zone: settings.time_zone,
    min_break_minutes: settings.min_break_minutes,
    days: List.filled_by(days.size, at => reply_for(days[at], totals[at], survey)),
  }
}

fn reply_for(day: Day, totals: Totals, survey: Survey) -> DayReply {
  tally = survey.minute_totals(day.span)
  stretches = survey.stretches.filter(stretch => stretch.overlaps(day.span))
  DayReply {
    date: day.date,
    confirmed: day.is_over and tally.is_confirmed(),
    totals,
    minutes: tally,
    longest_stretch: stretches.min_by(stretch => -stretch.size()).map(longest => LongestStretch {
      from: Stamp(longest.from),
      to: Stamp(longest.to),
      minutes: longest.size(),
      confirmed: survey.is_confirmed(longest),
    }),
    breaks: survey.breaks.filter_map(rest => rest.overlap(day.span)).map(part => Interval(part)),
  }
}
