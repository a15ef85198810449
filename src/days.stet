// The route for daily totals and rest patterns. It's all that a coach can see, so keep the names
// of keys, devices and layouts out of its reply, along with any effort for less than a day. The
// totals of a day that isn't confirmed are such an effort, since each report adds to them, so
// work any other figure out from the totals that the viewer may see. The owner's ratings are never
// a coach's to see.
import json { Json }
import time { Date }
import server/http { Request }
import server/verbs { Verbs }
import ./access { OwnerOrCoach, Viewer }
import ./calendar { Dates, Day }
import ./effort { Totals }
import ./history { Survey }
import ./means { Mean }
import ./minutes { Interval, Stamp, minute_of }
import ./ratings { Rating }
import ./recorded
import ./state { database, Settings, State }
import ./timeline { MinuteTotals }
import ./usual { Effort, Usual, days_back, usual_of }

pub fn add_routes(edit router: http.Router<Text>) { router.read("GET /days", show_days) }

data LongestStretch { from: Stamp, to: Stamp, minutes: Int, confirmed: Bool }

data DayReply {
  date: Date,
  confirmed: Bool,
  totals: Totals?,
  usual_effort: Mean?,
  percent_of_usual: json.Number?,
  minutes: MinuteTotals,
  longest_stretch: LongestStretch?,
  breaks: List<Interval>,
  soreness: Rating?,
}

DayReply is Json { writes_null = true }

pub data DaysReply is Json { time_zone: Text, min_break_minutes: Int, days: List<DayReply> }

fn show_days(reader: OwnerOrCoach, request: Request, dates: Dates) -> DaysReply {
  now = Clock.now()
  database.read(request, state => days_reply(state, access.viewer_of(reader), dates, now))
}

// Put any new logic here or below, where src/privacy.stet's proof covers it.
pub fn days_reply(state: State, viewer: Viewer, dates: Dates, now: Moment) -> DaysReply {
  zone = state.settings.zone()
  period = calendar.period_of(dates, zone, now).with_days_before(days_back, zone, now)
  survey = history.survey(state, period.span, minute_of(now))
  totals = daily_totals(state, viewer, period.days, survey)
  reply_from(state.settings, period.days, totals, daily_ratings(state, viewer, period.days), survey)
}

fn daily_ratings(state: State, viewer: Viewer, days: [Day]) -> List<Rating?> {
  days.map(day => if viewer is :owner { state.ratings.get(day.date) } else { none })
}

// Hidden totals aren't even worked out, so the time and memory that they'd take tell nothing.
fn daily_totals(state: State, viewer: Viewer, days: [Day], survey: Survey) -> List<Totals?> {
  proved require survey.marks == recorded.marks_in(state, survey.window)
  claim result.size == days.size
  claim every at, day in days {
    if viewer is :owner or (day.is_over and recorded.is_all_reported(state, day.span)) {
      result[at] is some(shown) and recorded.are_totals_of(shown, state, day.span)
    } else {
      result[at] is none
    }
  }

  var totals = List<Totals?>()
  for day in days {
    is_shown = viewer is :owner or survey.is_day_confirmed(day)
    totals.push(if is_shown { history.load_in(state, day.span).totals() } else { none })
  }

  totals
}

// The first `days_back` of `days` aren't listed, and only count toward the usual effort.
fn reply_from(
  settings: Settings,
  days: [Day],
  totals: [Totals?],
  soreness: [Rating?],
  survey: Survey,
) -> DaysReply {
  efforts = List.filled_by(days.size, at => effort_of(days[at], totals[at], survey))
  DaysReply {
    time_zone: settings.time_zone,
    min_break_minutes: settings.min_break_minutes,
    days: List.filled_by(days.size - days_back, first => {
      at = first + days_back
      reply_for(days[at], totals[at], usual_of(efforts[first..at]), soreness[at], survey)
    }),
  }
}

fn effort_of(day: Day, totals: Totals?, survey: Survey) -> Effort {
  if survey.minute_totals(day.span).active == 0 { return :idle }
  if totals is some(shown) { :known(shown.effort) } else { :hidden }
}

fn reply_for(
  day: Day,
  totals: Totals?,
  usual: Usual?,
  soreness: Rating?,
  survey: Survey,
) -> DayReply {
  DayReply {
    date: day.date,
    confirmed: survey.is_day_confirmed(day),
    totals,
    usual_effort: usual?.mean(),
    percent_of_usual: usual?.percent(effort_of(day, totals, survey)).map(it => as_number(it)),
    minutes: survey.minute_totals(day.span),
    longest_stretch: survey.longest_stretch(day.span).map(longest => LongestStretch {
      from: Stamp(longest.from),
      to: Stamp(longest.to),
      minutes: longest.size(),
      confirmed: survey.is_confirmed(longest),
    }),
    breaks: survey.breaks_in(day.span).map(part => Interval(part)),
    soreness,
  }
}

// By itself, an i128 would be sent in quotes.
fn as_number(whole: i128) -> json.Number {
  json.Number.of("{whole}") else panic("an integer's digits are a JSON number")
}
