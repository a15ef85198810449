// The route for daily totals and rest patterns. It's all that a coach can see, so keep the names
// of keys, devices and layouts out of its reply, along with any effort for less than a day. The
// totals of a day that isn't confirmed are such an effort, since each report adds to them. Work any
// other figure out from the totals that the viewer may see. The owner's ratings are never a coach's
// to see.
import json { Json }
import time { Date }
import zone { Zone }
import server/http { Request }
import server/verbs { Verbs }
import ./access { OwnerOrCoach, Viewer }
import ./break_survey { Survey, survey_of }
import ./calendar { Dates, Day }
import ./confirmation { is_day_confirmed, is_stretch_confirmed }
import ./effort { Totals }
import ./loads
import ./means { Mean }
import ./minutes { Interval, Stamp, minute_of }
import ./ratings { Rating }
import ./recorded
import ./state { database, Settings, State }
import ./timeline { MinuteTotals }
import ./usual { Effort, Usual, days_back, usual_of }

pub fn add_routes(edit router: http.Router<Text>) { router.read("GET /days", show_days) }

data LongestStretch { from: Stamp, to: Stamp, minutes: Int, confirmed: Bool }

data DayReply {
  date: Date,
  confirmed: Bool,
  totals: Totals?,
  usual_effort: Mean?,
  percent_of_usual: json.Number?,
  usual_confirmed: Bool,
  minutes: MinuteTotals,
  longest_stretch: LongestStretch?,
  breaks: List<Interval>,
  soreness: Rating?,
}

DayReply is Json { writes_null = true }

pub data DaysReply is Json { time_zone: Text, min_break_minutes: Int, days: List<DayReply> }

fn show_days(reader: OwnerOrCoach, request: Request, dates: Dates) -> DaysReply {
  now = Clock.now()
  database.read(request, state => days_reply(state, access.viewer_of(reader), dates, now))
}

// Whether `week` is the seven days just before `date`.
spec fn is_week_before(week: [Day], date: Date, zone: Zone, now: Moment) -> Bool {
  week.size == 7 and every at, day in week {
    time.days_between(day.date, date) == 7 - at
      and day == calendar.day_of(day.date, zone, minute_of(now))
  }
}

// Whether `usual` has the effort of those of `week` that have an active minute.
spec fn is_usual_of(usual: Usual, state: State, week: [Day]) -> Bool {
  usual.days == week.count(day => recorded.has_active_minute(state, day.span))
    and usual.total == week.sum(day => recorded.charge(state, day.span, :whole, :effort))
}

spec fn are_confirmed(days: [Day], state: State) -> Bool {
  every day in days { recorded.is_day_confirmed(state, day) }
}

// Whether the day's two figures are those of its own totals beside `usual`.
spec fn DayReply.has_figures_of(self, usual: Usual) -> Bool {
  usual.total >= 0
    and usual.days >= 0
    and @usual_effort == means.mean_of(usual.total, usual.days)
    and @totals is some(totals)
    and @percent_of_usual == usual.percent(:known(totals.effort)).map(it => as_number(it))
}

// Put any new logic here or below, where src/privacy.stet's proof covers it.
pub fn days_reply(state: State, viewer: Viewer, dates: Dates, now: Moment) -> DaysReply {
  // Just the dates that were asked for are listed.
  claim if succeeds {
    if calendar.period_of(dates, state.settings.zone(), now) returns asked {
      result.days.size == asked.days.size
        and every at, day in result.days { time.days_between(asked.from, day.date) == at }
    }
  }

  // The owner's figures follow from the day's date and the stored rows, whatever the period is.
  claim if succeeds and viewer is :owner {
    every day in result.days, week: [Day], usual: Usual {
      if is_week_before(week, day.date, state.settings.zone(), now)
          and is_usual_of(usual, state, week) {
        day.has_figures_of(usual)
      }
    }
  }

  // For either viewer, the usual effort is confirmed exactly when each of its days is.
  claim if succeeds {
    every day in result.days, week: [Day] {
      if is_week_before(week, day.date, state.settings.zone(), now) {
        day.usual_confirmed == are_confirmed(week, state)
      }
    }
  }

  zone = state.settings.zone()
  period = calendar.period_of(dates, zone, now).with_days_before(days_back, zone, now)
  survey = survey_of(state, period.span, minute_of(now))
  totals = daily_totals(state, viewer, period.days, survey)
  prove if viewer is :owner { shows_all(state, period.days, totals, survey) }
  prove every first in 0..period.days.size - days_back, week: [Day] {
    if is_week_before(week, period.days[first + days_back].date, zone, now) {
      week == period.days[first..first + days_back]
    }
  }

  reply_from(state.settings, period.days, totals, daily_ratings(state, viewer, period.days), survey)
}

fn daily_ratings(state: State, viewer: Viewer, days: [Day]) -> List<Rating?> {
  claim if viewer is :coach { identical(result, List<Rating?>.filled(days.size, none)) }

  days.map(day => if viewer is :owner { state.ratings.get(day.date) } else { none })
}

// Whether `totals` are just what `viewer` may see of each of `days`.
pub spec fn are_totals_for(viewer: Viewer, totals: [Totals?], state: State, days: [Day]) -> Bool {
  totals.size == days.size and every at, day in days {
    if viewer is :owner or recorded.is_day_confirmed(state, day) {
      totals[at] is some(shown) and recorded.are_totals_of(shown, state, day.span)
    } else {
      totals[at] is none
    }
  }
}

// Hidden totals aren't even worked out, so the time and memory that they'd take tell nothing.
fn daily_totals(state: State, viewer: Viewer, days: [Day], survey: Survey) -> List<Totals?> {
  proved require survey.is_true_of(state)
  claim are_totals_for(viewer, result, state, days)

  var totals = List<Totals?>()
  for day in days {
    is_shown = viewer is :owner or is_day_confirmed(survey, day)
    totals.push(if is_shown { loads.load_in(state, day.span).totals() } else { none })
  }

  totals
}

// Whether `survey` and `totals` are true of `state`, with no day's totals hidden.
spec fn shows_all(state: State, days: [Day], totals: [Totals?], survey: Survey) -> Bool {
  survey.is_true_of(state) and are_totals_for(:owner, totals, state, days)
}

// The first `days_back` of `days` aren't listed, and only count toward the usual effort.
fn reply_from(
  settings: Settings,
  days: [Day],
  totals: [Totals?],
  soreness: [Rating?],
  survey: Survey,
) -> DaysReply {
  claim result.days.size == days.size - days_back
  claim every first, listed in result.days { listed.date == days[first + days_back].date }
  claim every first in 0..result.days.size, state: State, usual: Usual {
    if shows_all(state, days, totals, survey)
        and is_usual_of(usual, state, days[first..first + days_back]) {
      result.days[first].has_figures_of(usual)
    }
  }

  claim every first in 0..result.days.size, state: State {
    if survey.is_true_of(state) {
      result.days[first].usual_confirmed == are_confirmed(days[first..first + days_back], state)
    }
  }

  efforts = List.filled_by(days.size, at => effort_of(days[at], totals[at], survey))
  prove every first in 0..days.size - days_back, state: State, usual: Usual {
    if shows_all(state, days, totals, survey)
        and is_usual_of(usual, state, days[first..first + days_back]) {
      usual.sums_up(efforts[first..first + days_back])
    }
  } by {
    prove every at in 0..days.size {
      efforts[at] is not :hidden
        and (efforts[at] is :known(_)) == recorded.has_active_minute(state, days[at].span)
        and efforts[at].amount() == recorded.charge(state, days[at].span, :whole, :effort)
    }
  }

  confirmed = days.map(day => is_day_confirmed(survey, day))
  DaysReply {
    time_zone: settings.time_zone,
    min_break_minutes: settings.min_break_minutes,
    days: List.filled_by(days.size - days_back, first => {
      at = first + days_back
      usual_confirmed = not confirmed[first..at].has(false)
      reply_for(
        days[at],
        totals[at],
        usual_of(efforts[first..at]),
        usual_confirmed,
        soreness[at],
        survey,
      )
    }),
  }
}

fn effort_of(day: Day, totals: Totals?, survey: Survey) -> Effort {
  claim every state: State {
    if survey.is_true_of(state)
        and totals is some(shown)
        and recorded.are_totals_of(shown, state, day.span) {
      result is not :hidden
        and (result is :known(_)) == recorded.has_active_minute(state, day.span)
        and result.amount() == recorded.charge(state, day.span, :whole, :effort)
    }
  }

  prove every state: State {
    recorded.has_active_minute(state, day.span)
      or recorded.charge(state, day.span, :whole, :effort) == 0
  } by {
    recorded.idle_costs_nothing(state, day.span)
  }

  if survey.minute_totals(day.span).active == 0 { return :idle }
  if totals is some(shown) { :known(shown.effort) } else { :hidden }
}

fn reply_for(
  day: Day,
  totals: Totals?,
  usual: Usual?,
  usual_confirmed: Bool,
  soreness: Rating?,
  survey: Survey,
) -> DayReply {
  claim result.date == day.date and result.usual_confirmed == usual_confirmed
  claim every state: State {
    if survey.is_true_of(state)
        and totals is some(shown)
        and recorded.are_totals_of(shown, state, day.span)
        and usual is some(found) {
      result.has_figures_of(found)
    }
  }

  DayReply {
    date: day.date,
    confirmed: is_day_confirmed(survey, day),
    totals,
    usual_effort: usual?.mean(),
    percent_of_usual: usual?.percent(effort_of(day, totals, survey)).map(it => as_number(it)),
    usual_confirmed,
    minutes: survey.minute_totals(day.span),
    longest_stretch: survey.longest_stretch(day.span).map(longest => LongestStretch {
      from: Stamp(longest.from),
      to: Stamp(longest.to),
      minutes: longest.size(),
      confirmed: is_stretch_confirmed(survey, longest),
    }),
    breaks: survey.breaks_in(day.span).map(part => Interval(part)),
    soreness,
  }
}

// By itself, an i128 would be sent in quotes.
fn as_number(whole: i128) -> json.Number {
  json.Number.of("{whole}") else panic("an integer's digits are a JSON number")
}
