// The route for daily totals and rest patterns. It's all that a coach can see, so keep the names
// of keys, devices and layouts out of its reply, along with any effort for less than a day.
// src/visible_days.stet decides what the viewer may know, and every figure is worked out from that.
part proofs/days

import json { Json }
import time { Date }
import zone { Zone }
import server/http { Request }
import server/verbs { Verbs }
import ./access { OwnerOrCoach, Viewer }
import ./break_survey { Survey, survey_of }
import ./calendar { Dates, Day }
import ./confirmation { is_stretch_confirmed }
import ./effort { Totals }
import ./means { Mean }
import ./minutes { Interval, Stamp, minute_of }
import ./ratings { Rating }
import ./recorded
import ./state { database, Settings, State }
import ./timeline { MinuteTotals }
import ./usual { Usual, days_back, usual_of }
import ./visible_days { VisibleDay, visible_to }

pub fn add_routes(edit router: http.Router<Text>) { router.read("GET /days", show_days) }

data LongestStretch { from: Stamp, to: Stamp, minutes: Int, confirmed: Bool }

data DayReply {
  date: Date,
  confirmed: Bool,
  totals: Totals?,
  usual_effort: Mean?,
  percent_of_usual: json.Number?,
  usual_confirmed: Bool,
  minutes: MinuteTotals,
  longest_stretch: LongestStretch?,
  breaks: List<Interval>,
  soreness: Rating?,
}

DayReply is Json { writes_null = true }

pub data DaysReply is Json { time_zone: Text, min_break_minutes: Int, days: List<DayReply> }

fn show_days(reader: OwnerOrCoach, request: Request, dates: Dates) -> DaysReply {
  now = Clock.now()
  database.read(request, state => days_reply(state, access.viewer_of(reader), dates, now))
}

// Put any new logic here or below, where src/privacy.stet's proof covers it.
pub fn days_reply(state: State, viewer: Viewer, dates: Dates, now: Moment) -> DaysReply {
  // Just the dates that were asked for are listed.
  claim if succeeds {
    if calendar.period_of(dates, state.settings.zone(), now) returns asked {
      result.days.size == asked.days.size
        and every at, day in result.days { time.days_between(asked.from, day.date) == at }
    }
  }

  // The owner's figures follow from the day's date and the stored rows, whatever the period is.
  claim if succeeds and viewer is :owner {
    every day in result.days, week: [Day], usual: Usual {
      if is_week_before(week, day.date, state.settings.zone(), now)
          and is_usual_of(usual, state, week) {
        day.has_figures_of(usual)
      }
    }
  }

  // For either viewer, the usual effort is confirmed exactly when each of its days is.
  claim if succeeds {
    every day in result.days, week: [Day] {
      if is_week_before(week, day.date, state.settings.zone(), now) {
        day.usual_confirmed == are_confirmed(week, state)
      }
    }
  }

  zone = state.settings.zone()
  period = calendar.period_of(dates, zone, now).with_days_before(days_back, zone, now)
  survey = survey_of(state, period.span, minute_of(now))
  visible = visible_to(viewer, state, period.days, survey)
  proof each_week_comes_just_before(period, zone, now)
  proof each_week_is_as_stored(viewer, visible, state, period.days)
  reply_from(state.settings, visible, survey)
}

// The reply is made without the store or the viewer, so it can't show what's been hidden. The first
// `days_back` of `visible` come before the period, and only count toward the usual effort.
fn reply_from(settings: Settings, visible: [VisibleDay], survey: Survey) -> DaysReply {
  claim result.days.size == visible.size - days_back
  claim every first, listed in result.days { listed.date == visible[first + days_back].day.date }
  claim every first in 0..result.days.size {
    result.days[first].follows_from(visible[first + days_back], visible[first..first + days_back])
  }

  DaysReply {
    time_zone: settings.time_zone,
    min_break_minutes: settings.min_break_minutes,
    days: List.filled_by(visible.size - days_back, first => {
      week_before = visible[first..first + days_back]
      reply_for(visible[first + days_back], week_before, survey)
    }),
  }
}

fn reply_for(visible: VisibleDay, week_before: [VisibleDay], survey: Survey) -> DayReply {
  claim result.date == visible.day.date and result.follows_from(visible, week_before)

  span = visible.day.span
  usual = usual_of(week_before)
  DayReply {
    date: visible.day.date,
    confirmed: visible.is_confirmed,
    totals: visible.totals,
    usual_effort: usual?.mean(),
    percent_of_usual: usual?.percent(visible.effort).map(it => as_number(it)),
    usual_confirmed: usual?.is_confirmed else false,  // Only an unconfirmed day is ever hidden.
    minutes: survey.minute_totals(span),
    longest_stretch: survey.longest_stretch(span).map(longest => LongestStretch {
      from: Stamp(longest.from),
      to: Stamp(longest.to),
      minutes: longest.size(),
      confirmed: is_stretch_confirmed(survey, longest),
    }),
    breaks: survey.breaks_in(span).map(part => Interval(part)),
    soreness: visible.soreness,
  }
}

// By itself, an i128 would be sent in quotes.
fn as_number(whole: i128) -> json.Number {
  json.Number.of("{whole}") else panic("an integer's digits are a JSON number")
}

// Whether `week` is the seven days just before `date`.
spec fn is_week_before(week: [Day], date: Date, zone: Zone, now: Moment) -> Bool {
  week.size == 7 and every at, day in week {
    time.days_between(day.date, date) == 7 - at
      and day == calendar.day_of(day.date, zone, minute_of(now))
  }
}

// Whether `usual` has the effort of those of `week` that have an active minute, and is confirmed if
// all of them are.
spec fn is_usual_of(usual: Usual, state: State, week: [Day]) -> Bool {
  usual.days == week.count(day => recorded.has_active_minute(state, day.span))
    and usual.total == week.sum(day => recorded.charge(state, day.span, :whole, :effort))
    and usual.is_confirmed == are_confirmed(week, state)
}

spec fn are_confirmed(days: [Day], state: State) -> Bool {
  every day in days { recorded.is_day_confirmed(state, day) }
}

// Whether the day's two figures are those of its own totals beside `usual`.
spec fn DayReply.has_figures_of(self, usual: Usual) -> Bool {
  usual.total >= 0
    and usual.days >= 0
    and @usual_effort == means.mean_of(usual.total, usual.days)
    and @totals is some(totals)
    and @percent_of_usual == usual.percent(:known(totals.effort)).map(it => as_number(it))
}
