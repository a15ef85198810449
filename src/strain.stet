// The route that compares the days on which a hand was sore with those on which it was easy.
import json { Json }
import time { Date }
import server/http { Request }
import server/verbs { Verbs }
import ./access { Owner }
import ./break_survey { Survey, survey_of }
import ./breakdown { Top }
import ./calendar { Dates, Period }
import ./comparison { Comparison, Line }
import ./effort { Load }
import ./layouts { Hand }
import ./means { Mean, mean_of }
import ./minutes { minute_of }
import ./pairing { Fate, Groups, LeftOut, Pair, Question }
import ./pricing { Figure, Part }
import ./recorded
import ./state { database, State }
import ./usage { usages_in }

pub fn add_routes(edit router: http.Router<Text>) { router.read("GET /strain", show_strain) }

data GroupReply {
  dates: List<Date>,
  effort: Mean?,
  unplaced: Mean?,
  active_minutes: Mean?,
  breaks: Mean?,
  longest_stretch: Mean?,
}

GroupReply is Json { writes_null = true }

data StrainReply is Json {
  from: Date,
  to: Date,
  left_out: List<LeftOut>,
  sore: GroupReply,
  easy: GroupReply,
  fingers: List<Line>,
  devices: List<Line>,
  shortcuts: List<Line>,
  keys: List<Line>,  // with the mouse buttons
}

// How often `date` is listed as having met `fate`.
spec fn StrainReply.times(self, date: Date, fate: Fate) -> Int {
  match fate {
    :sore => @sore.dates.count(it => it == date)
    :easy => @easy.dates.count(it => it == date)
    :left_out(reason) => @left_out.count(it => it.date == date and it.reason == reason)
  }
}

fn show_strain(
  _: Owner,
  request: Request,
  question: Question,
  dates: Dates,
  top: Top,
) -> StrainReply {
  now = Clock.now()
  database.read(request, state => strain_reply(state, question, dates, top.limit, now))
}

fn strain_reply(
  state: State,
  question: Question,
  dates: Dates,
  limit: Size,
  now: Moment,
) -> StrainReply {
  // Each of the hand's ratings in the period is listed once, and nothing else is.
  claim if succeeds {
    every date: Date {
      is_rated = state.ratings.row(date)?.score_of(question.hand) is not none
      result.sore.dates.count(it => it == date)
          + result.easy.dates.count(it => it == date)
          + result.left_out.count(it => it.date == date)
        == if is_rated and result.from <= date <= result.to { 1 } else { 0 }
    }
  }

  // Where it's listed depends on its score, and on the day that's `lag` days before it.
  claim if succeeds {
    every date: Date, paired: Date, fate: Fate {
      if result.times(date, fate) > 0 and time.days_between(paired, date) == question.lag {
        day = calendar.day_of(paired, state.settings.zone(), minute_of(now))
        pairing.fate_of(state, question, date, day) == fate
      }
    }
  }

  zone = state.settings.zone()
  period = calendar.period_of(dates, zone, now)
  earlier = period.earlier_by(question.lag, zone, now)
  survey = survey_of(state, earlier.span, minute_of(now))
  groups = pairing.groups_of(state, question, period, earlier, survey)
  prove every date: Date {
    groups.left_out.count(it => it.date == date)
      == groups.times(date, :left_out(:unconfirmed))
        + groups.times(date, :left_out(:untracked))
        + groups.times(date, :left_out(:no_layout))
  }

  prove every date: Date {
    is_rated = state.ratings.row(date)?.score_of(question.hand) is not none
    groups.times(date, :sore)
        + groups.times(date, :easy)
        + groups.times(date, :left_out(:unconfirmed))
        + groups.times(date, :left_out(:untracked))
        + groups.times(date, :left_out(:no_layout))
      == if is_rated and period.from <= date <= period.to { 1 } else { 0 }
  }

  prove every date: Date, paired: Date {
    at = time.days_between(period.from, date)
    if 0 <= at < period.days.size and time.days_between(paired, date) == question.lag {
      earlier.days[at].date == paired
    }
  }

  prove every date: Date, paired: Date, fate: Fate {
    if groups.times(date, fate) > 0 and time.days_between(paired, date) == question.lag {
      pairing.fate_of(state, question, date, calendar.day_of(paired, zone, minute_of(now))) == fate
    }
  }

  reply_for(state, question.hand, period, groups, survey, limit)
}

fn reply_for(
  state: State,
  hand: Hand,
  period: Period,
  groups: Groups,
  survey: Survey,
  limit: Size,
) -> StrainReply {
  claim result.from == period.from and result.to == period.to and result.left_out == groups.left_out
  claim every date: Date, fate: Fate { result.times(date, fate) == groups.times(date, fate) }

  (sore, easy) = (load_on(state, groups.sore), load_on(state, groups.easy))
  compared = Comparison { hand, sore_days: groups.sore.size, easy_days: groups.easy.size }

  shortcuts = compared.ranking(sore.by_stroke, easy.by_stroke, stroke => {
    if stroke.kind() is :shortcut { stroke.name() } else { none }
  })

  keys = compared.ranking(sore.by_stroke, easy.by_stroke, stroke => {
    if stroke.kind() is :shortcut { none } else { stroke.name() }
  })

  StrainReply {
    from: period.from,
    to: period.to,
    left_out: groups.left_out,
    sore: group_reply(groups.sore, sore, hand, survey),
    easy: group_reply(groups.easy, easy, hand, survey),
    fingers: compared.ranking(sore.by_finger, easy.by_finger, finger => finger?.name),
    devices: compared.ranking(sore.by_device, easy.by_device, device => copy device),
    shortcuts: shortcuts.first_items(limit),
    keys: keys.first_items(limit),
  }
}

// All that was pressed on the paired days.
fn load_on(state: State, pairs: [Pair]) -> Load {
  claim every part: Part, figure: Figure {
    result.shows(part, figure)
      == pairs.sum(pair => recorded.charge(state, pair.day.span, part, figure))
  }

  var load = Load()
  for pair in pairs {
    _ = load.add_usages(usages_in(state, pair.day.span), state.weights)
  }

  load
}

fn group_reply(pairs: [Pair], load: Load, hand: Hand, survey: Survey) -> GroupReply {
  claim every date: Date {
    result.dates.count(it => it == date) == pairs.count(it => it.date == date)
  }

  days = pairs.map(pair => pair.day.span)
  GroupReply {
    dates: pairs.map(pair => pair.date),
    effort: mean_of(load.effort_of(hand), days.size),
    unplaced: mean_of(load.effort_of(none), days.size),
    active_minutes: mean_of(days.sum(day => survey.minute_totals(day).active), days.size),
    breaks: mean_of(days.sum(day => survey.breaks_in(day).size), days.size),
    longest_stretch: mean_of(
      days.sum(day => survey.longest_stretch(day)?.size() else 0),
      days.size,
    ),
  }
}
