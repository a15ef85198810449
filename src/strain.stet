// The route that compares the days on which a hand was sore with those on which it was easy.
import json { Json }
import time { Date }
import server/http { Request }
import server/verbs { Verbs }
import ./access { Owner }
import ./breakdown { Top }
import ./calendar { Dates }
import ./comparison { Comparison, Line }
import ./effort { Load }
import ./history { Survey }
import ./layouts { Hand }
import ./means { Mean, mean_of }
import ./minutes { minute_of }
import ./pairing { LeftOut, Pair, Question }
import ./state { database, State }
import ./usage { usages_in }

pub fn add_routes(edit router: http.Router<Text>) { router.read("GET /strain", show_strain) }

data GroupReply {
  dates: List<Date>,
  effort: Mean?,
  active_minutes: Mean?,
  breaks: Mean?,
  longest_stretch: Mean?,
}

GroupReply is Json { writes_null = true }

data StrainReply is Json {
  from: Date,
  to: Date,
  left_out: List<LeftOut>,
  sore: GroupReply,
  easy: GroupReply,
  fingers: List<Line>,
  devices: List<Line>,
  shortcuts: List<Line>,
  keys: List<Line>,  // with the mouse buttons
}

fn show_strain(
  _: Owner,
  request: Request,
  question: Question,
  dates: Dates,
  top: Top,
) -> StrainReply {
  now = Clock.now()
  database.read(request, state => strain_reply(state, question, dates, top.limit, now))
}

fn strain_reply(
  state: State,
  question: Question,
  dates: Dates,
  limit: Size,
  now: Moment,
) -> StrainReply {
  zone = state.settings.zone()
  period = calendar.period_of(dates, zone, now)
  earlier = period.earlier_by(question.lag, zone, now)
  survey = history.survey(state, earlier.span, minute_of(now))
  groups = pairing.groups_of(state, question, period.days, earlier.days, survey)
  (sore, easy) = (load_on(state, groups.sore), load_on(state, groups.easy))
  compared = Comparison {
    hand: question.hand,
    sore_days: groups.sore.size,
    easy_days: groups.easy.size,
  }

  shortcuts = compared.ranking(sore.by_stroke, easy.by_stroke, stroke => {
    if stroke.kind() is :shortcut { stroke.name() } else { none }
  })

  keys = compared.ranking(sore.by_stroke, easy.by_stroke, stroke => {
    if stroke.kind() is :shortcut { none } else { stroke.name() }
  })

  StrainReply {
    from: period.from,
    to: period.to,
    left_out: groups.left_out,
    sore: group_reply(groups.sore, sore, question.hand, survey),
    easy: group_reply(groups.easy, easy, question.hand, survey),
    fingers: compared.ranking(sore.by_finger, easy.by_finger, finger => finger?.name),
    devices: compared.ranking(sore.by_device, easy.by_device, device => copy device),
    shortcuts: shortcuts.first_items(limit),
    keys: keys.first_items(limit),
  }
}

// All that was pressed on the paired days.
fn load_on(state: State, pairs: [Pair]) -> Load {
  var load = Load()
  for pair in pairs {
    _ = load.add_usages(usages_in(state, pair.day.span), state.weights)
  }

  load
}

fn group_reply(pairs: [Pair], load: Load, hand: Hand, survey: Survey) -> GroupReply {
  days = pairs.map(pair => pair.day.span)
  GroupReply {
    dates: pairs.map(pair => pair.date),
    effort: mean_of(load.effort_of(hand), days.size),
    active_minutes: mean_of(days.sum(day => survey.minute_totals(day).active), days.size),
    breaks: mean_of(days.sum(day => survey.breaks_in(day).size), days.size),
    longest_stretch: mean_of(
      days.sum(day => survey.longest_stretch(day)?.size() else 0),
      days.size,
    ),
  }
}
