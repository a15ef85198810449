// The route that compares the days on which a hand was sore with those on which it was easy.
import json { Json }
import time { Date }
import server/http { Request }
import server/verbs { Verbs }
import ./access { Owner }
import ./calendar { Dates }
import ./history
import ./minutes { minute_of }
import ./pairing { LeftOut, Pair, Question }
import ./state { database, State }

pub fn add_routes(edit router: http.Router<Text>) { router.read("GET /strain", show_strain) }

data GroupReply { dates: List<Date> }

data StrainReply is Json {
  from: Date,
  to: Date,
  left_out: List<LeftOut>,
  sore: GroupReply,
  easy: GroupReply,
}

fn show_strain(_: Owner, request: Request, question: Question, dates: Dates) -> StrainReply {
  now = Clock.now()
  database.read(request, state => strain_reply(state, question, dates, now))
}

fn strain_reply(state: State, question: Question, dates: Dates, now: Moment) -> StrainReply {
  zone = state.settings.zone()
  period = calendar.period_of(dates, zone, now)
  earlier = period.earlier_by(question.lag, zone, now)
  survey = history.survey(state, earlier.span, minute_of(now))
  groups = pairing.groups_of(state, question, period.days, earlier.days, survey)
  StrainReply {
    from: period.from,
    to: period.to,
    left_out: groups.left_out,
    sore: group_reply(groups.sore),
    easy: group_reply(groups.easy),
  }
}

fn group_reply(pairs: [Pair]) -> GroupReply { GroupReply { dates: pairs.map(pair => pair.date) } }
