// The routes that show the owner where the strain comes from.
import json { Json }
import time { Date }
import server/http { Request }
import server/verbs { Verbs }
import ./access { Owner }
import ./break_survey { Survey, survey_of }
import ./breakdown { Breakdown, Line, Top, breakdown_of, top_shortcuts }
import ./calendar { Dates }
import ./confirmation { is_period_confirmed, is_stretch_confirmed }
import ./effort { Load, Totals }
import ./loads
import ./minutes { Stamp, minute_of }
import ./spans { Span }
import ./state { database }

pub fn add_routes(edit router: http.Router<Text>) {
  router.read("GET /load", show_load)
  router.read("GET /stretches", show_stretches)
}

data LoadReply is Json { from: Date, to: Date, confirmed: Bool, load: Breakdown }

fn show_load(_: Owner, request: Request, dates: Dates, top: Top) -> LoadReply {
  now = Clock.now()
  database.read(request, state => {
    period = calendar.period_of(dates, state.settings.zone(), now)
    LoadReply {
      from: period.from,
      to: period.to,
      confirmed: is_period_confirmed(state, period),
      load: breakdown_of(loads.load_in(state, period.span), top.limit),
    }
  })
}

const shortcuts_per_stretch = 3

data StretchReply {
  from: Stamp,
  to: Stamp,
  minutes: Int,
  active_minutes: Int,
  confirmed: Bool,
  totals: Totals,
  devices: List<Text>,
  shortcuts: List<Line>,
}

// `count` is how many stretches there are, including those beyond the limit. Until the period is
// `confirmed`, some may be missing. Until `ranking_confirmed`, one may still grow past its ends.
data StretchesReply is Json {
  from: Date,
  to: Date,
  confirmed: Bool,
  ranking_confirmed: Bool,
  count: Int,
  stretches: List<StretchReply>,
}

fn show_stretches(_: Owner, request: Request, dates: Dates, top: Top) -> StretchesReply {
  now = Clock.now()
  database.read(request, state => {
    period = calendar.period_of(dates, state.settings.zone(), now)
    survey = survey_of(state, period.span, minute_of(now))

    // A Load is large, so only the total is kept for the ranking.
    efforts = loads.efforts_of(state, survey.stretches, survey.window)
    hardest = List
      .filled_by(efforts.size, at => (efforts[at], survey.stretches[at]))
      .sorted_by(((total, _)) => -total)
    confirmed = is_period_confirmed(state, period)
    StretchesReply {
      from: period.from,
      to: period.to,
      confirmed,
      ranking_confirmed: confirmed and survey.stretches.all(it => is_stretch_confirmed(survey, it)),
      count: hardest.size,
      stretches: hardest.first_items(top.limit).map(((_, stretch)) => {
        stretch_reply(stretch, loads.load_in(state, stretch), survey)
      }),
    }
  })
}

fn stretch_reply(stretch: Span, load: Load, survey: Survey) -> StretchReply {
  StretchReply {
    from: Stamp(stretch.from),
    to: Stamp(stretch.to),
    minutes: stretch.size(),
    active_minutes: survey.minute_totals(stretch).active,
    confirmed: is_stretch_confirmed(survey, stretch),
    totals: load.totals(),
    devices: load.by_device.keys(),
    shortcuts: top_shortcuts(load, shortcuts_per_stretch),
  }
}
