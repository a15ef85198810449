// The route that replays recorded counts under a proposed layout.
import error
import json { Json }
import time { Date }
import server/http { Request }
import server/verbs { Verbs }
import ./access { Owner }
import ./breakdown { Breakdown, Top, breakdown_of }
import ./calendar { Dates, Day, Period }
import ./effort { Load, Usage }
import ./history
import ./layouts { Layout }
import ./recorded
import ./state { database, Name, State }
import ./usage { usages_in }

pub fn add_routes(edit router: http.Router<Text>) {
  // Trying a layout saves nothing.
  claim before http.Router.adds(_, route, _) { not route.writes }

  router.read("GET /replay", show_replay)
}

// With a `device`, the others keep the layouts that they had.
data Proposal is http.Query { layout: Name, device: Name? }

data DayReply { date: Date, recorded: Int, proposed: Int }

// `change` is negative if the proposed layout would have taken less effort.
data ReplayReply is Json {
  from: Date,
  to: Date,
  confirmed: Bool,
  change: Int,
  days: List<DayReply>,
  recorded: Breakdown,
  proposed: Breakdown,
}

fn show_replay(
  _: Owner,
  request: Request,
  proposal: Proposal,
  dates: Dates,
  top: Top,
) -> ReplayReply {
  now = Clock.now()
  database.read(request, state => {
    layout = state.layouts.get(proposal.layout) else fail error.new(404, code: "unknown_layout")
    if proposal.device is some(name) and not state.devices.has(name) {
      fail error.new(404, code: "unknown_device")
    }

    period = calendar.period_of(dates, state.settings.zone(), now)
    replay_reply(state, period, layout, proposal.device, top.limit)
  })
}

// Whether `key` had a finger when it was pressed on one of `days`, on a device that's being
// changed.
spec fn is_needed(key: Text, state: State, days: [Day], device: Text?) -> Bool {
  any day in days, (name, found) in state.devices.entries() {
    (device is none or device == name) and recorded.had_finger(state, name, found, day.span, key)
  }
}

fn replay_reply(
  state: State,
  period: Period,
  layout: Layout,
  device: Text?,
  limit: Size,
) -> ReplayReply {
  // No key that had a finger is priced as unplaced.
  claim if succeeds {
    every key: Text {
      if is_needed(key, state, period.days, device) { layout.keys.has(key) }
    }
  }

  var actual = Load(), proposed = Load(), days = List<DayReply>()
  for day in period.days {
    usages = usages_in(state, day.span)
    days.push(DayReply {
      date: day.date,
      recorded: actual.add_usages(usages, state.weights),
      proposed: proposed.add_usages(replayed(usages, layout, device), state.weights),
    })
  }

  ReplayReply {
    from: period.from,
    to: period.to,
    confirmed: history.is_confirmed(state, period),
    change: proposed.total - actual.total,
    days,
    recorded: breakdown_of(actual, limit),
    proposed: breakdown_of(proposed, limit),
  }
}

fn replayed(usages: [Usage], layout: Layout, device: Text?) -> List<Usage> {
  // The same strokes are priced, and only the chosen device's layout differs.
  claim result.size == usages.size
  claim every at, usage in usages {
    is_chosen = device is none or device == usage.device
    identical(result[at], Usage { ..usage, layout: if is_chosen { layout } else { usage.layout } })
  }

  usages.map(usage => {
    if device is none or device == usage.device { Usage { ..usage, layout } } else { copy usage }
  })
}
