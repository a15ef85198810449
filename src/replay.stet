// The route that replays recorded counts under a proposed layout.
import error
import json { Json }
import time { Date }
import server/http { Request }
import server/verbs { Verbs }
import ./access { Owner }
import ./breakdown { Breakdown, Top, breakdown_of }
import ./calendar { Dates }
import ./effort { Load, Usage }
import ./history
import ./layouts { Layout }
import ./state { database, Name }
import ./usage { usages_in }

pub fn add_routes(edit router: http.Router<Text>) {
  // Trying a layout saves nothing.
  claim before http.Router.adds(_, route, _) { not route.writes }

  router.read("GET /replay", show_replay)
}

// With a `device`, the others keep the layouts that they had.
data Proposal is http.Query { layout: Name, device: Name? }

data DayReply { date: Date, recorded: Int, proposed: Int }

// `change` is negative if the proposed layout would have taken less effort.
data ReplayReply is Json {
  from: Date,
  to: Date,
  confirmed: Bool,
  change: Int,
  days: List<DayReply>,
  recorded: Breakdown,
  proposed: Breakdown,
}

fn show_replay(
  _: Owner,
  request: Request,
  proposal: Proposal,
  dates: Dates,
  top: Top,
) -> ReplayReply {
  now = Clock.now()
  database.read(request, state => {
    layout = state.layouts.get(proposal.layout) else fail error.new(404, code: "unknown_layout")
    if proposal.device is some(name) and not state.devices.has(name) {
      fail error.new(404, code: "unknown_device")
    }

    period = calendar.period_of(dates, state.settings.zone(), now)
    var recorded = Load(), proposed = Load(), days = List<DayReply>()
    for day in period.days {
      usages = usages_in(state, day.span)
      days.push(DayReply {
        date: day.date,
        recorded: recorded.add_usages(usages, state.weights),
        proposed: proposed.add_usages(replayed(usages, layout, proposal.device), state.weights),
      })
    }

    ReplayReply {
      from: period.from,
      to: period.to,
      confirmed: history.is_confirmed(state, period),
      change: proposed.total - recorded.total,
      days,
      recorded: breakdown_of(recorded, top.limit),
      proposed: breakdown_of(proposed, top.limit),
    }
  })
}

fn replayed(usages: [Usage], layout: Layout, device: Text?) -> List<Usage> {
  // The same strokes are priced, and only the chosen device's layout differs.
  claim result.size == usages.size
  claim every at, usage in usages {
    is_chosen = device is none or device == usage.device
    identical(result[at], Usage { ..usage, layout: if is_chosen { layout } else { usage.layout } })
  }

  usages.map(usage => {
    if device is none or device == usage.device { Usage { ..usage, layout } } else { copy usage }
  })
}
