// The route that replays recorded counts under a proposed layout.
import error
import json { Json }
import time { Date }
import server/http { Request, Response }
import server/verbs { Verbs }
import ./access { Owner }
import ./breakdown { Breakdown, Top, breakdown_of }
import ./calendar { Dates, Day, Period }
import ./confirmation { is_period_confirmed }
import ./effort { Load, Usage }
import ./layouts { Layout }
import ./recorded
import ./state { database, Name, State }
import ./strokes { Stroke }
import ./usage { usages_in }

pub fn add_routes(edit router: http.Router<Text>) {
  // Trying a layout saves nothing.
  claim before http.Router.adds(_, route, _) { not route.writes }

  router.read("GET /replay", show_replay)
}

// With a `device`, the others keep the layouts that they had.
data Proposal is http.Query { layout: Name, device: Name? }

data DayReply { date: Date, recorded: Int, proposed: Int }

// `change` is negative if the proposed layout would have taken less effort.
data ReplayReply is Json {
  from: Date,
  to: Date,
  confirmed: Bool,
  change: Int,
  days: List<DayReply>,
  recorded: Breakdown,
  proposed: Breakdown,
}

// The keys that the proposed layout would have to place.
data MissingKeys { keys: Set<Text> }

data Refusal is Json { error: Text, message: Text }

const max_keys_named = 20

// This isn't an error.Error, whose message may be logged, and has a key such as \ escaped.
fn MissingKeys.response(self) -> Response {
  names = @keys.keys().sorted().first_items(max_keys_named).join(", ")
  more = if @keys.size > max_keys_named { ", and more" } else { "" }
  message = "the proposed layout lacks keys that were pressed: {names}{more}"
  http.json(409, json.encode(Refusal { error: "missing_keys", message }))
}

fn show_replay(_: Owner, request: Request, proposal: Proposal, dates: Dates, top: Top) -> Response {
  now = Clock.now()
  reply = database.read(request, state => {
    layout = state.layouts.get(proposal.layout) else fail error.new(404, code: "unknown_layout")
    if proposal.device is some(name) and not state.devices.has(name) {
      fail error.new(404, code: "unknown_device")
    }

    period = calendar.period_of(dates, state.settings.zone(), now)
    replay_reply(state, period, layout, proposal.device, top.limit)
  }) catch MissingKeys(missing) {
    return missing.response()
  }

  http.json_of(200, reply)
}

// Whether `layout` lacks a key that had a finger on one of `days`, on a device that's being
// changed.
spec fn is_missing(key: Text, state: State, days: [Day], layout: Layout, device: Text?) -> Bool {
  not layout.keys.has(key) and days.any(day => recorded.had_finger(state, device, day.span, key))
}

fn replay_reply(
  state: State,
  period: Period,
  layout: Layout,
  device: Text?,
  limit: Size,
) -> ReplayReply {
  // No key that had a finger is priced as unplaced, and nothing else is refused.
  claim succeeds == every key: Text { not is_missing(key, state, period.days, layout, device) }
  claim if fails MissingKeys { keys } {
    every key: Text {
      keys.has(key) == is_missing(key, state, period.days, layout, device)
    }
  }

  var actual = Load(), proposed = Load(), days = List<DayReply>(), missing = Set<Text>()
  for done, day in period.days {
    invariant every key: Text {
      missing.has(key) == is_missing(key, state, period.days[..done], layout, device)
    }

    usages = usages_in(state, day.span)
    missing.add_all(keys_lost(usages, layout, device))
    days.push(DayReply {
      date: day.date,
      recorded: actual.add_usages(usages, state.weights),
      proposed: proposed.add_usages(replayed(usages, layout, device), state.weights),
    })
  }

  if not missing.is_empty() { fail MissingKeys { keys: missing } }
  ReplayReply {
    from: period.from,
    to: period.to,
    confirmed: is_period_confirmed(state, period),
    change: proposed.total - actual.total,
    days,
    recorded: breakdown_of(actual, limit),
    proposed: breakdown_of(proposed, limit),
  }
}

// The keys that had a finger when they were pressed, and would have none under `layout`.
fn keys_lost(usages: [Usage], layout: Layout, device: Text?) -> Set<Text> {
  claim every key: Text {
    result.has(key) == (not layout.keys.has(key) and effort.had_finger(usages, device, key))
  }

  var lost = Set<Text>()
  for done, usage in usages {
    invariant every key: Text {
      lost.has(key) == (not layout.keys.has(key) and effort.had_finger(usages[..done], device, key))
    }

    if device is none or device == usage.device { lost.add_all(keys_lost_from(usage, layout)) }
  }

  lost
}

fn keys_lost_from(usage: Usage, layout: Layout) -> Set<Text> {
  claim every key: Text {
    result.has(key) == (usage.had_finger(key) and not layout.keys.has(key))
  }

  var lost = Set<Text>()
  for stroke, _ in usage.counts {
    invariant every key: Text {
      lost.has(key)
        == (usage.layout.keys.has(key) and not layout.keys.has(key) and any done: Stroke {
          usage.counts.has(done) and not _rest.has(done) and done.presses(key)
        })
    }

    pressed = stroke.held_keys() + [stroke.key]
    lost.extend(pressed.filter(key => usage.layout.keys.has(key) and not layout.keys.has(key)))
  }

  lost
}

fn replayed(usages: [Usage], layout: Layout, device: Text?) -> List<Usage> {
  // The same strokes are priced, and only the chosen device's layout differs.
  claim result.size == usages.size
  claim every at, usage in usages {
    is_chosen = device is none or device == usage.device
    identical(result[at], Usage { ..usage, layout: if is_chosen { layout } else { usage.layout } })
  }

  usages.map(usage => {
    if device is none or device == usage.device { Usage { ..usage, layout } } else { copy usage }
  })
}
