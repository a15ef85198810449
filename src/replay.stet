// The route that replays recorded counts under a proposed layout.
import error
import json { Json }
import time { Date }
import server/http { Request, Response }
import server/verbs { Verbs }
import ./access { Owner }
import ./breakdown { Breakdown, Top, breakdown_of }
import ./calendar { Dates, Day, Period }
import ./confirmation { is_period_confirmed }
import ./effort { Load, Usage }
import ./layouts { Layout }
import ./recorded
import ./state { database, Name, State }
import ./strokes { Stroke }
import ./usage { usages_in }

pub fn add_routes(edit router: http.Router<Text>) {
  // Trying a layout saves nothing.
  claim before http.Router.adds(_, route, _) { not route.writes }

  router.read("GET /replay", show_replay)
}

data SentProposal is http.Query { layout: Name, device: Name? }

// A layout to try. With a `device`, the others keep the layouts that they had.
data Proposal { layout: Layout, device: Text? }

fn proposal_of(state: State, sent: SentProposal) -> Proposal {
  layout = state.layouts.get(sent.layout) else fail error.new(404, code: "unknown_layout")
  if sent.device is some(name) and not state.devices.has(name) {
    fail error.new(404, code: "unknown_device")
  }

  Proposal { layout, device: sent.device }
}

fn Proposal.applies_to(self, usage: Usage) -> Bool { @device is none or @device == usage.device }

data DayReply { date: Date, recorded: Int, proposed: Int }

// `change` is negative if the proposed layout would have taken less effort.
data ReplayReply is Json {
  from: Date,
  to: Date,
  confirmed: Bool,
  change: Int,
  days: List<DayReply>,
  recorded: Breakdown,
  proposed: Breakdown,
}

// Why a replay is refused. A key is missing if the proposed layout lacks it, though it had a finger
// when it was pressed on a device that's being changed.
data MissingKeys { keys: Set<Text> }

data Refusal is Json { error: Text, message: Text }

const max_keys_named = 20

// The keys have to be named as they're spelled, and stay out of the log. An error.Error would
// escape a key such as \, and might be logged, so this builds the response itself.
fn MissingKeys.response(self) -> Response {
  names = @keys.keys().sorted().first_items(max_keys_named).join(", ")
  more = if @keys.size > max_keys_named { ", and more" } else { "" }
  message = "the proposed layout lacks keys that were pressed: {names}{more}"
  http.json(409, json.encode(Refusal { error: "missing_keys", message }))
}

fn show_replay(_: Owner, request: Request, sent: SentProposal, dates: Dates, top: Top) -> Response {
  now = Clock.now()
  reply = database.read(request, state => {
    proposal = proposal_of(state, sent)
    period = calendar.period_of(dates, state.settings.zone(), now)
    replay_reply(state, period, proposal, top.limit)
  }) catch MissingKeys(missing) {
    return missing.response()
  }

  http.json_of(200, reply)
}

// Whether `key` is missing, going by the stored minutes of `days`.
spec fn is_missing(key: Text, state: State, days: [Day], proposal: Proposal) -> Bool {
  not proposal.layout.keys.has(key)
    and days.any(day => recorded.had_finger(state, proposal.device, day.span, key))
}

fn replay_reply(state: State, period: Period, proposal: Proposal, limit: Size) -> ReplayReply {
  // No key that had a finger is priced as unplaced, and nothing else is refused.
  claim succeeds == every key: Text { not is_missing(key, state, period.days, proposal) }
  claim if fails MissingKeys { keys } {
    every key: Text {
      keys.has(key) == is_missing(key, state, period.days, proposal)
    }
  }

  var actual = Load(), proposed = Load(), days = List<DayReply>(), missing = Set<Text>()
  for done, day in period.days {
    invariant every key: Text {
      missing.has(key) == is_missing(key, state, period.days[..done], proposal)
    }

    usages = usages_in(state, day.span)
    missing.add_all(missing_keys(usages, proposal))
    days.push(DayReply {
      date: day.date,
      recorded: actual.add_usages(usages, state.weights),
      proposed: proposed.add_usages(replayed(usages, proposal), state.weights),
    })
  }

  if not missing.is_empty() { fail MissingKeys { keys: missing } }
  ReplayReply {
    from: period.from,
    to: period.to,
    confirmed: is_period_confirmed(state, period),
    change: proposed.total - actual.total,
    days,
    recorded: breakdown_of(actual, limit),
    proposed: breakdown_of(proposed, limit),
  }
}

fn missing_keys(usages: [Usage], proposal: Proposal) -> Set<Text> {
  claim every key: Text {
    result.has(key)
      == (not proposal.layout.keys.has(key) and effort.had_finger(usages, proposal.device, key))
  }

  var missing = Set<Text>()
  for done, usage in usages {
    invariant every key: Text {
      had_finger = effort.had_finger(usages[..done], proposal.device, key)
      missing.has(key) == (not proposal.layout.keys.has(key) and had_finger)
    }

    if proposal.applies_to(usage) { missing.add_all(keys_missing_from(proposal.layout, usage)) }
  }

  missing
}

fn keys_missing_from(layout: Layout, usage: Usage) -> Set<Text> {
  claim every key: Text {
    result.has(key) == (usage.had_finger(key) and not layout.keys.has(key))
  }

  var missing = Set<Text>()
  for stroke, _ in usage.counts {
    invariant every key: Text {
      missing.has(key)
        == (usage.layout.keys.has(key) and not layout.keys.has(key) and any done: Stroke {
          usage.counts.has(done) and not _rest.has(done) and done.presses(key)
        })
    }

    pressed = stroke.held_keys() + [stroke.key]
    missing.extend(pressed.filter(key => usage.layout.keys.has(key) and not layout.keys.has(key)))
  }

  missing
}

fn replayed(usages: [Usage], proposal: Proposal) -> List<Usage> {
  // The same strokes are priced, and only the chosen device's layout differs.
  claim result.size == usages.size
  claim every at, usage in usages {
    // This is spelled out so that it checks `applies_to`.
    is_chosen = proposal.device is none or proposal.device == usage.device
    layout = if is_chosen { proposal.layout } else { usage.layout }
    identical(result[at], Usage { ..usage, layout })
  }

  usages.map(usage => {
    if proposal.applies_to(usage) { Usage { ..usage, layout: proposal.layout } } else { copy usage }
  })
}
