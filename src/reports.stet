// The route by which a device reports its minutes, and how they're recorded.
//
// A report accounts for a whole span, and the minutes that it doesn't list were idle. That's how
// the diary tells rest from a computer that just hasn't been heard from.
import error
import json { Json }
import server/http { Request, Response }
import server/rules
import server/verbs { Verbs }
import ./access { Reporter }
import ./minutes { minute_of }
import ./report_reading { Report, SentReport, read_report }
import ./spans
import ./state { database, State }
import ./strokes { Stroke }

// How many separate spans a device may have reported, with gaps between them.
const max_spans = 1_000

// How many different strokes a device may ever report. A view keeps a line for each, and a report
// can't be withdrawn. A full keyboard has under 8,000 with every mix of six modifiers.
const max_strokes = 10_000

pub fn add_routes(edit router: http.Router<Text>) {
  router.with(http.Options { max_body: 4 << 20, cpu: 5s }, group => {
    group.write("POST /reports", receive)
  })
}

data Receipt is Json { new_active_minutes: Int }

fn receive(reporter: Reporter, request: Request, sent: SentReport) -> Response {
  claim before record(_, _, report, _) { report.is_all_of(sent) }

  report = read_report(sent)

  // Under an idempotency key, the store would keep a hash of the body, which gives away the order
  // of its keys. A report is safe to send again without one.
  author = rules.caller(reporter.caller).ignore_idempotency_key()
  database.write(request, author, (state, tx) => {
    claim if succeeds { record returned _ and extend_repertoire returned _ }

    // The change ends with the report's counts in the store, whatever is added to it later.
    claim if succeeds {
      name = access.device_of(tx.user_id)
      every minute in report.span.from..report.span.to {
        state.has_reported(name, minute)
          and state.counts.row((name, minute)) == report.active.get(minute)
      }
    }

    device = access.device_of(tx.user_id)
    added = record(edit state, device, report, minute_of(tx.now))
    extend_repertoire(edit state, device, report.strokes())
    http.json_of(200, Receipt { new_active_minutes: added })
  })
}

// Whether the report's minutes have ended, were in service and agree with what's recorded, and
// the device has room for them.
spec fn is_acceptable(report: Report, state: State, name: Str, now: Int) -> Bool {
  device = state.devices.row(name) else return false
  device.since <= report.span.from
    and report.span.to <= now
    and report.span.to <= (device.until else now)
    and every minute in report.span.from..report.span.to {
      recorded = state.counts.row((name, minute))
      if recorded is not none or spans.covers(device.reported, minute) {
        recorded == report.active.get(minute)
      }
    }
    and spans.with_span(device.reported, report.span).size <= max_spans
}

// Returns how many active minutes were new. A report may overlap earlier ones if it agrees with
// them, so a device that's unsure what arrived can just send it again.
fn record(edit state: State, name: Str, report: Report, now: Int) -> Int {
  // Each minute of an accepted report has just the counts that the report gives it, so none that
  // was active can pass for rest.
  claim if succeeds {
    every minute in report.span.from..report.span.to {
      state.counts.row((name, minute)) == report.active.get(minute)
    }
  }

  // Those minutes are now reported, and no others are.
  claim if succeeds {
    every minute: Int {
      state.has_reported(name, minute)
        == ((old state).has_reported(name, minute) or report.span.has(minute))
    }
  }

  // Spans that touch are joined, which `confirmation.is_period_confirmed` relies on.
  claim if succeeds and report.span.from < report.span.to {
    (old state).devices.row(name) is some(was)
      and state.devices.row(name) is some(device)
      and if spans.are_joined(was.reported) { spans.are_joined(device.reported) }
  }

  claim succeeds == is_acceptable(report, old state, name, now)

  var device = error.found(state.devices.get(name))
  span = report.span
  if span.to > now {
    fail error.bad_request("only minutes that have ended can be reported", code: "in_the_future")
  }

  if not device.in_service().includes(span) {
    fail error.conflict("the device wasn't in service for all of that", code: "out_of_service")
  }

  for row in state.counts.all().from((name, span.from)).before((name, span.to)) {
    invariant every at in span.from..span.to {
      if state.counts.row((name, at)) is some(recorded)
          and _rest.rows_left().get((name, at)) is none {
        report.active.get(at) == recorded
      }
    }

    spec found = row.key().1
    prove span.has(found) and identical(state.counts.row((name, found)), some(row.value()))
    if report.active.get(row.key().1) != row.value() { fail contradiction() }
  }

  prove every at in span.from..span.to {
    if state.counts.row((name, at)) is some(recorded) { report.active.get(at) == recorded }
  }

  var added = 0
  for minute, counts in report.active {
    invariant every at in span.from..span.to {
      if report.active.has(at) and not _rest.has(at) {
        state.counts.row((name, at)) == report.active.get(at)
          and (not spans.covers(device.reported, at)
            or (old state).counts.row((name, at)) is not none)
      } else {
        identical(state.counts.row((name, at)), (old state).counts.row((name, at)))
      }
    }

    invariant every other: Text, at: Int {
      identical(state.counts.row((other, at)), (old state).counts.row((other, at)))
        or (other == name and span.has(at) and not spans.covers(device.reported, at))
    }

    if not spans.covers(device.reported, minute) {
      state.counts.insert((name, minute), counts)
      added += 1
    } else if not state.counts.has((name, minute)) {
      fail contradiction()
    }
  }

  device.reported = spans.with_span(device.reported, span)
  if device.reported.size > max_spans {
    fail error.conflict("report the gaps between earlier reports first", code: "too_many_gaps")
  }

  state.devices.put(name, device)
  added
}

fn extend_repertoire(edit state: State, name: Str, sent: Set<Stroke>) {
  known = state.repertoires.get(name) else Set()
  if known.has_all(sent) { return }
  extended = known.union(sent)
  if extended.size > max_strokes {
    fail error.conflict(
      "a device can report at most {max_strokes} different keys and shortcuts",
      code: "too_many_names",
    )
  }

  state.repertoires.put(name, extended)
}

fn contradiction() -> error.Error {
  error.conflict("a minute was already reported with other counts", code: "already_reported")
}
