// The route by which a device reports its minutes.
//
// A report accounts for a whole span, and the minutes that it doesn't list were idle. That's how
// the diary tells rest from a computer that just hasn't been heard from.
import error
import json { Json }
import server/http { Request, Response }
import server/verbs { Verbs }
import ./access { Reporter }
import ./minutes { Stamp, minute_of }
import ./spans { Span }
import ./state { database, Count, Counts, State }
import ./strokes { Stroke }

// How many separate spans a device may have reported, with gaps between them.
const max_spans = 1_000

pub fn add_routes(edit router: http.Router<Text>) {
  router.with(http.Options { max_body: 4 << 20, cpu: 5s }, group => {
    group.write("POST /reports", receive)
  })
}

type SentCounts = Map<Text, Count> where it.size <= 1_000, "can have at most 1,000 names"
data SentMinute { at: Stamp, counts: SentCounts }
type SentMinutes = List<SentMinute> where it.size <= 10_080, "can have at most 10,080 minutes"
data SentReport is Json { from: Stamp, to: Stamp, minutes: SentMinutes }

// `active` has the minutes of `span` in which something was pressed.
data Report { span: Span, active: Map<Int, Counts> }
  where every minute, _ in active { span.has(minute) }

fn read_report(sent: SentReport) -> Report {
  span = Span { from: sent.from.minute, to: sent.to.minute }
  if span.from >= span.to {
    fail error.bad_request("from must be before to", code: "empty_span")
  }

  var active = Map<Int, Counts>()
  for index, entry in sent.minutes {
    if not span.has(entry.at.minute) {
      fail error.bad_request("minutes[{index}] isn't between from and to", code: "outside_span")
    }

    if active.has(entry.at.minute) {
      fail error.bad_request("minutes[{index}] is listed twice", code: "repeated_minute")
    }

    // The name isn't repeated in the message, which is logged, since it may be typed text.
    active[entry.at.minute] = read_counts(entry.counts) else fail error.bad_request(
      "minutes[{index}] has a name that isn't a key",
      code: "unknown_key",
    )
  }

  active.retain((_, counts) => not counts.is_empty())
  Report { span, active }
}

// The result is sorted, so the order in which keys were first pressed isn't kept.
fn read_counts(sent: Map<Text, Count>) -> Counts? {
  var totals = Map<Stroke, Int>()
  for name, count in sent {
    stroke = try Stroke.parse(name)
    if count > 0 { totals.get_or_insert(stroke, 0) += count }
  }

  totals.map((stroke, count) => (stroke, count)).sorted()
}

data Receipt is Json { new_active_minutes: Int }

fn receive(reporter: Reporter, request: Request, sent: SentReport) -> Response {
  report = read_report(sent)
  database.write(request, reporter.caller, (state, tx) => {
    added = record(edit state, reporter.device, report, minute_of(tx.now))
    http.json_of(200, Receipt { new_active_minutes: added })
  })
}

// Returns how many active minutes were new. A report may overlap earlier ones if it agrees with
// them, so a device that's unsure what arrived can just send it again.
fn record(edit state: State, name: Str, report: Report, now: Int) -> Int {
  var device = error.found(state.devices.get(name))
  span = report.span
  if span.to > now {
    fail error.bad_request("only minutes that have ended can be reported", code: "in_the_future")
  }

  if not device.in_service().includes(span) {
    fail error.conflict("the device wasn't in service for all of that", code: "out_of_service")
  }

  for row in state.counts.all().from((name, span.from)).before((name, span.to)) {
    if report.active.get(row.key().1) != row.value() { fail contradiction() }
  }

  var added = 0
  for minute, counts in report.active {
    invariant every other: Text, at: Int {
      identical(state.counts.row((other, at)), (old state).counts.row((other, at)))
        or (other == name and span.has(at) and not spans.covers(device.reported, at))
    }

    if not spans.covers(device.reported, minute) {
      state.counts.insert((name, minute), counts)
      added += 1
    } else if not state.counts.has((name, minute)) {
      fail contradiction()
    }
  }

  device.reported = spans.with_span(device.reported, span)
  if device.reported.size > max_spans {
    fail error.conflict("report the gaps between earlier reports first", code: "too_many_gaps")
  }

  state.devices.put(name, device)
  added
}

fn contradiction() -> error.Error {
  error.conflict("a minute was already reported with other counts", code: "already_reported")
}
