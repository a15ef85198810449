// The route that shows the merged timeline.
import json { Json }
import time { Date }
import server/http { Request }
import server/verbs { Verbs }
import ./access { Owner }
import ./activity
import ./calendar { Dates }
import ./minutes { Interval, Stamp }
import ./state { database }
import ./timeline { Mark, MinuteTotals, Status }

// A timeline can have a segment for every minute.
const max_timeline_days = 31

pub fn add_routes(edit router: http.Router<Text>) { router.read("GET /timeline", show_timeline) }

data Segment { from: Stamp, to: Stamp, minutes: Int, status: Status, confirmed: Bool }
data Unreported { device: Text, spans: List<Interval> }

data TimelineReply is Json {
  from: Date,
  to: Date,
  minutes: MinuteTotals,
  segments: List<Segment>,
  unreported: List<Unreported>,
}

fn show_timeline(_: Owner, request: Request, dates: Dates) -> TimelineReply {
  now = Clock.now()
  database.read(request, state => {
    period = calendar.period_of(dates, state.settings.zone(), now, max_timeline_days)
    sources = activity.sources_in(state, period.span)
    marks = timeline.marks_of(sources.values(), period.span)
    unreported = sources.map((device, source) => Unreported {
      device,
      spans: source.unreported(period.span).map(span => Interval(span)),
    })

    TimelineReply {
      from: period.from,
      to: period.to,
      minutes: timeline.minute_totals(marks),
      segments: segments_of(marks, period.span.from),
      unreported: unreported.filter(owed => not owed.spans.is_empty()),
    }
  })
}

// Joins neighboring minutes that have the same mark. `marks[0]` is about the minute `first`.
fn segments_of(marks: [Mark], first: Int) -> List<Segment> {
  var segments = List<Segment>(), start = 0
  for at, mark in marks {
    if marks.get(at + 1) == mark { continue }
    segments.push(Segment {
      from: Stamp(first + start),
      to: Stamp(first + at + 1),
      minutes: at + 1 - start,
      status: mark.status(),
      confirmed: not mark.is_unconfirmed,
    })

    start = at + 1
  }

  segments
}
