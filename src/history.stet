// Reads what was recorded out of the store.
import ./breaks
import ./spans { Span }
import ./state { State }
import ./timeline { Mark, Source }

// Each device by name, with its active minutes in `window`.
pub fn sources_in(state: State, window: Span) -> Map<Text, Source> {
  var sources = Map<Text, Source>()
  for (name, device) in state.devices.all().to_list() {
    keys = state.counts.all().from((name, window.from)).before((name, window.to)).keys()
    sources[name] = Source {
      in_service: Span { from: device.since, to: device.until else Int.max_value() },
      reported: device.reported,
      active: keys.map(((_, minute)) => minute),
    }
  }

  sources
}

// The timeline of a window around some span, with the breaks and stretches that reach into that
// span.
pub data Survey {
  window: Span,
  marks: List<Mark>,
  min_break: Int,
  breaks: List<Span>,
  stretches: List<Span>,
}

// Looks far enough beyond `span` to see each stretch whole and to tell which rests are breaks, so
// that midnight makes no difference to either.
pub fn survey(state: State, span: Span, now: Int) -> Survey {
  min_break = state.settings.min_break_minutes
  var margin: Int = 2 * min_break + 240
  loop {
    window = Span { from: span.from - margin, to: min(span.to + margin, now) }
    marks = timeline.marks_of(sources_in(state, window).values(), window)
    stretches = breaks.stretches_of(marks, window.from, min_break).filter(it => it.overlaps(span))
    is_wide_enough = stretches.all(stretch => {
      stretch.from - min_break >= window.from
        and (stretch.to + min_break <= window.to or window.to == now)
    })

    if is_wide_enough {
      found = breaks.breaks_of(marks, window.from, min_break).filter(it => it.overlaps(span))
      return Survey { window, marks, min_break, breaks: found, stretches }
    }

    margin *= 4
  }
}

pub fn Survey.minute_totals(self, span: Span) -> timeline.MinuteTotals {
  require @window.includes(span)

  timeline.minute_totals(@marks[span.from - @window.from..span.to - @window.from])
}

pub fn Survey.is_confirmed(self, stretch: Span) -> Bool {
  breaks.is_confirmed(stretch, @marks, @window.from, @min_break)
}
