// Reads what was recorded out of the store.
import ./breaks
import ./calendar { Period }
import ./effort { Load, Usage }
import ./layouts { Layout }
import ./schedule
import ./spans { Span }
import ./state { State }
import ./strokes { Stroke }
import ./timeline { Mark, Source }

// Each device by name, with its active minutes in `window`.
pub fn sources_in(state: State, window: Span) -> Map<Text, Source> {
  var sources = Map<Text, Source>()
  for (name, device) in state.devices.all().to_list() {
    keys = state.counts.all().from((name, window.from)).before((name, window.to)).keys()
    sources[name] = Source {
      in_service: device.in_service(),
      reported: device.reported,
      active: keys.map(((_, minute)) => minute),
    }
  }

  sources
}

// Whether the period is over, and every device has reported all that it owes of it.
pub fn is_confirmed(state: State, period: Period) -> Bool {
  period.is_over and state.devices.all().values().all(device => {
    owed = device.in_service().overlap(period.span) else return true
    device.reported.any(span => span.includes(owed))
  })
}

// What was counted in `span`, for each device and each layout that it had.
pub fn usages_in(state: State, span: Span) -> List<Usage> {
  var usages = List<Usage>()
  for (name, device) in state.devices.all().to_list() {
    var by_layout = Map<Text?, Map<Stroke, Int>>()
    for row in state.counts.all().from((name, span.from)).before((name, span.to)) {
      edit totals = by_layout.get_or_insert(schedule.layout_at(device.switches, row.key().1), Map())
      for (stroke, count) in row.value() { totals.get_or_insert(stroke, 0) += count }
    }

    for layout, counts in by_layout {
      usages.push(Usage { device: name, layout: layout_named(state, layout), counts })
    }
  }

  usages
}

// Before a device has its first layout, no key is placed.
fn layout_named(state: State, name: Text?) -> Layout {
  found = name else return Layout { keys: Map() }
  state.layouts.get(found) else panic("State.rules keeps every layout that a device has")
}

pub fn load_in(state: State, span: Span) -> Load {
  effort.load_of(usages_in(state, span), state.weights)
}

// The timeline of a window around some span, with the breaks and stretches that reach into that
// span.
pub data Survey {
  window: Span,
  marks: List<Mark>,
  min_break: Int,
  breaks: List<Span>,
  stretches: List<Span>,
}

// Looks far enough beyond `span` to see each stretch whole and to tell which rests are breaks, so
// that midnight makes no difference to either.
pub fn survey(state: State, span: Span, now: Int) -> Survey {
  min_break = state.settings.min_break_minutes
  var margin: Int = 2 * min_break + 240
  loop {
    window = Span { from: span.from - margin, to: min(span.to + margin, now) }
    marks = timeline.marks_of(sources_in(state, window).values(), window)
    stretches = breaks.stretches_of(marks, window.from, min_break).filter(it => it.overlaps(span))
    is_wide_enough = stretches.all(stretch => {
      stretch.from - min_break >= window.from
        and (stretch.to + min_break <= window.to or window.to == now)
    })

    if is_wide_enough {
      found = breaks.breaks_of(marks, window.from, min_break).filter(it => it.overlaps(span))
      return Survey { window, marks, min_break, breaks: found, stretches }
    }

    margin *= 4
  }
}

pub fn Survey.minute_totals(self, span: Span) -> timeline.MinuteTotals {
  require @window.includes(span)

  timeline.minute_totals(@marks[span.from - @window.from..span.to - @window.from])
}

pub fn Survey.is_confirmed(self, stretch: Span) -> Bool {
  breaks.is_confirmed(stretch, @marks, @window.from, @min_break)
}
