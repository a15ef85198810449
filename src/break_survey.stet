// Finds the breaks and stretches of a day or a period, including those that cross midnight. It
// reads a wider window of minutes than was asked about, and src/breaks.stet finds them in that.
import ./activity { marks_in }
import ./breaks
import ./recorded
import ./spans { Span }
import ./state { BreakMinutes, State }
import ./timeline { Mark }

// The timeline of a window around some span, with the breaks and stretches that reach into that
// span.
pub data Survey {
  window: Span,
  marks: List<Mark>,
  min_break: Int,
  breaks: List<Span>,
  stretches: List<Span>,
}

// Whether each of its marks is the one that the stored rows give that minute.
pub spec fn Survey.is_true_of(self, state: State) -> Bool {
  @marks == recorded.marks_in(state, @window)
}

// How many minutes the first window has on each side of the span. That's room for a stretch that
// resumes after a pause, goes on for four hours and ends in a break, so one try is usually enough.
fn first_margin(min_break: BreakMinutes) -> Int {
  // With less, a survey could miss a break or a stretch that crosses the span's edge.
  claim result >= min_break

  2 * min_break + 4 * 60
}

// Each try reads its whole window again, so the margin multiplies to keep the tries few. At this
// rate, even a stretch of five years takes eight. The rate affects only the time that they take.
pub const margin_growth = 4

// Looks far enough beyond `span` to see each stretch whole and to tell which rests are breaks, so
// that midnight makes no difference to either.
pub fn survey_of(state: State, span: Span, now: Int) -> Survey {
  spec wanted = surveyed(state, span, now, first_margin(state.settings.min_break_minutes))
  claim identical(some(result), wanted)
  claim result.is_true_of(state)

  min_break = state.settings.min_break_minutes
  var margin = first_margin(min_break)
  loop {
    invariant margin >= 1 and identical(surveyed(state, span, now, margin), wanted)

    window = Span { from: span.from - margin, to: min(span.to + margin, now) }
    if survey_within(window, marks_in(state, window), span, now, min_break) is some(found) {
      return found
    }

    margin *= margin_growth
  }
}

// What `survey_of` finds from `margin` on. It reads only a break's length and each minute's mark,
// which is what src/privacy.stet relies on.
pub spec fn surveyed(state: State, span: Span, now: Int, margin: Int) -> Survey? {
  decreases Int.max_value() - margin

  (from, to) = (span.from - margin, min(span.to + margin, now))
  fits = Int.min_value() <= from <= to <= now <= Int.max_value() and to - from <= 1 << 48
  if not fits or not 1 <= margin <= Int.max_value() { return none }
  window = Span { from, to }
  found = survey_within(
    window,
    recorded.marks_in(state, window),
    span,
    now,
    state.settings.min_break_minutes,
  )
  if found is none and margin_growth * margin <= Int.max_value() {
    surveyed(state, span, now, margin_growth * margin)
  } else {
    found
  }
}

// Returns none if `window` is too narrow to show each stretch whole.
fn survey_within(
  window: Span,
  take marks: List<Mark>,
  span: Span,
  now: Int,
  min_break: BreakMinutes,
) -> Survey? {
  stretches = breaks.stretches_of(marks, window.from, min_break).filter(it => it.overlaps(span))
  is_wide_enough = stretches.all(stretch => {
    stretch.from - min_break >= window.from
      and (stretch.to + min_break <= window.to or window.to == now)
  })

  if not is_wide_enough { return none }
  found = breaks.breaks_of(marks, window.from, min_break).filter(it => it.overlaps(span))
  Survey { window, marks, min_break, breaks: found, stretches }
}

pub fn Survey.minute_totals(self, span: Span) -> timeline.MinuteTotals {
  require @window.includes(span)
  claim result.are_all_reported()
    == every minute in span.from..span.to { not @marks[minute - @window.from].is_unconfirmed }
  claim (result.active == 0)
    == every minute in span.from..span.to { not @marks[minute - @window.from].is_active }

  claim (result.untracked == 0) == every minute in span.from..span.to {
    @marks[minute - @window.from].status() is not :untracked
  }

  timeline.minute_totals(@marks[span.from - @window.from..span.to - @window.from])
}

// The part of each break that lies in `span`.
pub fn Survey.breaks_in(self, span: Span) -> List<Span> {
  @breaks.filter_map(rest => rest.overlap(span))
}

// The longest stretch that touches `span`, whole.
pub fn Survey.longest_stretch(self, span: Span) -> Span? {
  @stretches.filter(stretch => stretch.overlaps(span)).min_by(stretch => -stretch.size())
}
