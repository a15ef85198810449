// Decides whether a period, a day or a stretch is confirmed.
//
// A period and a day have the same rule: it's over, and no device owes any of it. They only differ
// in what their callers have at hand, and each is proved to agree with src/recorded.stet.
import ./break_survey { Survey }
import ./breaks
import ./calendar { Day, Period }
import ./recorded
import ./spans { Span }
import ./state { State }

// A period is judged by the spans that each device has reported, since /load and /replay have no
// other use for marks, and a year has over 500,000 of them.
pub fn is_period_confirmed(state: State, period: Period) -> Bool {
  claim if result { recorded.is_period_confirmed(state, period) }

  // Nothing else holds a period up. Recording a report keeps each device's spans joined.
  claim if recorded.is_period_confirmed(state, period) {
    result or any (_, device) in state.devices.entries() { not spans.are_joined(device.reported) }
  }

  proof one_span_is_enough(state, period.span)
  period.is_over and state.devices.all().values().all(device => {
    owed = device.in_service().overlap(period.span) else return true
    device.reported.any(span => span.includes(owed))
  })
}

// A day is judged by its minutes' marks, since its callers have surveyed those already. A coach may
// know the marks, but not each device's spans, so src/privacy.stet relies on this too.
pub fn is_day_confirmed(survey: Survey, day: Day) -> Bool {
  claim every state: State {
    if survey.is_true_of(state) { result == recorded.is_day_confirmed(state, day) }
  }

  day.is_over and survey.minute_totals(day.span).are_all_reported()
}

// A stretch can still change until it has been reported along with a break's length on either side.
pub fn is_stretch_confirmed(survey: Survey, stretch: Span) -> Bool {
  breaks.is_reported_around(stretch, survey.marks, survey.window.from, survey.min_break)
}

// A device that has reported all that it owes of `period` has it in a single span.
proof fn one_span_is_enough(state: State, period: Span) {
  claim every (_, device) in state.devices.entries() {
    if recorded.is_all_reported(state, period)
        and spans.are_joined(device.reported)
        and device.in_service().overlap(period) is some(owed) {
      device.reported.any(span => span.includes(owed))
    }
  } by {
    if recorded.is_all_reported(state, period)
        and spans.are_joined(device.reported)
        and device.in_service().overlap(period) is some(owed) {
      spans.one_covers_all(device.reported, owed)
    }
  }
}
