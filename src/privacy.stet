// Proves that a coach learns rest patterns and the totals of confirmed days, and nothing else.
// Nothing calls this.
import error
import ./break_survey { margin_growth, surveyed }
import ./calendar { Dates }
import ./days { DaysReply }
import ./effort { Totals }
import ./minutes { minute_of }
import ./recorded
import ./spans { Span }
import ./state { State }
import ./usual { days_back }
import ./visible_days { VisibleDay }

// What a coach may know of the diaries `a` and `b` is the same: the time zone and a break's length,
// whether each minute was tracked, active and unconfirmed, and the totals of each confirmed day
// that's asked about or is one of the seven before those. Their keys, shortcuts, devices, layouts,
// weights and ratings can differ in any other way, as can the totals of the other days.
spec fn are_alike(a: State, b: State, dates: Dates, now: Moment) -> Bool {
  a.settings.time_zone == b.settings.time_zone
    and a.settings.min_break_minutes == b.settings.min_break_minutes
    and every minute: Int { recorded.mark_at(a, minute) == recorded.mark_at(b, minute) }
    and if calendar.period_of(dates, a.settings.zone(), now) returns asked {
      if asked.with_days_before(days_back, a.settings.zone(), now) returns period {
        every day in period.days, totals: Totals {
          if recorded.is_day_confirmed(a, day) {
            recorded.are_totals_of(totals, a, day.span)
              == recorded.are_totals_of(totals, b, day.span)
          }
        }
      }
    }
}

type Outcome = replied(DaysReply) | refused(error.Error)

fn outcome_of(state: State, dates: Dates, now: Moment) -> Outcome {
  :replied(days.days_reply(state, :coach, dates, now) catch refusal { return :refused(refusal) })
}

// `fails nothing` makes sure that refusals are caught and compared too.
pub fn alike_diaries_look_the_same(a: State, b: State, dates: Dates, now: Moment) -> ProofOnly<Bool>
    fails nothing {
  claim result

  (first, second) = (outcome_of(a, dates, now), outcome_of(b, dates, now))
  prove if are_alike(a, b, dates, now) { identical(a.settings, b.settings) }
  proof same_visible_days(a, b, dates, now)
  prove if are_alike(a, b, dates, now) {
    every span: Span, margin: Int {
      identical(
        surveyed(a, span, minute_of(now), margin),
        surveyed(b, span, minute_of(now), margin),
      )
    }
  } by {
    prove every span: Span, margin: Int {
      identical(
        surveyed(a, span, minute_of(now), margin),
        surveyed(b, span, minute_of(now), margin),
      )
    } by {
      same_surveys(a, b, span, minute_of(now), margin)
    }
  }

  proof_only(if are_alike(a, b, dates, now) { identical(first, second) })
}

// A coach may know the same of each day in both diaries.
proof fn same_visible_days(a: State, b: State, dates: Dates, now: Moment) {
  claim if are_alike(a, b, dates, now) {
    if calendar.period_of(dates, a.settings.zone(), now) returns asked {
      if asked.with_days_before(days_back, a.settings.zone(), now) returns period {
        every first: [VisibleDay], second: [VisibleDay] {
          if visible_days.are_for(:coach, first, a, period.days)
              and visible_days.are_for(:coach, second, b, period.days) {
            identical(first, second)
          }
        }
      }
    }
  } by {
    // Without these, the proof needs the prover's longer search.
    prove every span: Span {
      recorded.is_all_reported(a, span) == recorded.is_all_reported(b, span)
        and recorded.has_active_minute(a, span) == recorded.has_active_minute(b, span)
    }

    prove every span: Span, first: Totals, second: Totals {
      if recorded.are_totals_of(first, b, span) and recorded.are_totals_of(second, b, span) {
        first == second
      }
    }
  }
}

proof fn same_surveys(a: State, b: State, span: Span, now: Int, margin: Int) {
  require a.settings.min_break_minutes == b.settings.min_break_minutes
  require every minute: Int { recorded.mark_at(a, minute) == recorded.mark_at(b, minute) }
  decreases Int.max_value() - margin
  claim identical(surveyed(a, span, now, margin), surveyed(b, span, now, margin))

  wider = margin_growth * margin
  if 1 <= margin and wider <= Int.max_value() { same_surveys(a, b, span, now, wider) }
}
