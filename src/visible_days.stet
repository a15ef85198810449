// Decides what a viewer may know of a day. It's the only part of /days that treats a coach and the
// owner differently.
import ./access { Viewer }
import ./break_survey { Survey }
import ./calendar { Day }
import ./confirmation { is_day_confirmed }
import ./effort { Totals }
import ./loads
import ./ratings { Rating }
import ./recorded
import ./state { State }

// What a viewer knows of a day's effort. A day with no active minute is `idle`, even if its totals
// are hidden, since its minutes already tell that there was no effort.
pub type Effort = idle | known(Int) | hidden

pub spec fn Effort.amount(self) -> Int {
  if self is :known(amount) { amount } else { 0 }
}

// All that a viewer may know of a day, besides the rest patterns that a Survey has.
pub data VisibleDay {
  day: Day,
  is_confirmed: Bool,
  totals: Totals?,
  effort: Effort,
  soreness: Rating?,
}

pub fn visible_to(viewer: Viewer, state: State, days: [Day], survey: Survey) -> List<VisibleDay> {
  proved require survey.is_true_of(state)
  claim every at, visible in result { visible.day == days[at] }
  claim are_for(viewer, result, state, days)

  days.map(day => visible_day(viewer, state, day, survey))
}

// A coach never gets a rating. Nor does a coach get the totals of a day that isn't confirmed, since
// each report adds to them, which would give away the effort of less than a day.
fn visible_day(viewer: Viewer, state: State, day: Day, survey: Survey) -> VisibleDay {
  proved require survey.is_true_of(state)
  claim result.is_for(viewer, state, day)

  is_confirmed = is_day_confirmed(survey, day)
  has_totals = viewer is :owner or is_confirmed

  // Hidden totals aren't even worked out, so the time and memory that they'd take tell nothing.
  totals = if has_totals { loads.load_in(state, day.span).totals() } else { none }
  VisibleDay {
    day,
    is_confirmed,
    totals,
    effort: effort_of(survey.minute_totals(day.span).active, totals),
    soreness: if viewer is :owner { state.ratings.get(day.date) } else { none },
  }
}

fn effort_of(active_minutes: Int, totals: Totals?) -> Effort {
  if active_minutes == 0 { return :idle }
  if totals is some(shown) { :known(shown.effort) } else { :hidden }
}

// Whether this is just what `viewer` may know of `day`.
pub spec fn VisibleDay.is_for(self, viewer: Viewer, state: State, day: Day) -> Bool {
  is_active = recorded.has_active_minute(state, day.span)
  @day == day
    and @is_confirmed == recorded.is_day_confirmed(state, day)
    and identical(@soreness, if viewer is :owner { state.ratings.row(day.date) } else { none })
    and if viewer is :owner or recorded.is_day_confirmed(state, day) {
      @totals is some(shown)
        and recorded.are_totals_of(shown, state, day.span)
        and @effort == if is_active { :known(shown.effort) } else { :idle }
    } else {
      @totals is none and @effort == if is_active { :hidden } else { :idle }
    }
}

// Whether `visible` is just what `viewer` may know of each of `days`.
pub spec fn are_for(viewer: Viewer, visible: [VisibleDay], state: State, days: [Day]) -> Bool {
  visible.size == days.size and every at, day in days { visible[at].is_for(viewer, state, day) }
}
