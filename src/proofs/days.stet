// The steps from what each day's reply is made of to what `days_reply` claims of the stored rows.
part of days

// Whether its two figures and `usual_confirmed` are those of `visible`, after the days of `week`.
spec fn DayReply.follows_from(self, visible: VisibleDay, week: [VisibleDay]) -> Bool {
  is_week_shown = week.all(day => day.effort is not :hidden)
  @usual_confirmed == (is_week_shown and week.all(day => day.is_confirmed)) and every usual: Usual {
    if is_week_shown and is_shown_whole(visible) and usual.sums_up(week) { @has_figures_of(usual) }
  }
}

// Whether the day has its totals, and its effort is theirs.
spec fn is_shown_whole(visible: VisibleDay) -> Bool {
  visible.totals is some(totals)
    and visible.effort is not :hidden
    and visible.effort.amount() == totals.effort
}

proof fn each_week_comes_just_before(period: calendar.Period, zone: Zone, now: Moment) {
  require period.has_each_day(zone, now)
  claim every first in 0..period.days.size - days_back, week: [Day] {
    if is_week_before(week, period.days[first + days_back].date, zone, now) {
      week == period.days[first..first + days_back]
    }
  }
}

proof fn each_week_is_as_stored(viewer: Viewer, visible: [VisibleDay], state: State, days: [Day]) {
  require visible_days.are_for(viewer, visible, state, days)
  claim every first in 0..days.size - days_back {
    week = visible[first..first + days_back]
    are_confirmed(days[first..first + days_back], state)
      == (week.all(day => day.effort is not :hidden) and week.all(day => day.is_confirmed))
  }

  claim if viewer is :owner { visible.all(day => is_shown_whole(day)) }
  claim every first in 0..days.size - days_back, usual: Usual {
    if viewer is :owner and is_usual_of(usual, state, days[first..first + days_back]) {
      usual.sums_up(visible[first..first + days_back])
    }
  }

  prove every at, day in days {
    if viewer is :owner {
      is_shown_whole(visible[at])
        and (visible[at].effort is :known(_)) == recorded.has_active_minute(state, day.span)
        and visible[at].effort.amount() == recorded.charge(state, day.span, :whole, :effort)
    }
  } by {
    recorded.idle_costs_nothing(state, day.span)
  }
}
