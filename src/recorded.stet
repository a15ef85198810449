// What the stored rows mean, a minute at a time. Only claims use this. It's kept apart from the
// code that it checks, so that one slip can't change both.
import ./calendar { Day, Period }
import ./effort { Totals }
import ./layouts { Layout }
import ./pricing { Figure, Part }
import ./schedule
import ./spans { Span }
import ./state { Device, State }
import ./strokes { Stroke }
import ./timeline { Mark }

pub spec fn mark_at(state: State, minute: Int) -> Mark {
  devices = state.devices.entries()
  Mark {
    is_tracked: devices.any(it => is_in_service(it.1, minute)),
    is_active: devices.any(it => was_active(state, it.0, minute)),
    is_unconfirmed: devices.any(
      it => is_in_service(it.1, minute) and not has_reported(it.1, minute)
    ),
  }
}

pub spec fn marks_in(state: State, window: Span) -> [Mark] {
  range_list(window.from, window.to).map(minute => mark_at(state, minute))
}

// Whether no device owes any of `span`.
pub spec fn is_all_reported(state: State, span: Span) -> Bool {
  every minute in span.from..span.to { not mark_at(state, minute).is_unconfirmed }
}

// A day or a period is confirmed once it's over, and no device owes any of it.
pub spec fn is_day_confirmed(state: State, day: Day) -> Bool {
  day.is_over and is_all_reported(state, day.span)
}

pub spec fn is_period_confirmed(state: State, period: Period) -> Bool {
  period.is_over and is_all_reported(state, period.span)
}

// Whether no minute of `span` is untracked. A minute with counts never is.
pub spec fn is_all_tracked(state: State, span: Span) -> Bool {
  every minute in span.from..span.to {
    mark_at(state, minute).is_tracked or mark_at(state, minute).is_active
  }
}

// Whether some device was active in a minute of `span` in which it had no layout.
pub spec fn lacks_layout(state: State, span: Span) -> Bool {
  state.devices.entries().any(it => device_lacks_layout(state, it.0, it.1, span))
}

pub spec fn device_lacks_layout(state: State, name: Text, device: Device, span: Span) -> Bool {
  any minute in span.from..span.to {
    was_active(state, name, minute) and schedule.layout_at(device.switches, minute) is none
  }
}

pub spec fn has_active_minute(state: State, span: Span) -> Bool {
  any minute in span.from..span.to { mark_at(state, minute).is_active }
}

spec fn is_in_service(device: Device, minute: Int) -> Bool {
  device.since <= minute < (device.until else Int.max_value())
}

spec fn has_reported(device: Device, minute: Int) -> Bool {
  device.reported.any(span => span.from <= minute < span.to)
}

pub spec fn was_active(state: State, name: Text, minute: Int) -> Bool {
  Int.min_value() <= minute <= Int.max_value() and state.counts.row((name, minute)) is not none
}

// Whether `key` went down in a minute of `span`, on a device whose layout then placed it. With a
// `chosen` device, the others don't count.
pub spec fn had_finger(state: State, chosen: Text?, span: Span, key: Text) -> Bool {
  state.devices.entries().any(
    it => (chosen is none or chosen == it.0) and device_had_finger(state, it.0, it.1, span, key)
  )
}

pub spec fn device_had_finger(
  state: State,
  name: Text,
  device: Device,
  span: Span,
  key: Text,
) -> Bool {
  any minute in span.from..span.to, stroke: Stroke {
    was_counted(state, name, minute, stroke)
      and stroke.presses(key)
      and layout_named(state, schedule.layout_at(device.switches, minute)).keys.has(key)
  }
}

pub spec fn was_counted(state: State, name: Text, minute: Int, stroke: Stroke) -> Bool {
  was_active(state, name, minute)
    and state.counts.row((name, minute)) is some(counts)
    and counts.any(it => it.0 == stroke)
}

// Whether `totals` are those of all that was counted in `span`.
pub spec fn are_totals_of(totals: Totals, state: State, span: Span) -> Bool {
  totals.effort == charge(state, span, :whole, :effort)
    and totals.left_hand == charge(state, span, :hand(:left), :effort)
    and totals.right_hand == charge(state, span, :hand(:right), :effort)
    and totals.unplaced == charge(state, span, :hand(none), :effort)
    and totals.keys == charge(state, span, :kind(:key), :count)
    and totals.shortcuts == charge(state, span, :kind(:shortcut), :count)
    and totals.clicks == charge(state, span, :kind(:click), :count)
}

// What all that was counted in `span` adds to that figure of `part`.
pub spec fn charge(state: State, span: Span, part: Part, figure: Figure) -> Int {
  state.devices.entries().sum(it => device_charge(state, it.0, it.1, span, part, figure))
}

pub proof fn idle_costs_nothing(state: State, span: Span) {
  claim if not has_active_minute(state, span) { charge(state, span, :whole, :effort) == 0 } by {
    prove every (name, device) in state.devices.entries() {
      device_charge(state, name, device, span, :whole, :effort) == 0
    } by {
      prove every minute in span.from..span.to { not was_active(state, name, minute) }
    }
  }
}

pub spec fn device_charge(
  state: State,
  name: Text,
  device: Device,
  span: Span,
  part: Part,
  figure: Figure,
) -> Int {
  range_list(span.from, span.to)
    .sum(minute => minute_charge(state, name, device, minute, part, figure))
}

// A minute is priced by the layout that its device had then.
pub spec fn minute_charge(
  state: State,
  name: Text,
  device: Device,
  minute: Int,
  part: Part,
  figure: Figure,
) -> Int {
  if not was_active(state, name, minute) { return 0 }
  counts = state.counts.row((name, minute)) else return 0
  counts_charge(state, name, schedule.layout_at(device.switches, minute), counts, part, figure)
}

pub spec fn counts_charge(
  state: State,
  name: Text,
  layout: Text?,
  counts: [(Stroke, Int)],
  part: Part,
  figure: Figure,
) -> Int {
  placed = layout_named(state, layout)
  counts.sum(it => it.1 * pricing.charge(part, figure, name, it.0, placed, state.weights))
}

// With no layout, no key is placed.
pub spec fn layout_named(state: State, name: Text?) -> Layout {
  found = name else return layouts.no_layout
  state.layouts.row(found) else layouts.no_layout
}
