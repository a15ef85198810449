// What the counts that have been added up so far come to, and how that grows with each minute.
part of usage

spec fn is_counted(by_layout: ByLayout, layout: Text?, stroke: Stroke) -> Bool {
  by_layout.get(layout) is some(totals) and totals.has(stroke)
}

spec fn charge_of(
  groups: [MapEntry<Text?, Map<Stroke, Int>>],
  state: State,
  name: Str,
  part: Part,
  figure: Figure,
) -> Int {
  groups.sum(group => group_charge(group.value, group.key, state, name, part, figure))
}

spec fn group_charge(
  totals: Map<Stroke, Int>,
  layout: Text?,
  state: State,
  name: Str,
  part: Part,
  figure: Figure,
) -> Int {
  placed = recorded.layout_named(state, layout)
  totals.entry_list()
    .sum(it => it.value * pricing.charge(part, figure, name, it.key, placed, state.weights))
}

spec fn charge_among(
  minutes: SpecSet<Int>,
  state: State,
  name: Text,
  device: Device,
  span: Span,
  part: Part,
  figure: Figure,
) -> Int {
  range_list(span.from, span.to)
    .sum(at => charge_if_among(minutes, at, state, name, device, part, figure))
}

spec fn charge_if_among(
  minutes: SpecSet<Int>,
  at: Int,
  state: State,
  name: Text,
  device: Device,
  part: Part,
  figure: Figure,
) -> Int {
  if minutes.has(at) {
    recorded.minute_charge(state, name, device, at, part, figure)
  } else {
    0
  }
}

proof fn one_more_minute(
  minutes: SpecSet<Int>,
  minute: Int,
  state: State,
  name: Text,
  device: Device,
  span: Span,
) {
  require span.from <= minute < span.to and not minutes.has(minute)
  claim every part: Part, figure: Figure {
    charge_among(minutes.with_key(minute), state, name, device, span, part, figure)
      == charge_among(minutes, state, name, device, span, part, figure)
        + recorded.minute_charge(state, name, device, minute, part, figure)
  } by {
    sum_differs_at(
      range_list(span.from, span.to),
      minute - span.from,
      at => charge_if_among(minutes.with_key(minute), at, state, name, device, part, figure),
      at => charge_if_among(minutes, at, state, name, device, part, figure),
    )
  }
}

// The idle minutes add nothing.
proof fn all_active_minutes(
  minutes: SpecSet<Int>,
  state: State,
  name: Text,
  device: Device,
  span: Span,
) {
  require every at in span.from..span.to { minutes.has(at) == recorded.was_active(state, name, at) }
  claim every part: Part, figure: Figure {
    charge_among(minutes, state, name, device, span, part, figure)
      == recorded.device_charge(state, name, device, span, part, figure)
  }
}
