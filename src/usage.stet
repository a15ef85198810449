// Adds up the stored counts, for each device and each layout that it had. The claims say that this
// comes to just what src/recorded.stet gets by pricing one minute at a time.
part proofs/usage

import ./effort { Usage }
import ./layouts { Layout }
import ./pricing { Figure, Part }
import ./recorded
import ./schedule
import ./spans { Span }
import ./state { Counts, Device, State }
import ./strokes { Stroke }

pub fn usages_in(state: State, span: Span) -> List<Usage> {
  claim every part: Part, figure: Figure {
    result.sum(usage => usage.charge(part, figure, state.weights))
      == recorded.charge(state, span, part, figure)
  }

  var usages = List<Usage>()
  devices = state.devices.all().to_list()
  for done, (name, device) in devices {
    invariant every part: Part, figure: Figure {
      usages.sum(usage => usage.charge(part, figure, state.weights))
        == devices[..done].sum(it => recorded.device_charge(state, it.0, it.1, span, part, figure))
    }

    usages.append(device_usages(state, name, device, span))
  }

  usages
}

pub fn device_usages(state: State, name: Str, device: Device, span: Span) -> List<Usage> {
  claim every part: Part, figure: Figure {
    result.sum(usage => usage.charge(part, figure, state.weights))
      == recorded.device_charge(state, name, device, span, part, figure)
  }

  var usages = List<Usage>()
  by_layout = counts_by_layout(state, name, device, span)
  for layout, counts in by_layout {
    invariant every part: Part, figure: Figure {
      usages.sum(usage => usage.charge(part, figure, state.weights))
          + charge_of(_rest.entry_list(), state, name, part, figure)
        == charge_of(by_layout.entry_list(), state, name, part, figure)
    }

    usages.push(Usage { device: name, layout: layout_named(state, layout), counts })
  }

  usages
}

// One device's counts, under the name of the layout that it had for them.
type ByLayout = Map<Text?, Map<Stroke, Int>>

fn counts_by_layout(state: State, name: Str, device: Device, span: Span) -> ByLayout {
  claim every part: Part, figure: Figure {
    charge_of(result.entry_list(), state, name, part, figure)
      == recorded.device_charge(state, name, device, span, part, figure)
  }

  var by_layout = ByLayout()
  spec var seen = SpecSet<Int>()
  prove every part: Part, figure: Figure {
    charge_among(seen, state, name, device, span, part, figure) == 0
  }

  for row in state.counts.all().from((name, span.from)).before((name, span.to)) {
    invariant every at in span.from..span.to {
      seen.has(at)
        == (recorded.was_active(state, name, at) and _rest.rows_left().get((name, at)) is none)
    }

    invariant every part: Part, figure: Figure {
      charge_of(by_layout.entry_list(), state, name, part, figure)
        == charge_among(seen, state, name, device, span, part, figure)
    }

    minute = row.key().1
    prove span.has(minute) and identical(state.counts.row((name, minute)), some(row.value()))
    prove not seen.has(minute)
    spec earlier = by_layout
    add_minute(edit by_layout, schedule.layout_at(device.switches, minute), row.value())
    prove every part: Part, figure: Figure {
      charge_of(by_layout.entry_list(), state, name, part, figure)
        == charge_of(earlier.entry_list(), state, name, part, figure)
          + recorded.minute_charge(state, name, device, minute, part, figure)
    }

    proof one_more_minute(seen, minute, state, name, device, span)
    spec seen = seen.with_key(minute)
  }

  proof all_active_minutes(seen, state, name, device, span)
  by_layout
}

fn add_minute(edit by_layout: ByLayout, layout: Text?, counts: Counts) {
  claim every state: State, name: Text, part: Part, figure: Figure {
    charge_of(by_layout.entry_list(), state, name, part, figure)
      == charge_of((old by_layout).entry_list(), state, name, part, figure)
        + recorded.counts_charge(state, name, layout, counts, part, figure)
  }

  edit totals = by_layout.get_or_insert(layout, Map())
  spec earlier = totals
  for done, (stroke, count) in counts {
    invariant every state: State, name: Text, part: Part, figure: Figure {
      group_charge(totals, layout, state, name, part, figure)
        == group_charge(earlier, layout, state, name, part, figure)
          + recorded.counts_charge(state, name, layout, counts[..done], part, figure)
    }

    totals.get_or_insert(stroke, 0) += count
  }
}

fn layout_named(state: State, name: Text?) -> Layout {
  claim identical(result, recorded.layout_named(state, name))

  found = name else return layouts.no_layout
  state.layouts.get(found) else panic("State.rules keeps every layout that a device has")
}
