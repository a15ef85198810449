// Adds up the stored counts, for each device and each layout that it had. The claims say that this
// comes to just what src/recorded.stet gets by pricing one minute at a time.
part proofs/usage

import ./effort { Usage }
import ./layouts { Layout }
import ./pricing { Figure, Part }
import ./recorded
import ./schedule
import ./spans { Span }
import ./state { Counts, Device, State }
import ./strokes { Stroke }

pub fn usages_in(state: State, span: Span) -> List<Usage> {
  claim every part: Part, figure: Figure {
    result.sum(usage => usage.charge(part, figure, state.weights))
      == recorded.charge(state, span, part, figure)
  }

  claim every chosen: Text?, key: Text {
    effort.had_finger(result, chosen, key) == recorded.had_finger(state, chosen, span, key)
  }

  var usages = List<Usage>()
  devices = state.devices.all().to_list()
  for done, (name, device) in devices {
    invariant every part: Part, figure: Figure {
      usages.sum(usage => usage.charge(part, figure, state.weights))
        == devices[..done].sum(it => recorded.device_charge(state, it.0, it.1, span, part, figure))
    }

    invariant every chosen: Text?, key: Text {
      effort.had_finger(usages, chosen, key) == devices[..done].any(
        it => (chosen is none or chosen == it.0)
          and recorded.device_had_finger(state, it.0, it.1, span, key)
      )
    }

    usages.append(device_usages(state, name, device, span))
  }

  usages
}

pub fn device_usages(state: State, name: Str, device: Device, span: Span) -> List<Usage> {
  claim every part: Part, figure: Figure {
    result.sum(usage => usage.charge(part, figure, state.weights))
      == recorded.device_charge(state, name, device, span, part, figure)
  }

  claim every usage in result { usage.device == name }
  claim every key: Text {
    result.any(usage => usage.had_finger(key))
      == recorded.device_had_finger(state, name, device, span, key)
  }

  var usages = List<Usage>()
  by_layout = counts_by_layout(state, name, device, span)
  for layout, counts in by_layout {
    invariant every part: Part, figure: Figure {
      usages.sum(usage => usage.charge(part, figure, state.weights))
          + charge_of(_rest.entry_list(), state, name, part, figure)
        == charge_of(by_layout.entry_list(), state, name, part, figure)
    }

    invariant every usage in usages { usage.device == name }
    invariant every key: Text {
      usages.any(usage => usage.had_finger(key)) == any other: Text?, stroke: Stroke {
        is_counted(by_layout, other, stroke)
          and not _rest.has(other)
          and stroke.presses(key)
          and recorded.layout_named(state, other).keys.has(key)
      }
    }

    usages.push(Usage { device: name, layout: layout_named(state, layout), counts })
  }

  usages
}

// One device's counts, under the name of the layout that it had for them.
type ByLayout = Map<Text?, Map<Stroke, Int>>

fn counts_by_layout(state: State, name: Str, device: Device, span: Span) -> ByLayout {
  claim every part: Part, figure: Figure {
    charge_of(result.entry_list(), state, name, part, figure)
      == recorded.device_charge(state, name, device, span, part, figure)
  }

  claim every layout: Text?, stroke: Stroke {
    is_counted(result, layout, stroke) == any minute in span.from..span.to {
      recorded.was_counted(state, name, minute, stroke)
        and schedule.layout_at(device.switches, minute) == layout
    }
  }

  var by_layout = ByLayout()
  spec var seen = SpecSet<Int>()
  prove every part: Part, figure: Figure {
    charge_among(seen, state, name, device, span, part, figure) == 0
  }

  for row in state.counts.all().from((name, span.from)).before((name, span.to)) {
    invariant every at in span.from..span.to {
      seen.has(at)
        == (recorded.was_active(state, name, at) and _rest.rows_left().get((name, at)) is none)
    }

    invariant every part: Part, figure: Figure {
      charge_of(by_layout.entry_list(), state, name, part, figure)
        == charge_among(seen, state, name, device, span, part, figure)
    }

    invariant every layout: Text?, stroke: Stroke {
      is_counted(by_layout, layout, stroke) == any at in span.from..span.to {
        seen.has(at)
          and recorded.was_counted(state, name, at, stroke)
          and schedule.layout_at(device.switches, at) == layout
      }
    }

    minute = row.key().1
    prove span.has(minute) and identical(state.counts.row((name, minute)), some(row.value()))
    prove not seen.has(minute)
    spec earlier = by_layout
    add_minute(edit by_layout, schedule.layout_at(device.switches, minute), row.value())
    prove every part: Part, figure: Figure {
      charge_of(by_layout.entry_list(), state, name, part, figure)
        == charge_of(earlier.entry_list(), state, name, part, figure)
          + recorded.minute_charge(state, name, device, minute, part, figure)
    }

    proof one_more_minute(seen, minute, state, name, device, span)
    spec seen = seen.with_key(minute)
  }

  proof all_active_minutes(seen, state, name, device, span)
  by_layout
}

fn add_minute(edit by_layout: ByLayout, layout: Text?, counts: Counts) {
  claim every state: State, name: Text, part: Part, figure: Figure {
    charge_of(by_layout.entry_list(), state, name, part, figure)
      == charge_of((old by_layout).entry_list(), state, name, part, figure)
        + recorded.counts_charge(state, name, layout, counts, part, figure)
  }

  claim every other: Text?, stroke: Stroke {
    is_counted(by_layout, other, stroke)
      == (is_counted(old by_layout, other, stroke)
        or (other == layout and counts.any(it => it.0 == stroke)))
  }

  edit totals = by_layout.get_or_insert(layout, Map())
  spec earlier = totals
  for done, (stroke, count) in counts {
    invariant every state: State, name: Text, part: Part, figure: Figure {
      group_charge(totals, layout, state, name, part, figure)
        == group_charge(earlier, layout, state, name, part, figure)
          + recorded.counts_charge(state, name, layout, counts[..done], part, figure)
    }

    invariant every other: Stroke {
      totals.has(other) == (earlier.has(other) or counts[..done].any(it => it.0 == other))
    }

    totals.get_or_insert(stroke, 0) += count
  }
}

fn layout_named(state: State, name: Text?) -> Layout {
  claim identical(result, recorded.layout_named(state, name))

  found = name else return layouts.no_layout
  state.layouts.get(found) else panic("State.rules keeps every layout that a device has")
}
