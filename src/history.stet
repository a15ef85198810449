// Reads what was recorded out of the store.
import ./effort { Load }
import ./pricing { Figure, Part }
import ./recorded
import ./schedule
import ./spans { Span }
import ./state { Device, State }
import ./timeline { Mark, Source }
import ./usage { device_usages, usages_in }

pub fn marks_in(state: State, window: Span) -> List<Mark> {
  require window.from <= window.to
  claim result == recorded.marks_in(state, window)

  timeline.marks_of(sources_in(state, window).values(), window)
}

// Each device by name, with its active minutes in `window`.
pub fn sources_in(state: State, window: Span) -> Map<Text, Source> {
  claim every minute in window.from..window.to {
    timeline.is_true_of(recorded.mark_at(state, minute), result.values(), minute)
  }

  var sources = Map<Text, Source>()
  devices = state.devices.all().to_list()
  for done, (name, device) in devices {
    invariant every i in 0..done {
      sources.get(devices[i].0) is some(source)
        and is_source_of(source, state, devices[i].0, window)
    }

    invariant every known, source in sources { is_source_of(source, state, known, window) }

    sources[name] = Source {
      in_service: device.in_service(),
      reported: device.reported,
      active: active_minutes(state, name, window),
    }
  }

  prove every (name, device) in devices {
    sources.get(name) is some(source)
      and sources.values().has(source)
      and source.in_service == device.in_service()
      and source.reported == device.reported
      and is_source_of(source, state, name, window)
  }

  prove every source in sources.values() {
    any (name, device) in devices {
      source.in_service == device.in_service()
        and source.reported == device.reported
        and is_source_of(source, state, name, window)
    }
  }

  sources
}

spec fn is_source_of(source: Source, state: State, name: Text, window: Span) -> Bool {
  state.devices.row(name) is some(device)
    and source.in_service == device.in_service()
    and source.reported == device.reported
    and every minute in window.from..window.to {
      source.active.has(minute) == recorded.was_active(state, name, minute)
    }
}

fn active_minutes(state: State, name: Str, window: Span) -> List<Int> {
  claim every minute in window.from..window.to {
    result.has(minute) == recorded.was_active(state, name, minute)
  }

  claim every minute in result { window.has(minute) }

  keys = state.counts.all().from((name, window.from)).before((name, window.to)).keys()
  prove every key in keys { key.0 == name and state.counts.row(key) is not none }
  prove every key in keys { recorded.was_active(state, name, key.1) }
  keys.map(((_, minute)) => minute)
}

// Whether some device was active in `span` before it had a layout.
pub fn lacks_layout(state: State, span: Span) -> Bool {
  claim result == recorded.lacks_layout(state, span)

  state.devices.all()
    .to_list()
    .any(((name, device)) => device_lacks_layout(state, name, device, span))
}

fn device_lacks_layout(state: State, name: Str, device: Device, span: Span) -> Bool {
  claim result == recorded.device_lacks_layout(state, name, device, span)

  first = device.switches.min_by(switch => switch.from)?.from else span.to
  early = Span { from: span.from, to: min(first, span.to) }

  // A device has a layout from its first switch on.
  prove every minute in span.from..span.to {
    (schedule.layout_at(device.switches, minute) is none) == early.has(minute)
  }

  early.from < early.to and not active_minutes(state, name, early).is_empty()
}

pub fn load_in(state: State, span: Span) -> Load {
  claim every part: Part, figure: Figure {
    result.shows(part, figure) == recorded.charge(state, span, part, figure)
  }

  effort.load_of(usages_in(state, span), state.weights)
}

// The effort of each of `stretches`, which lie in `window`. A year can have 260,000, so a device's
// counts are only read for those in which it was active.
pub fn efforts_of(state: State, stretches: [Span], window: Span) -> List<Int> {
  require every stretch in stretches { window.includes(stretch) }
  claim result.size == stretches.size
  claim every at, stretch in stretches {
    result[at] == recorded.charge(state, stretch, :whole, :effort)
  }

  var efforts = List.filled(stretches.size, 0)
  devices = state.devices.all().to_list()
  for done, (name, device) in devices {
    invariant efforts.size == stretches.size
    invariant every at, stretch in stretches {
      efforts[at] == devices[..done].sum(
        it => recorded.device_charge(state, it.0, it.1, stretch, :whole, :effort)
      )
    }

    spec earlier = efforts
    active = spans.flags_at(active_minutes(state, name, window), window)
    for at, stretch in stretches {
      invariant efforts.size == stretches.size
      invariant every i, other in stretches {
        added = recorded.device_charge(state, name, device, other, :whole, :effort)
        efforts[i] == earlier[i] + if i < at { added } else { 0 }
      }

      if not active[stretch.from - window.from..stretch.to - window.from].has(true) { continue }
      usages = device_usages(state, name, device, stretch)
      efforts[at] += effort.load_of(usages, state.weights).total
    }
  }

  efforts
}
