// Reads from the store when each device was in service, reported and active, for src/timeline.stet
// to merge into marks.
import ./recorded
import ./spans { Span }
import ./state { State }
import ./timeline { Mark, Source }

pub fn marks_in(state: State, window: Span) -> List<Mark> {
  require window.from <= window.to
  claim result == recorded.marks_in(state, window)

  timeline.marks_of(sources_in(state, window).values(), window)
}

// Each device by name, with its active minutes in `window`.
pub fn sources_in(state: State, window: Span) -> Map<Text, Source> {
  claim every minute in window.from..window.to {
    timeline.is_true_of(recorded.mark_at(state, minute), result.values(), minute)
  }

  var sources = Map<Text, Source>()
  devices = state.devices.all().to_list()
  for done, (name, device) in devices {
    invariant every i in 0..done {
      sources.get(devices[i].0) is some(source)
        and is_source_of(source, state, devices[i].0, window)
    }

    invariant every known, source in sources { is_source_of(source, state, known, window) }

    sources[name] = Source {
      in_service: device.in_service(),
      reported: device.reported,
      active: active_minutes(state, name, window),
    }
  }

  prove every (name, device) in devices {
    sources.get(name) is some(source)
      and sources.values().has(source)
      and source.in_service == device.in_service()
      and source.reported == device.reported
      and is_source_of(source, state, name, window)
  }

  prove every source in sources.values() {
    any (name, device) in devices {
      source.in_service == device.in_service()
        and source.reported == device.reported
        and is_source_of(source, state, name, window)
    }
  }

  sources
}

spec fn is_source_of(source: Source, state: State, name: Text, window: Span) -> Bool {
  state.devices.row(name) is some(device)
    and source.in_service == device.in_service()
    and source.reported == device.reported
    and every minute in window.from..window.to {
      source.active.has(minute) == recorded.was_active(state, name, minute)
    }
}

pub fn active_minutes(state: State, name: Str, window: Span) -> List<Int> {
  claim every minute in window.from..window.to {
    result.has(minute) == recorded.was_active(state, name, minute)
  }

  claim every minute in result { window.has(minute) }

  keys = state.counts.all().from((name, window.from)).before((name, window.to)).keys()
  prove every key in keys { key.0 == name and state.counts.row(key) is not none }
  prove every key in keys { recorded.was_active(state, name, key.1) }
  keys.map(((_, minute)) => minute)
}
