// Reads what was recorded out of the store.
import ./spans { Span }
import ./state { State }
import ./timeline { Source }

// Each device by name, with its active minutes in `window`.
pub fn sources_in(state: State, window: Span) -> Map<Text, Source> {
  var sources = Map<Text, Source>()
  for (name, device) in state.devices.all().to_list() {
    keys = state.counts.all().from((name, window.from)).before((name, window.to)).keys()
    sources[name] = Source {
      in_service: Span { from: device.since, to: device.until else Int.max_value() },
      reported: device.reported,
      active: keys.map(((_, minute)) => minute),
    }
  }

  sources
}
