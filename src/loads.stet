// Works out the effort of what was recorded in a span of time.
import ./activity { active_minutes }
import ./effort { Load }
import ./pricing { Figure, Part }
import ./recorded
import ./spans { Span }
import ./state { State }
import ./usage { device_usages, usages_in }

pub fn load_in(state: State, span: Span) -> Load {
  claim every part: Part, figure: Figure {
    result.shows(part, figure) == recorded.charge(state, span, part, figure)
  }

  effort.load_of(usages_in(state, span), state.weights)
}

// The effort of each of `stretches`, which lie in `window`. A year can have 260,000, so a device's
// counts are only read for those in which it was active.
pub fn efforts_of(state: State, stretches: [Span], window: Span) -> List<Int> {
  require every stretch in stretches { window.includes(stretch) }
  claim result.size == stretches.size
  claim every at, stretch in stretches {
    result[at] == recorded.charge(state, stretch, :whole, :effort)
  }

  var efforts = List.filled(stretches.size, 0)
  devices = state.devices.all().to_list()
  for done, (name, device) in devices {
    invariant efforts.size == stretches.size
    invariant every at, stretch in stretches {
      efforts[at] == devices[..done].sum(
        it => recorded.device_charge(state, it.0, it.1, stretch, :whole, :effort)
      )
    }

    spec earlier = efforts
    active = spans.flags_at(active_minutes(state, name, window), window)
    for at, stretch in stretches {
      invariant efforts.size == stretches.size
      invariant every i, other in stretches {
        added = recorded.device_charge(state, name, device, other, :whole, :effort)
        efforts[i] == earlier[i] + if i < at { added } else { 0 }
      }

      if not active[stretch.from - window.from..stretch.to - window.from].has(true) { continue }
      usages = device_usages(state, name, device, stretch)
      efforts[at] += effort.load_of(usages, state.weights).total
    }
  }

  efforts
}
