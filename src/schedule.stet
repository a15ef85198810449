// Which layout a device had, and when.
import ./spans { Span }

// From the minute `from`, a device has the layout with this name. No two of one device's switches
// have the same minute.
pub data Switch { from: Int, layout: Text }

// The switch that's in force in `minute`, if any had been made by then.
pub fn switch_at(switches: [Switch], minute: Int) -> Switch? {
  claim (result is none) == every switch in switches { switch.from > minute }
  claim if result is some(found) {
    switches.has(found)
      and found.from <= minute
      and every switch in switches { switch.from <= found.from or switch.from > minute }
  }

  switches.filter(switch => switch.from <= minute).max_by(switch => switch.from)
}

pub fn layout_at(switches: [Switch], minute: Int) -> Text? { switch_at(switches, minute)?.layout }

// Replaces any switch at `from` by one to `layout`, or by nothing if that's none.
pub fn with_switch(switches: [Switch], from: Int, layout: Text?) -> List<Switch> {
  var changed = switches.filter(switch => switch.from != from)
  if layout is some(name) { changed.push(Switch { from, layout: name }) }
  changed.sorted_by(switch => switch.from)
}

// Whether `with_switch` would give another layout to any of the `reported` minutes.
pub fn changes_history(switches: [Switch], from: Int, layout: Text?, reported: [Span]) -> Bool {
  next = switches.filter(switch => switch.from > from).min_by(switch => switch.from)
  affected = Span { from, to: next?.from else Int.max_value() }
  layout_at(switches, from) != layout_at(with_switch(switches, from, layout), from)
    and reported.any(span => span.overlaps(affected))
}
