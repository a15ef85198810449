// Which layout a device had, and when.
import ./spans { Span }

// From the minute `from`, a device has the layout with this name. No two of one device's switches
// have the same minute.
pub data Switch { from: Int, layout: Text }

// The switch that's in force in `minute`, if any had been made by then.
pub fn switch_at(switches: [Switch], minute: Int) -> Switch? {
  claim (result is none) == every switch in switches { switch.from > minute }
  claim if result is some(found) {
    switches.has(found)
      and found.from <= minute
      and every switch in switches { switch.from <= found.from or switch.from > minute }
  }

  // A tie, which no route saves, goes to the first.
  claim if result is some(found) { switches.first_where(it => it.from == found.from) == found }

  var latest: Size? = none
  for at, switch in switches {
    invariant if latest is some(best) {
      best < at
        and switches[best].from <= minute
        and every i in 0..best { switches[i].from != switches[best].from }
        and every i in 0..at {
          switches[i].from <= switches[best].from or switches[i].from > minute
        }
    } else {
      every i in 0..at { switches[i].from > minute }
    }

    if switch.from > minute { continue }
    if latest is some(best) and switches[best].from >= switch.from { continue }
    latest = at
  }

  switches[try latest]
}

pub fn layout_at(switches: [Switch], minute: Int) -> Text? { switch_at(switches, minute)?.layout }

// Replaces any switch at `from` by one to `layout`, or by nothing if that's none.
pub fn with_switch(switches: [Switch], from: Int, layout: Text?) -> List<Switch> {
  claim every switch: Switch {
    result.has(switch)
      == if switch.from == from { layout == switch.layout } else { switches.has(switch) }
  }

  var changed = switches.filter(switch => switch.from != from)
  if layout is some(name) { changed.push(Switch { from, layout: name }) }
  changed.sorted_by(switch => switch.from)
}

// Whether any of the `reported` minutes has another layout by the switches `after` than it had by
// those `before`.
pub fn changes_history(before: [Switch], after: [Switch], reported: [Span]) -> Bool {
  claim result == any minute: Int {
    spans.covers(reported, minute) and layout_at(before, minute) != layout_at(after, minute)
  }

  // The first such minute would be the start of a span, or that of a switch.
  changed = reported.any(span => is_changed(before, after, reported, span.from))
    or before.any(switch => is_changed(before, after, reported, switch.from))
    or after.any(switch => is_changed(before, after, reported, switch.from))

  prove every span in reported, minute in span.from..span.to {
    changed or layout_at(before, minute) == layout_at(after, minute)
  } by {
    start = max(
      span.from,
      max(
        switch_at(before, minute)?.from else span.from,
        switch_at(after, minute)?.from else span.from,
      ),
    )
    holds_until_next(before, start, minute)
    holds_until_next(after, start, minute)
  }

  changed
}

fn is_changed(before: [Switch], after: [Switch], reported: [Span], minute: Int) -> Bool {
  spans.covers(reported, minute) and layout_at(before, minute) != layout_at(after, minute)
}

proof fn holds_until_next(switches: [Switch], start: Int, minute: Int) {
  require start <= minute
  require every switch in switches { switch.from <= start or switch.from > minute }
  claim layout_at(switches, start) == layout_at(switches, minute)
}
