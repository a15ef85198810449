// How a Load is shown to the owner: each list has its largest effort first.
import json { Json }
import server/http
import ./effort { Load, Share, Totals }
import ./layouts { Finger }

type Limit = Int where 1 <= it <= 1_000

// How many lines a caller wants of a ranking.
pub data Top is http.Query { limit: Limit = 20 }

type Percent = Decimal(1)

// `percent` is of the whole Load's effort.
pub data Line is Json { name: Text, count: Int, effort: Int, percent: Percent }

pub data Breakdown is Json {
  totals: Totals,
  fingers: List<Line>,
  devices: List<Line>,
  shortcuts: List<Line>,
  keys: List<Line>,  // with the mouse buttons
  unplaced_keys: List<Text>,
}

// `limit` is how many shortcuts, and how many keys, to show.
pub fn breakdown_of(load: Load, limit: Size) -> Breakdown {
  claim result.totals == load.totals()
  claim result.fingers.size == Finger.all.size
  claim every finger in Finger.all {
    any shown in result.fingers {
      shown.name == finger.name
        and shown.effort == load.shows(:finger(finger), :effort)
        and shown.count == load.shows(:finger(finger), :count)
    }
  }

  fingers =
    Finger.all.map(finger => line(finger.name, load.by_finger.get(finger) else Share {}, load))
  keys = load.by_stroke.filter_map((stroke, share) => {
    if stroke.kind() is :shortcut { none } else { line(stroke.name(), share, load) }
  })

  Breakdown {
    totals: load.totals(),
    fingers: ranked(fingers),
    devices: ranked(load.by_device.map((device, share) => line(device, share, load))),
    shortcuts: top_shortcuts(load, limit),
    keys: ranked(keys).first_items(limit),
    unplaced_keys: load.unplaced_keys.keys().sorted(),
  }
}

pub fn top_shortcuts(load: Load, limit: Size) -> List<Line> {
  shortcuts = load.by_stroke.filter_map((stroke, share) => {
    if stroke.kind() is :shortcut { line(stroke.name(), share, load) } else { none }
  })

  ranked(shortcuts).first_items(limit)
}

fn line(name: Str, share: Share, load: Load) -> Line {
  tenths = if load.total == 0 {
    0
  } else {
    share.effort.mul_div(1_000, load.total, :half_up) else panic("a share is within the total")
  }

  Line { name, count: share.count, effort: share.effort, percent: Percent.units(tenths) }
}

fn ranked(lines: [Line]) -> List<Line> { lines.sorted_by(it => (-it.effort, it.name[..])) }
