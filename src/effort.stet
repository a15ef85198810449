// Turns counts into effort, by a layout and the owner's weights.
import json { Json }
import ./layouts { Finger, Hand, Layout, Place }
import ./pricing { Figure, Part }
import ./strokes { Kind, Stroke }
import ./weights { Weights }

// One key going down once. `finger` is none if the layout doesn't place the key.
data Press { key: Text, finger: Finger?, effort: Int }

spec fn Press.charge(self, part: Part, figure: Figure, device: Str, stroke: Stroke) -> Int {
  if not part.includes(device, stroke, @finger) { return 0 }
  figure.of_press(@finger, @effort)
}

fn Press.share(self, count: Int) -> Share {
  effort = count * @effort
  match @finger?.hand {
    some(:left) => Share { count, effort, left: effort }
    some(:right) => Share { count, effort, right: effort }
    none => Share { count, effort }
  }
}

spec fn are_presses_of(presses: [Press], stroke: Stroke, layout: Layout, weights: Weights) -> Bool {
  held = stroke.held_list()
  presses.size == held.size + 1
    and every at, modifier in held {
      presses[at].finger == pricing.finger_for(modifier, layout)
        and presses[at].effort == pricing.held_cost(modifier, stroke, layout, weights)
    }
    and presses[held.size].finger == pricing.finger_for(stroke.key, layout)
    and presses[held.size].effort == pricing.last_cost(stroke, layout, weights)
}

// The presses that make a stroke: each modifier, and then the key itself.
fn presses_of(stroke: Stroke, layout: Layout, weights: Weights) -> List<Press> {
  claim are_presses_of(result, stroke, layout, weights)

  place = layout.keys.get(stroke.key)
  held = stroke.held_keys().map(modifier => {
    modifier_place = layout.keys.get(modifier)
    one_hand = place is not none and modifier_place?.finger.hand == place?.finger.hand
    press(
      modifier,
      modifier_place,
      weights,
      weights.held + if one_hand { weights.same_hand } else { 0 },
    )
  })

  extra = if strokes.is_button(stroke.key) { weights.click } else { 0 }
  held + [press(stroke.key, place, weights, extra)]
}

fn press(key: Str, place: Place?, weights: Weights, extra: Int) -> Press {
  found = place else return Press { key, finger: none, effort: weights.unplaced + extra }
  effort = weights.of_finger(found.finger) + weights.of_reach(found.reach) + extra
  Press { key, finger: found.finger, effort }
}

// What one device counted while it had one layout.
pub data Usage { device: Text, layout: Layout, counts: Map<Stroke, Int> }

// `left` and `right` are each hand's part of `effort`. The rest of it is for unplaced keys.
pub data Share { count: Int = 0, effort: Int = 0, left: Int = 0, right: Int = 0 }

pub fn Share.effort_on(self, hand: Hand) -> Int {
  claim result == @shows(:effort_on(hand))

  match hand {
    :left => @left
    :right => @right
  }
}

fn Share.plus(self, other: Share) -> Share {
  Share {
    count: @count + other.count,
    effort: @effort + other.effort,
    left: @left + other.left,
    right: @right + other.right,
  }
}

// Some effort, divided up in three ways.
pub type Load {
  pub readonly total: Int = 0,
  pub readonly by_finger: Map<Finger?, Share> = Map(),
  pub readonly by_stroke: Map<Stroke, Share> = Map(),
  pub readonly by_device: Map<Text, Share> = Map(),
  pub readonly unplaced_keys: Set<Text> = Set(),
}
  // No effort goes missing from any of them, and none is counted twice.
  claim @total == @by_finger.values().sum(share => share.effort)
  claim @total == @by_stroke.values().sum(share => share.effort)
  claim @total == @by_device.values().sum(share => share.effort)

// What this shows for `part`.
pub spec fn Load.shows(self, part: Part, figure: Figure) -> Int {
  match part {
    :whole => if figure is :effort {
      @total
    } else {
      @by_stroke.entry_list().sum(it => it.value.shows(figure))
    }
    :finger(finger) => @by_finger.get(finger)?.shows(figure) else 0
    :hand(hand) => @by_finger.entry_list()
      .sum(it => if it.key?.hand == hand { it.value.shows(figure) } else { 0 })
    :stroke(stroke) => @by_stroke.get(stroke)?.shows(figure) else 0
    :kind(kind) => @by_stroke.entry_list()
      .sum(it => if it.key.kind() == kind { it.value.shows(figure) } else { 0 })
    :device(device) => @by_device.get(device)?.shows(figure) else 0
  }
}

spec fn Share.shows(self, figure: Figure) -> Int {
  match figure {
    :effort => @effort
    :effort_on(hand) => if hand is :left { @left } else { @right }
    :count => @count
  }
}

// What all of its strokes add to that figure of `part`.
pub spec fn Usage.charge(self, part: Part, figure: Figure, weights: Weights) -> Int {
  @counts.entry_list()
    .sum(it => it.value * pricing.charge(part, figure, @device, it.key, @layout, weights))
}

// Whether `key` went down in one of its strokes, and its layout places that key.
pub spec fn Usage.had_finger(self, key: Text) -> Bool {
  @layout.keys.has(key) and any stroke: Stroke { @counts.has(stroke) and stroke.presses(key) }
}

// The same for any of `usages`, or for just those of a `chosen` device.
pub spec fn had_finger(usages: [Usage], chosen: Text?, key: Text) -> Bool {
  usages.any(usage => (chosen is none or chosen == usage.device) and usage.had_finger(key))
}

pub fn Load.new() -> Load {
  claim every part: Part, figure: Figure { result.shows(part, figure) == 0 }

  Load {}
}

pub fn load_of(usages: [Usage], weights: Weights) -> Load {
  claim every part: Part, figure: Figure {
    result.shows(part, figure) == usages.sum(usage => usage.charge(part, figure, weights))
  }

  var load = Load()
  _ = load.add_usages(usages, weights)
  load
}

// Returns the effort that was added.
pub fn Load.add_usages(edit self, usages: [Usage], weights: Weights) -> Int {
  // Every stroke is charged in full, to the finger that its layout gives each of its keys.
  claim every part: Part, figure: Figure {
    @shows(part, figure)
      == (old self).shows(part, figure) + usages.sum(usage => usage.charge(part, figure, weights))
  }

  claim result == @total - old @total

  before = @total
  for usage in usages {
    spec earlier = self
    for stroke, count in usage.counts {
      invariant every part: Part, figure: Figure {
        @shows(part, figure) + _rest.entry_list().sum(
          it => it.value * pricing.charge(part, figure, usage.device, it.key, usage.layout, weights)
        ) == earlier.shows(part, figure) + usage.charge(part, figure, weights)
      }

      @add(usage.device, stroke, count, usage.layout, weights)
    }
  }

  @total - before
}

fn Load.add(edit self, device: Str, stroke: Stroke, count: Int, layout: Layout, weights: Weights) {
  claim every part: Part, figure: Figure {
    @shows(part, figure)
      == (old self).shows(part, figure)
        + count * pricing.charge(part, figure, device, stroke, layout, weights)
  }

  presses = presses_of(stroke, layout, weights)
  var sum = Share {}
  for done, each_press in presses {
    invariant every figure: Figure {
      sum.shows(figure) == count * presses[..done].sum(it => figure.of_press(it.finger, it.effort))
    }

    invariant every part: Part, figure: Figure {
      if part.counts_presses() {
        @shows(part, figure)
          == (old self).shows(part, figure)
            + count * presses[..done].sum(it => it.charge(part, figure, device, stroke))
      }
    }

    share = each_press.share(count)
    sum = sum.plus(share)
    add_share(edit @by_finger, each_press.finger, share)
    if each_press.finger is none { @unplaced_keys.add(each_press.key) }
  }

  proof presses_add_up(presses, device, stroke, layout, weights)
  whole = Share { ..sum, count }  // A stroke counts once, however many presses it takes.
  prove every part: Part, figure: Figure {
    if not part.counts_presses() {
      count * pricing.charge(part, figure, device, stroke, layout, weights)
        == if part.includes(device, stroke, none) { whole.shows(figure) } else { 0 }
    }
  }

  add_share(edit @by_stroke, stroke, whole)
  add_share(edit @by_device, copy device, whole)
  @total += whole.effort

  // The claim, for one kind of part at a time.
  prove every part: Part, figure: Figure {
    if part.counts_presses() {
      @shows(part, figure)
        == (old self).shows(part, figure)
          + count * presses.sum(it => it.charge(part, figure, device, stroke))
    }
  }

  prove every figure: Figure {
    @shows(:whole, figure) == (old self).shows(:whole, figure) + whole.shows(figure)
  }

  prove every kind: Kind, figure: Figure {
    @shows(:kind(kind), figure)
      == (old self).shows(:kind(kind), figure)
        + if stroke.kind() == kind { whole.shows(figure) } else { 0 }
  }

  prove every other: Stroke, figure: Figure {
    @shows(:stroke(other), figure)
      == (old self).shows(:stroke(other), figure)
        + if stroke == other { whole.shows(figure) } else { 0 }
  }

  prove every other: Text, figure: Figure {
    @shows(:device(other), figure)
      == (old self).shows(:device(other), figure)
        + if device == other { whole.shows(figure) } else { 0 }
  }

  // Together, those four steps cover every part that counts whole strokes.
  prove every part: Part, figure: Figure {
    if not part.counts_presses() {
      @shows(part, figure)
        == (old self).shows(part, figure)
          + if part.includes(device, stroke, none) { whole.shows(figure) } else { 0 }
    }
  }
}

inline fn add_share<K: Key + Copy + Owned>(edit shares: Map<K, Share>, take key: K, added: Share) {
  claim shares.values().sum(it => it.effort)
    == (old shares).values().sum(it => it.effort) + added.effort

  edit share = shares.get_or_insert(key, Share {})
  share = share.plus(added)
}

// `effort` is the sum of the next three.
pub data Totals is Json {
  effort: Int,
  left_hand: Int,
  right_hand: Int,
  unplaced: Int,
  keys: Int,
  shortcuts: Int,
  clicks: Int,
}

pub fn Load.totals(self) -> Totals {
  claim result.effort == result.left_hand + result.right_hand + result.unplaced
  claim result.keys + result.shortcuts + result.clicks == @shows(:whole, :count)
  claim result.effort == @shows(:whole, :effort)
    and result.left_hand == @shows(:hand(:left), :effort)
    and result.right_hand == @shows(:hand(:right), :effort)
    and result.unplaced == @shows(:hand(none), :effort)
    and result.keys == @shows(:kind(:key), :count)
    and result.shortcuts == @shows(:kind(:shortcut), :count)
    and result.clicks == @shows(:kind(:click), :count)

  Totals {
    effort: @total,
    left_hand: @effort_of(:left),
    right_hand: @effort_of(:right),
    unplaced: @effort_of(none),
    keys: @count_of(:key),
    shortcuts: @count_of(:shortcut),
    clicks: @count_of(:click),
  }
}

pub fn Load.effort_of(self, hand: Hand?) -> Int {
  @by_finger.entry_list().sum(it => if it.key?.hand == hand { it.value.effort } else { 0 })
}

fn Load.count_of(self, kind: Kind) -> Int {
  @by_stroke.entry_list().sum(it => if it.key.kind() == kind { it.value.count } else { 0 })
}

// A stroke's presses add up to what src/pricing.stet charges for it.
proof fn presses_add_up(
  presses: [Press],
  device: Str,
  stroke: Stroke,
  layout: Layout,
  weights: Weights,
) {
  require are_presses_of(presses, stroke, layout, weights)
  claim every part: Part, figure: Figure {
    pricing.charge(part, figure, device, stroke, layout, weights)
      == if part.counts_presses() {
        presses.sum(it => it.charge(part, figure, device, stroke))
      } else if not part.includes(device, stroke, none) {
        0
      } else if figure is not :count {
        presses.sum(it => figure.of_press(it.finger, it.effort))
      } else {
        1
      }
  } by {
    spec held = stroke.held_list()
    prove every n in 0..=held.size {
      held[..n].sum(it => pricing.held_charge(part, figure, device, it, stroke, layout, weights))
        == if part.counts_presses() {
          presses[..n].sum(it => it.charge(part, figure, device, stroke))
        } else if part.includes(device, stroke, none) and figure is not :count {
          presses[..n].sum(it => figure.of_press(it.finger, it.effort))
        } else {
          0
        }
    }

    prove presses == presses[..held.size] + [presses[held.size]]
  }
}
