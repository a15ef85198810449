// Turns counts into effort, by a layout and the owner's weights.
import json { Json }
import ./layouts { Finger, Hand, Layout, Place }
import ./strokes { Kind, Stroke }
import ./weights { Weights }

// One key going down once. `finger` is none if the layout doesn't place the key.
data Press { key: Text, finger: Finger?, effort: Int }

// The presses that make a stroke: each modifier, and then the key itself.
fn presses_of(stroke: Stroke, layout: Layout, weights: Weights) -> List<Press> {
  place = layout.keys.get(stroke.key)
  held = stroke.held_keys().map(modifier => {
    modifier_place = layout.keys.get(modifier)
    one_hand = place is not none and modifier_place?.finger.hand == place?.finger.hand
    press(
      modifier,
      modifier_place,
      weights,
      weights.held + if one_hand { weights.same_hand } else { 0 },
    )
  })

  extra = if strokes.is_button(stroke.key) { weights.click } else { 0 }
  held + [press(stroke.key, place, weights, extra)]
}

fn press(key: Str, place: Place?, weights: Weights, extra: Int) -> Press {
  found = place else return Press { key, finger: none, effort: weights.unplaced + extra }
  effort = weights.of_finger(found.finger) + weights.of_reach(found.reach) + extra
  Press { key, finger: found.finger, effort }
}

// What one device counted while it had one layout.
pub data Usage { device: Text, layout: Layout, counts: Map<Stroke, Int> }

pub data Share { count: Int = 0, effort: Int = 0 }

// Some effort, divided up in three ways.
pub type Load {
  pub readonly total: Int = 0,
  pub readonly by_finger: Map<Finger?, Share> = Map(),
  pub readonly by_stroke: Map<Stroke, Share> = Map(),
  pub readonly by_device: Map<Text, Share> = Map(),
  pub readonly unplaced_keys: Set<Text> = Set(),
}
  // No effort goes missing from any of them, and none is counted twice.
  claim @total == @by_finger.values().sum(share => share.effort)
  claim @total == @by_stroke.values().sum(share => share.effort)
  claim @total == @by_device.values().sum(share => share.effort)

pub fn Load.new() -> Load { Load {} }

pub fn load_of(usages: [Usage], weights: Weights) -> Load {
  var load = Load()
  _ = load.add_usages(usages, weights)
  load
}

// Returns the effort that was added.
pub fn Load.add_usages(edit self, usages: [Usage], weights: Weights) -> Int {
  before = @total
  for usage in usages {
    for stroke, count in usage.counts {
      @add(usage.device, stroke, count, presses_of(stroke, usage.layout, weights))
    }
  }

  @total - before
}

fn Load.add(edit self, device: Str, stroke: Stroke, count: Int, presses: [Press]) {
  var effort = 0
  for each_press in presses {
    effort += count * each_press.effort
    add_share(edit @by_finger, each_press.finger, count, count * each_press.effort)
    if each_press.finger is none { @unplaced_keys.add(each_press.key) }
  }

  add_share(edit @by_stroke, stroke, count, effort)
  add_share(edit @by_device, copy device, count, effort)
  @total += effort
}

fn add_share<K: Key + Copy + Owned>(
  edit shares: Map<K, Share>,
  take key: K,
  count: Int,
  effort: Int,
) {
  claim shares.values().sum(it => it.effort) == (old shares).values().sum(it => it.effort) + effort

  edit share = shares.get_or_insert(key, Share {})
  share.count += count
  share.effort += effort
}

// `effort` is the sum of the next three.
pub data Totals is Json {
  effort: Int,
  left_hand: Int,
  right_hand: Int,
  unplaced: Int,
  keys: Int,
  shortcuts: Int,
  clicks: Int,
}

pub fn Load.totals(self) -> Totals {
  claim result.effort == result.left_hand + result.right_hand + result.unplaced

  Totals {
    effort: @total,
    left_hand: @effort_of(:left),
    right_hand: @effort_of(:right),
    unplaced: @effort_of(none),
    keys: @count_of(:key),
    shortcuts: @count_of(:shortcut),
    clicks: @count_of(:click),
  }
}

fn Load.effort_of(self, hand: Hand?) -> Int {
  @by_finger.entry_list().sum(it => if it.key?.hand == hand { it.value.effort } else { 0 })
}

fn Load.count_of(self, kind: Kind) -> Int {
  @by_stroke.entry_list().sum(it => if it.key.kind() == kind { it.value.count } else { 0 })
}
