// What README.md says that strokes cost, and who pays. Only claims use this. It's kept apart from
// src/effort.stet, which it checks, so that one slip can't change both.
import ./layouts { Finger, Hand, Layout }
import ./strokes { Kind, Stroke }
import ./weights { Weights }

// Something that effort is shown for. A finger or a hand that's none stands for the unplaced keys.
pub type Part = whole | finger(Finger?) | hand(Hand?) | stroke(Stroke) | kind(Kind) | device(Text)

// Whether `part` includes what `finger` does for `stroke` on `device`.
pub spec fn Part.includes(self, device: Str, stroke: Stroke, finger: Finger?) -> Bool {
  match self {
    :whole => true
    :finger(wanted) => finger == wanted
    :hand(wanted) => finger?.hand == wanted
    :stroke(wanted) => stroke == wanted
    :kind(wanted) => stroke.kind() == wanted
    :device(wanted) => device == wanted
  }
}

// Fingers and hands count each key that goes down. The other parts count a stroke as one.
pub spec fn Part.counts_presses(self) -> Bool { self is :finger(_) | :hand(_) }

pub spec fn finger_for(key: Str, layout: Layout) -> Finger? { layout.keys.get(key)?.finger }

spec fn press_cost(key: Str, layout: Layout, weights: Weights) -> Int {
  place = layout.keys.get(key) else return weights.unplaced
  weights.of_finger(place.finger) + weights.of_reach(place.reach)
}

pub spec fn held_cost(modifier: Str, stroke: Stroke, layout: Layout, weights: Weights) -> Int {
  one_hand = finger_for(modifier, layout) is some(holding)
    and finger_for(stroke.key, layout) is some(pressing)
    and holding.hand == pressing.hand
  press_cost(modifier, layout, weights)
    + weights.held
    + if one_hand { weights.same_hand } else { 0 }
}

pub spec fn last_cost(stroke: Stroke, layout: Layout, weights: Weights) -> Int {
  press_cost(stroke.key, layout, weights)
    + if strokes.is_button(stroke.key) { weights.click } else { 0 }
}

// Each part has these figures. `effort_on` is as much of its effort as one hand's fingers bear.
pub type Figure = effort | effort_on(Hand) | count

// What a press by `finger` that costs `cost` adds to this figure.
pub spec fn Figure.of_press(self, finger: Finger?, cost: Int) -> Int {
  match self {
    :effort => cost
    :effort_on(hand) => if finger?.hand == hand { cost } else { 0 }
    :count => 1
  }
}

// What one `stroke` on `device` adds to that figure of `part`.
pub spec fn charge(
  part: Part,
  figure: Figure,
  device: Str,
  stroke: Stroke,
  layout: Layout,
  weights: Weights,
) -> Int {
  opaque
  held =
    stroke.held_list().sum(it => held_charge(part, figure, device, it, stroke, layout, weights))
  finger = finger_for(stroke.key, layout)
  if not part.includes(device, stroke, finger) { return held }
  held + figure.of_press(finger, last_cost(stroke, layout, weights))
}

pub spec fn held_charge(
  part: Part,
  figure: Figure,
  device: Str,
  modifier: Str,
  stroke: Stroke,
  layout: Layout,
  weights: Weights,
) -> Int {
  finger = finger_for(modifier, layout)
  if not part.includes(device, stroke, finger) { return 0 }
  if figure is :count and not part.counts_presses() { return 0 }
  figure.of_press(finger, held_cost(modifier, stroke, layout, weights))
}
