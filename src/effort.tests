fn stroke(name: Str) -> Stroke { Stroke.parse(name) else panic("not a stroke") }

fn sample_layout() -> Layout {
  Layout {
    keys: Map.of_pairs([
      ("c", Place { finger: :left_middle, reach: :near }),
      ("j", Place { finger: :right_index, reach: :home }),
      ("left_ctrl", Place { finger: :left_pinky, reach: :far }),
      ("left_click", Place { finger: :right_index, reach: :home }),
    ]),
  }
}

fn load(counts: [(Str, Int)]) -> Load {
  counted = Map.of(counts, ((name, count)) => (stroke(name), count))
  load_of([Usage { device: "desk", layout: sample_layout(), counts: counted }], Weights {})
}

test "a press costs its finger and its reach" {
  expect load([("j", 1)]).total == 10
  expect load([("c", 3)]).total == 3 * (11 + 4)
  expect load([("left_ctrl", 1)]).total == 20 + 10
  expect load([("left_click", 1)]).total == 10 + 5
}

test "a shortcut costs more if one hand does all of it" {
  expect load([("left_ctrl+j", 1)]).total == (20 + 10 + 5) + 10
  one_handed = load([("left_ctrl+c", 2)])
  (holding, pressing) = (2 * (20 + 10 + 5 + 10), 2 * (11 + 4))
  expect one_handed.by_finger.get(:left_pinky) == Share { count: 2, effort: holding, left: holding }
  expect one_handed.by_finger.get(:left_middle)
    == Share { count: 2, effort: pressing, left: pressing }
}

test "a stroke is split between the hands, and its unplaced keys go to neither" {
  split = load([("left_ctrl+j", 2), ("fn+j", 1)])
  expect split.by_stroke.get(stroke("left_ctrl+j"))
    == Share { count: 2, effort: 90, left: 70, right: 20 }
  expect split.by_stroke.get(stroke("fn+j")) == Share { count: 1, effort: 30, right: 10 }
  expect split.by_device.get("desk") == Share { count: 3, effort: 120, left: 70, right: 30 }
}

test "a key that the layout lacks still counts, and is named" {
  missing = load([("fn+f5", 1), ("left_ctrl+é", 1)])
  expect missing.totals().unplaced == (15 + 5) + 15 + 15
  expect missing.totals().left_hand == 20 + 10 + 5
  expect missing.unplaced_keys == Set.of<Text>(["fn", "f5", "é"])
}

test "totals tell the hands and the kinds of stroke apart" {
  expect load([("j", 4), ("left_ctrl+left_click", 2), ("left_click", 1)]).totals() == Totals {
    effort: 155,
    left_hand: 70,
    right_hand: 85,
    unplaced: 0,
    keys: 4,
    shortcuts: 2,
    clicks: 1,
  }
}

// src/pricing.stet takes these two facts from the code that it checks.
test "a finger's effort goes to the hand in its name" {
  finger = each(Finger.all)
  layout = Layout { keys: Map.of_pairs([("a", Place { finger, reach: :home })]) }
  counts = Map.of_pairs([(stroke("a"), 1)])
  totals = load_of([Usage { device: "desk", layout, counts }], Weights {}).totals()
  expect totals.effort > 0
  expect totals.effort
    == if finger.name.starts_with("left_") { totals.left_hand } else { totals.right_hand }
}

test "every mouse button is a click" {
  button = each("left_click", "right_click", "middle_click", "back_click", "forward_click")
  clicked = load([("fn+{button}", 1), (button, 1)]).totals()
  expect clicked.clicks == 1 and clicked.shortcuts == 1 and clicked.keys == 0
}
