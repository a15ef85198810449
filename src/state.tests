// These tests break each rule in `State.rules` on purpose. The routes never do, so nothing else
// would notice if a rule were weakened or removed.

fn one_press(count: Int) -> Counts { [(Stroke.parse("e") else panic("e is a key"), count)] }

// The desk has reported minutes 10 to 19, and was active in minute 12.
fn sample_state() -> State {
  var state = State {}
  state.devices.put("desk", Device { since: 0, reported: [Span { from: 10, to: 20 }] })
  state.counts.put(("desk", 12), one_press(1))
  state
}

fn is_allowed(make_edit: fn(edit State)) -> Bool { is_allowed_from(sample_state(), make_edit) }

fn is_allowed_from(before: State, make_edit: fn(edit State)) -> Bool {
  var after = copy before, tx = saved_state.fake_tx("", Moment.epoch())
  make_edit(edit after)
  saved_state.run_rules(before, after, edit tx)
  tx.broken_rule is none
}

fn set_reported(edit state: State, from: Int, to: Int) {
  _ = state.devices.update("desk", desk => { desk.reported = [Span { from, to }] })
}

test "recorded counts never change" {
  expect not is_allowed(state => state.counts.put(("desk", 12), one_press(2)))
  expect not is_allowed(state => state.counts.remove(("desk", 12)))
}

test "counts only arrive with the first report of their minute" {
  expect not is_allowed(state => state.counts.put(("desk", 13), one_press(1)))
  expect not is_allowed(state => state.counts.put(("desk", 20), one_press(1)))
  expect is_allowed(state => {
    state.counts.put(("desk", 20), one_press(1))
    set_reported(edit state, 10, 21)
  })
}

test "a reported minute stays reported" {
  expect not is_allowed(state => set_reported(edit state, 11, 30))
  expect not is_allowed(state => state.devices.remove("desk"))
}

test "a device's layouts exist" {
  expect not is_allowed(state => {
    _ = state.devices.update("desk", desk => desk.switches.push(Switch { from: 0, layout: "none" }))
  })
}

test "a layout that's in use never changes" {
  var before = sample_state()
  before.layouts.put("mine", Layout { keys: Map() })
  _ = before.devices.update("desk", desk => desk.switches.push(Switch { from: 0, layout: "mine" }))
  expect not is_allowed_from(before, state => state.layouts.remove("mine"))
  expect is_allowed_from(before, state => state.layouts.put("other", Layout { keys: Map() }))
}
