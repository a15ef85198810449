// These tests break each rule in `State.rules` on purpose. The routes never do, so nothing else
// would notice if a rule were weakened or removed.
import random
import ./layouts { Place }

fn one_press(count: Int) -> Counts { [(Stroke.parse("e") else panic("e is a key"), count)] }

// The desk has reported minutes 10 to 19, and was active in minute 12.
fn sample_state() -> State {
  var state = State {}
  state.devices.put("desk", Device { since: 0, reported: [Span { from: 10, to: 20 }] })
  state.counts.put(("desk", 12), one_press(1))
  state
}

table Caller | id: Str         | role: Int {
  owner      | "OWNER_TOKEN"   | 3
  coach      | "coach:desk"    | 2
  desk       | "device:desk"   | 1
  laptop     | "device:laptop" | 1
}

// The name of the first rule that the change breaks, if it breaks any.
fn broken_rule(by: Caller, make_edit: fn(edit State)) -> Text? {
  broken_rule_from(sample_state(), by, make_edit)
}

fn broken_rule_from(before: State, by: Caller, make_edit: fn(edit State)) -> Text? {
  var after = copy before, tx = saved_state.fake_tx(by.id, Moment.epoch(), by.role)
  make_edit(edit after)
  saved_state.run_rules(before, after, edit tx)
  tx.broken_rule.map(rule => copy Str(rule.text()))
}

fn set_reported(edit state: State, from: Int, to: Int) {
  _ = state.devices.update("desk", desk => { desk.reported = [Span { from, to }] })
}

test "recorded counts never change" {
  rule: Str = "recorded counts never change"
  expect broken_rule(:desk, state => state.counts.put(("desk", 12), one_press(2))) == rule
  expect broken_rule(:desk, state => state.counts.remove(("desk", 12))) == rule
}

fn report_minute_20(edit state: State) {
  state.counts.put(("desk", 20), one_press(1))
  set_reported(edit state, 10, 21)
}

test "counts only arrive with the first report of their minute" {
  rule: Str = "counts only arrive with the first report of their minute"
  expect broken_rule(:desk, state => state.counts.put(("desk", 13), one_press(1))) == rule
  expect broken_rule(:desk, state => state.counts.put(("desk", 20), one_press(1))) == rule
  expect broken_rule(:desk, report_minute_20) is none
}

test "a reported minute stays reported" {
  rule: Str = "a reported minute stays reported"
  expect broken_rule(:desk, state => set_reported(edit state, 11, 30)) == rule
  expect broken_rule(:owner, state => state.devices.remove("desk")) == rule
}

test "only a device's own token reports for it" {
  rule: Str = "only a device's own token reports for it"
  by = each(Caller.owner, :coach, :laptop)
  expect broken_rule(by, report_minute_20) == rule
  expect broken_rule(by, state => set_reported(edit state, 10, 21)) == rule
  expect broken_rule(by, state => state.repertoires.put("desk", Set())) == rule
  expect broken_rule(by, state => {
    state.devices.put("pi", Device { since: 0, reported: [Span { from: 0, to: 1 }] })
  }) == rule
}

fn rate_a_day(edit state: State) {
  state.ratings.put(time.date(Moment.epoch()), Rating { left: 1, right: none })
}

type OwnersEdit = setting | weight | layout | token | new_device | retirement | correction | rating

fn make_owners_edit(edit state: State, kind: OwnersEdit) {
  match kind {
    :setting => state.settings.min_break_minutes = 1
    :weight => state.weights.held = 0
    :layout => state.layouts.put("mine", Layout { keys: Map() })
    :token => state.tokens.put("coach:kim", Token { hash: "00", role: 2 })
    :new_device => state.devices.put("pi", Device { since: 0 })
    :correction => state.note_correction(Consent { correct_history: true })
    :rating => rate_a_day(edit state)
    :retirement => {
      _ = state.devices.update("desk", desk => { desk.until = 20 })
    }
  }
}

test "only the owner does anything but report" {
  kind = each(OwnersEdit.all)
  expect broken_rule(:owner, state => make_owners_edit(edit state, kind)) is none
  expect broken_rule(each(Caller.coach, :desk), state => make_owners_edit(edit state, kind))
    == "only the owner does anything but report"
}

test "rating a day changes no history" {
  kind = each(OwnersEdit.setting, :weight, :layout, :new_device, :retirement)
  expect broken_rule(:owner, state => {
    rate_a_day(edit state)
    make_owners_edit(edit state, kind)
  }) == "rating a day changes no history"
}

fn set_switches(edit state: State, switches: [(Int, Str)]) {
  _ = state.devices.update("desk", desk => {
    desk.switches = switches.map(((from, layout)) => Switch { from, layout })
  })
}

test "a reported minute keeps its layout, unless that's corrected" {
  var before = sample_state()
  for name in ["old", "new"] { before.layouts.put(name, Layout { keys: Map() }) }
  set_switches(edit before, [(0, "old")])

  rewrites: List<List<(Int, Str)>> = [[], [(0, "new")], [(11, "old")], [(0, "old"), (19, "new")]]
  for switches in rewrites {
    expect broken_rule_from(before, :owner, state => set_switches(edit state, switches))
      == "a reported minute keeps its layout, unless that's corrected"
    expect broken_rule_from(before, :owner, state => {
      set_switches(edit state, switches)
      state.note_correction(Consent { correct_history: true })
    }) is none
  }

  expect broken_rule_from(before, :owner, state => {
    set_switches(edit state, [(0, "new"), (10, "old"), (20, "new")])
  }) is none
}

test "a device's layouts exist" {
  expect broken_rule(:owner, state => {
    _ = state.devices.update("desk", desk => desk.switches.push(Switch {
      from: 20,
      layout: "none",
    }))
  }) == "a device's layouts exist"
}

test "a layout that's in use never changes" {
  var before = sample_state()
  before.layouts.put("mine", Layout { keys: Map() })
  _ = before.devices.update("desk", desk => desk.switches.push(Switch { from: 0, layout: "mine" }))
  expect broken_rule_from(before, :owner, state => state.layouts.remove("mine"))
    == "A device has or had this layout, so save your changes under another name."
  expect broken_rule_from(before, :owner, state => state.layouts.put("other", Layout {
    keys: Map(),
  })) is none
}

type Placings = List<(Text, Place)> where it.size <= 8

// `moved` is one key's new place, or none to take it out.
test "a layout that's in use is refused just when a key's place differs" (
  placings: Placings,
  seed: Int,
  moved: (Text, Place?)?,
) {
  keys = Map.of_pairs(placings)
  var before = sample_state()
  before.layouts.put("mine", Layout { keys })
  set_switches(edit before, [(0, "mine")])

  var sent = keys.map((key, place) => (copy key, place)), rng = random.new(seed)
  if moved is some((key, place)) {
    sent.retain(it => it.0 != key)
    if place is some(found) { sent.push((key, found)) }
  }

  rng.shuffle(edit sent)
  refusal = broken_rule_from(before, :owner, state => {
    state.layouts.put("mine", Layout { keys: Map.of_pairs(sent) })
  })

  expect (refusal is not none) == (moved is some((key, place)) and keys.get(key) != place)
}
