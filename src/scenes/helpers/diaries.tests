// The sample diaries that several subjects' scenes begin with.
import json
import random
import server/scenarios { TestClient }
import ../../model { Computer, Keyboard }
import ../../strain_model { Typed, Typing }
import ./requests {
  add_device, add_qwerty_device, owner, qwerty, rate, report, save_layouts, start_of, switch_layout,
}

// QWERTY is the only layout, and the desk has it from the start of December. Nothing is reported.
pub fn set_up_desk() -> TestClient {
  expect owner().put("/layouts/qwerty", qwerty).status() == 201
  add_qwerty_device("desk", start_of(1))
}

// The desk goes from QWERTY to Colemak at 08:30, and the laptop keeps QWERTY. With the default
// weights, an e costs 15 on QWERTY and 11 on Colemak, left_ctrl+c costs 60 on both, and
// left_ctrl+p costs 59 on both.
pub fn record_a_morning() -> TestClient {
  save_layouts()
  (desk, laptop) = (add_device("desk", "08:00"), add_device("laptop", "08:00"))
  _ = switch_layout("desk", "08:00", "qwerty")
  _ = switch_layout("desk", "08:30", "colemak")
  _ = switch_layout("laptop", "08:00", "qwerty")
  _ = report(desk, "08:00", "09:00", [
    ("08:29", `{"e":10,"left_ctrl+c":2}`),
    ("08:30", `{"e":10}`),
    ("08:50", `{"left_ctrl+p":5,"f5":1}`),
  ])
  _ = report(laptop, "08:00", "09:00", [("08:30", `{"e":100,"left_click":2}`)])
  desk
}

// In Kathmandu, a day ends at 18:15 UTC. The desk is used on both sides of two such midnights, and
// it owes part of the evening that follows. An e costs 15 on QWERTY and 11 on Colemak.
pub fn record_around_midnights() {
  save_layouts()
  desk = add_device("desk", "02-27T00:00")
  _ = switch_layout("desk", "02-27T00:00", "qwerty")
  sent = report(desk, "02-27T00:00", "02-28T18:20", [
    ("02-27T18:14", `{"e":1}`),
    ("02-27T18:30", `{"e":10}`),
    ("02-28T18:14", `{"e":100}`),
    ("02-28T18:15", `{"e":1000}`),
  ])

  expect sent.status() == 200
  expect report(desk, "02-28T23:00", "01:00", [("02-28T23:30", `{"e":10000}`)]).status() == 200
}

// The 1st is partly untracked, and the 6th is only half reported.
pub fn record_december() -> TestClient {
  save_layouts()
  desk = add_qwerty_device("desk", "2026-12-01T08:00")
  sent = report(desk, "2026-12-01T08:00", "2026-12-06T12:00", [
    ("2026-12-01T09:00", `{"e":100}`),
    ("2026-12-02T09:00", `{"e":10,"j":10}`),
    ("2026-12-03T09:00", `{"e":10,"left_ctrl+c":5}`),
    ("2026-12-03T09:03", `{"left_ctrl+k":4,"left_shift+a":1}`),
    ("2026-12-04T09:00", `{"e":21,"é":2}`),
    ("2026-12-04T14:00", `{"left_ctrl+c":1}`),
    ("2026-12-06T09:00", `{"e":50}`),
  ])

  expect sent.status() == 200
  desk
}

pub fn rate_december() {
  for (day, rating) in [
    (1, `{"left":9}`),
    (2, `{"left":1,"right":5}`),
    (3, `{"left":7,"right":0}`),
    (4, `{"left":4,"right":0}`),
    (5, `{"left":6,"right":6}`),
    (5, `{"left":3}`),
    (6, `{"left":8}`),
  ] {
    expect rate("2026-12-0{day}", rating).status() == 200
  }
}

// The desk reports the 1st to the 16th of December, and is used on six of those days.
pub fn record_sixteen_days() -> TestClient {
  save_layouts()
  desk = add_qwerty_device("desk", "2026-12-01T00:00")
  sent = report(desk, "2026-12-01T00:00", "2026-12-17T00:00", [
    ("2026-12-01T09:00", `{"j":20}`),
    ("2026-12-02T09:00", `{"e":15}`),
    ("2026-12-04T09:00", `{"left_ctrl+c":5}`),
    ("2026-12-07T09:00", `{"j":10}`),
    ("2026-12-08T09:00", `{"j":50}`),
    ("2026-12-16T09:00", `{"j":1}`),
  ])

  expect sent.status() == 200
  desk
}

// The laptop is used on the 7th, and owes everything from noon that day.
pub fn add_half_a_day_on_a_laptop() {
  laptop = add_qwerty_device("laptop", "2026-12-07T00:00")
  minutes: List<(Text, Text)> = [("2026-12-07T10:00", `{"j":10}`)]
  expect report(laptop, "2026-12-07T00:00", "2026-12-07T12:00", minutes).status() == 200
}

// Each computer starts on the 10th or 11th of February, switches to a layout at noon on some days,
// and reports most of the days up to the 21st.
pub fn record_at_random(edit rng: random.Rng) -> List<Typing> {
  var typings = List<Typing>()
  for computer in Computer.all {
    first = 10 + rng.below(2)
    client = add_device(computer.name, "02-{first}T00:00")
    var keyboard: Keyboard? = none
    for day in first..=21 {
      var minutes = List<(Text, Text)>()
      for time in ["00:01", "11:59", "12:00", "23:58"] {
        if time == "12:00" and rng.below(2) == 0 {
          chosen = Keyboard.all[rng.below(2)]
          expect switch_layout(computer.name, "02-{day}T12:00", chosen.name).status() == 200
          keyboard = chosen
        }

        if rng.below(3) == 0 { continue }
        (typed, count) = (Typed.all[rng.below(Typed.all.size)], 1 + rng.below(3))
        typings.push(Typing { day, computer, keyboard, typed, count })
        minutes.push(("02-{day}T{time}", json.object().put(typed.text, count).finish()))
      }

      if rng.below(10) == 0 { continue }
      expect report(client, "02-{day}T00:00", "02-{day + 1}T00:00", minutes).status() == 200
    }
  }

  typings
}
