// What /replay shows, and when it refuses a layout.
import json
import random
import server/scenarios { Reply, checkpoint, count_writes_containing, wait }
import ../main { with_server }
import ../model { Computer }
import ./helpers/diaries { record_a_morning, set_up_desk }
import ./helpers/requests {
  add_device, add_qwerty_device, colemak, december_days, owner, qwerty, report, save_layout,
  save_layouts, save_part_of_qwerty, start_of, switch_layout,
}

with main

test "a replay prices the same counts under another layout" {
  with_server(() => {
    _ = record_a_morning()
    everywhere = owner().get("/replay?layout=colemak")
    expect everywhere.json_at("recorded") == owner().get("/load").json_at("load")
    expect everywhere.int_at("change") == 110 * (11 - 15)
    expect everywhere.json_at("days.6") == `{"date":"2027-03-01","recorded":2220,"proposed":1780}`
    expect everywhere.text_at("proposed.fingers.0.name") == "right_middle"
    expect everywhere.int_at("proposed.totals.keys") == 121

    expect owner().get("/replay?layout=colemak&device=desk").int_at("change") == 10 * (11 - 15)
    expect owner().get("/replay?layout=qwerty&device=laptop").int_at("change") == 0
    expect owner().get("/replay?layout=dvorak").text_at("error") == "unknown_layout"
    expect owner().get("/replay?layout=qwerty&device=pi").text_at("error") == "unknown_device"
  })
}

test "a replay gives a finger to a key that was unplaced" {
  with_server(() => {
    desk = set_up_desk()
    more = qwerty.replace(`"e":`, `"f5":{"finger":"left_index","reach":"far"},"e":`)
    expect owner().put("/layouts/more", more).status() == 201
    sent = report(desk, start_of(1), start_of(2), [("2026-12-01T09:00", `{"f5":4}`)])
    expect sent.status() == 200

    replay = owner().get("/replay?layout=more&{december_days(1, 1)}")
    expect replay.int_at("change") == 20
    fields = ["totals.unplaced", "totals.left_hand", "unplaced_keys"]
    expect fields.map(it => replay.json_at("recorded.{it}")) == ["60", "0", `["f5"]`]
    expect fields.map(it => replay.json_at("proposed.{it}")) == ["0", "80", "[]"]
  })
}

test "trying a layout leaves history as it was" {
  with_server(() => {
    _ = record_a_morning()
    views = ["/load", "/days", "/stretches", "/timeline", "/devices"]
    before = views.map(path => owner().get(path).body)

    expect owner().put("/layouts/idea", qwerty.replace("left_middle", "left_thumb")).status() == 201
    writes = count_writes_containing("")
    expect owner().get("/replay?layout=idea").int_at("change") < 0
    expect writes > 0 and count_writes_containing("") == writes
    expect owner().put("/layouts/idea", colemak).status() == 200
    expect owner().delete("/layouts/idea").status() == 204

    expect views.map(path => owner().get(path).body) == before
  })
}

// The keys that a replay's refusal names.
fn missing_keys_in(reply: Reply) -> Text {
  expect reply.status() == 409 and reply.text_at("error") == "missing_keys"
  copy (reply.text_at("message").cut_text(": ").1 else panic("it names no keys"))
}

test "a replay is refused if its layout lacks a key that had a finger" {
  with_server(() => {
    save_layouts()
    save_part_of_qwerty("letters", key => key.size == 1 and key[0].is_letter())
    (desk, laptop) =
      (add_qwerty_device("desk", start_of(1)), add_qwerty_device("laptop", start_of(1)))
    sent = report(desk, start_of(1), start_of(3), [
      ("2026-12-01T09:00", `{"left_ctrl+c":10,"left_click":1,"f5":1}`),
      ("2026-12-02T09:00", `{"c":2,"f5":1}`),
    ])

    expect sent.status() == 200
    first = "/replay?layout=letters&{december_days(1, 1)}"
    expect missing_keys_in(owner().get(first)) == "left_click, left_ctrl"

    second = owner().get("/replay?layout=letters&{december_days(2, 2)}")
    expect ["recorded", "proposed"].map(it => second.int_at("{it}.totals.effort")) == [45, 45]
    expect owner().get("/replay?layout=colemak&{december_days(1, 2)}").status() == 200

    // Only the computer that's being changed counts, and the other refusals come first.
    expect report(laptop, start_of(1), start_of(2), [("2026-12-01T10:00", `{"e":10}`)]).status()
      == 200
    expect owner().get("{first}&device=laptop").int_at("change") == 0
    expect missing_keys_in(owner().get("{first}&device=desk")) == "left_click, left_ctrl"
    tablet = owner().get("{first}&device=tablet")
    expect tablet.status() == 404 and tablet.text_at("error") == "unknown_device"
    expect owner().get("/replay?layout=letters&from=2025-12-01&to=2026-12-02").text_at("error")
      == "period_too_long"
  })
}

test "a refused replay names the first 20 missing keys as they're spelled, and logs none" {
  with_server(() => {
    save_layouts()
    save_part_of_qwerty("empty", _ => false)
    desk = add_qwerty_device("desk", start_of(1))
    twenty = ["'", ",", "\\"] + "abcdefghijklmnopq".chars.map(char => "{char}")
    var counts = json.object()
    for key in twenty.reversed() { counts = counts.put(key, 1) }
    sent = report(desk, start_of(1), start_of(4), [
      (start_of(1), `{"z":1}`),
      (start_of(2), counts.finish()),
      (start_of(3), `{"left_ctrl+a":1}`),
    ])

    expect sent.status() == 200
    since = checkpoint()
    expect missing_keys_in(owner().get("/replay?layout=empty&{december_days(2, 2)}"))
      == twenty.join(", ")
    expect missing_keys_in(owner().get("/replay?layout=empty&{december_days(1, 3)}"))
      == (twenty[..15] + ["left_ctrl"] + twenty[15..19]).join(", ") + ", and more"
    wait(10s)
    expect not since.was_logged("left_ctrl")
  })
}

const few_keys: List<Text> = ["a", "b", "f1", "left_click", "left_ctrl", "left_shift"]

// Saves a layout that has most of `few_keys`, and returns those.
fn save_at_random(name: Str, edit rng: random.Rng) -> List<Text> {
  kept = few_keys.filter(_ => rng.below(4) > 0)
  save_layout(name, kept, _ => `{"finger":"left_pinky","reach":"far"}`)
  kept
}

// One key going down on a day in December.
data Pressed { day: Int, computer: Computer, key: Text, had_finger: Bool }

// Each computer is used twice a day for three days, and may get a new layout before each use.
fn press_at_random(edit rng: random.Rng) -> List<Pressed> {
  var presses = List<Pressed>()
  for computer in Computer.all {
    client = add_device(computer.name, start_of(1))
    var placed = List<Text>(), minutes = List<(Text, Text)>()
    for use in 0..6 {
      day = 1 + use / 2
      time = "2026-12-0{day}T{["00:00", "23:59"][use % 2]}"
      if rng.below(2) == 0 {
        placed = save_at_random("{computer.name}-{use}", edit rng)
        expect switch_layout(computer.name, time, "{computer.name}-{use}").status() == 200
      }

      keys = few_keys[4..].filter(_ => rng.below(3) == 0) + [copy few_keys[rng.below(4)]]
      minutes.push((time, json.object().put(keys.join("+"), 1).finish()))
      presses.append(keys.map(key => Pressed { day, computer, key, had_finger: placed.has(key) }))
    }

    expect report(client, start_of(1), start_of(4), minutes).status() == 200
  }

  presses
}

test "a replay is refused just when it would take a key's finger away" {
  set_time_limit(5m)
  var rng = random.new(each(0..8))
  with_server(() => {
    presses = press_at_random(edit rng)
    for idea in 0..20 {
      proposed = save_at_random("idea-{idea}", edit rng)
      from = 1 + rng.below(3)
      to = from + rng.below(4 - from)
      device = ["", "desk", "laptop"][rng.below(3)]
      reply = owner().get("/replay?layout=idea-{idea}&device={device}&{december_days(from, to)}")
      missing = few_keys.filter(
        key => not proposed.has(key) and presses.any(it => {
          it.key == key
            and it.had_finger
            and from <= it.day <= to
            and ["", it.computer.name].has(device)
        })
      )

      if missing.is_empty() {
        expect reply.int_at("proposed.totals.unplaced") <= reply.int_at("recorded.totals.unplaced")
      } else {
        expect missing_keys_in(reply) == missing.join(", ")
      }
    }
  })
}
