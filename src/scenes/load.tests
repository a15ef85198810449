// Effort and its rankings, in /load and the views that share its totals.
import server/scenarios { Reply }
import ../main { with_server }
import ./helpers/diaries { record_a_morning, set_up_desk }
import ./helpers/replies { items_at }
import ./helpers/requests {
  add_qwerty_device, december_days, owner, report, save_layouts, start_of, today,
}

with main

test "effort follows each device's layout at the time" {
  with_server(() => {
    _ = record_a_morning()
    load = owner().get("/load?{today}")
    totals: Str = `{"effort":2220,"left_hand":2065,"right_hand":140,"unplaced":15,"keys":121,"shortcuts":7,"clicks":2}`
    expect load.json_at("load.totals") == totals
    expect owner().get("/days?{today}").json_at("days.0.totals") == totals
    expect load.json_at("load.keys.0") == `{"name":"e","count":120,"effort":1760,"percent":79.3}`
    expect load.text_at("load.shortcuts.0.name") == "left_ctrl+p"
    expect load.int_at("load.shortcuts.1.effort") == 120
    expect load.text_at("load.fingers.0.name") == "left_middle"
    expect load.int_at("load.devices.0.effort") == 1530
    expect load.json_at("load.unplaced_keys") == `["f5"]`
    expect owner().get("/load?{today}&limit=1").int_at("load.shortcuts.size") == 1
  })
}

test "the owner's weights apply to all of history" {
  with_server(() => {
    _ = record_a_morning()
    changed = owner().patch("/weights", `{"fingers":{"right_middle":21},"unplaced":0}`)
    expect changed.int_at("fingers.left_pinky") == 20
    expect owner().patch("/weights", `{"held":-1}`).status() == 400
    expect owner().get("/weights").body == changed.body
    expect owner().get("/load").int_at("load.totals.effort") == 2220 + 100 - 15
  })
}

// The desk is active at 09:00 on `date`, and both computers report that whole day.
fn record_one_minute(date: Str, next_date: Str, counts: Str) {
  save_layouts()
  (from, to) = ("{date}T00:00", "{next_date}T00:00")
  (desk, laptop) = (add_qwerty_device("desk", from), add_qwerty_device("laptop", from))
  expect report(desk, from, to, [("{date}T09:00", copy counts)]).status() == 200
  expect report(laptop, from, to).status() == 200
}

// Each line of a ranking, as its name and its effort.
fn ranking_at(reply: Reply, path: Str) -> List<Text> {
  items_at(reply, path).map(line => "{line.text_at("name")} {line.int_at("effort")}")
}

test "capitals and shifted symbols are ranked as keys, and cost as much as ever" {
  with_server(() => {
    record_one_minute(
      "01-05",
      "01-06",
      `{"left_shift+a":10,"right_shift+9":5,"e":3,"left_ctrl+c":2,"left_shift+tab":1,"left_ctrl+left_shift+p":1}`,
    )

    day: Str = "from=2027-01-05&to=2027-01-05"
    load = owner().get("/load?{day}")
    expect ["effort", "keys", "shortcuts"].map(it => load.int_at("load.totals.{it}"))
      == [1261, 18, 4]
    expect ranking_at(load, "load.keys") == ["left_shift+a 590", "right_shift+9 355", "e 45"]

    shortcuts: List<Text> = ["left_ctrl+c 120", "left_ctrl+left_shift+p 88", "left_shift+tab 63"]
    expect ranking_at(load, "load.shortcuts") == shortcuts
    stretches = owner().get("/stretches?{day}")
    expect stretches.int_at("count") == 1
    expect ranking_at(stretches, "stretches.0.shortcuts") == shortcuts
  })
}

test "every view counts a shifted character as a key, and other shifted strokes as shortcuts" {
  with_server(() => {
    record_one_minute(
      "01-06",
      "01-07",
      `{"left_shift+é":1,"left_shift+right_shift+a":1,"left_shift+space":1,"left_shift+f5":1,"left_shift+left_click":1,"right_alt+q":1}`,
    )

    for (view, totals) in [
      ("/days", "days.0.totals"),
      ("/load", "load.totals"),
      ("/stretches", "stretches.0.totals"),
      ("/replay", "recorded.totals"),
      ("/replay", "proposed.totals"),
    ] {
      reply = owner().get("{view}?layout=colemak&from=2027-01-06&to=2027-01-06")
      expect ["keys", "shortcuts", "clicks"].map(it => reply.int_at("{totals}.{it}")) == [2, 4, 0]
    }
  })
}

test "equal efforts are ranked by name, and a stretch lists its three costliest shortcuts" {
  with_server(() => {
    desk = set_up_desk()
    counts: Text = `{"k":10,"d":10,"j":11,"f":11,"left_ctrl+z":1,"left_ctrl+v":1,"left_ctrl+e":1,"left_ctrl+c":1}`
    expect report(desk, start_of(1), start_of(2), [("2026-12-01T09:00", counts)]).status() == 200

    load = owner().get("/load?{december_days(1, 1)}&limit=3")
    expect ranking_at(load, "load.keys") == ["d 110", "f 110", "j 110"]

    stretches = owner().get("/stretches?{december_days(1, 1)}")
    expect stretches.int_at("stretches.0.totals.shortcuts") == 4
    expect ranking_at(stretches, "stretches.0.shortcuts")
      == ["left_ctrl+z 69", "left_ctrl+c 60", "left_ctrl+e 60"]
  })
}
