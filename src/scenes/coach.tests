// What a coach sees, and what a coach can't tell.
import server/scenarios { Reply, wait }
import server/two_worlds
import ../main { with_server }
import ./helpers/diaries {
  add_half_a_day_on_a_laptop, record_a_morning, record_sixteen_days, set_up_desk,
}
import ./helpers/replies { figures, figures_on, refusal_in, spans_at }
import ./helpers/requests {
  add_coach, add_device, add_qwerty_device, at, december_days, one_key, owner, rate, report, retire,
  save_layout, save_layouts, switch_layout, the_fourth, today,
}

with main

test "a coach sees daily totals and rest patterns until their token is revoked" {
  with_server(() => {
    _ = record_a_morning()
    coach = add_coach("kim")
    expect coach.get("/days?{today}").body
      == [
        `{"time_zone":"UTC","min_break_minutes":5,"days":[{"date":"2027-03-01","confirmed":false,`,
        `"totals":null,"usual_effort":null,"percent_of_usual":null,"usual_confirmed":true,`,
        `"minutes":{"active":3,"rest":57,"unconfirmed":0,"untracked":480,"active_unconfirmed":0},`,
        `"longest_stretch":{"from":"2027-03-01T08:29:00Z","to":"2027-03-01T08:31:00Z","minutes":2,`,
        `"confirmed":true},"breaks":[`,
        `{"from":"2027-03-01T08:00:00Z","to":"2027-03-01T08:29:00Z","minutes":29},`,
        `{"from":"2027-03-01T08:31:00Z","to":"2027-03-01T08:50:00Z","minutes":19},`,
        `{"from":"2027-03-01T08:51:00Z","to":"2027-03-01T09:00:00Z","minutes":9}],"soreness":null}]}`,
      ].join("")

    wait(15h)
    for name in ["desk", "laptop"] { expect retire(name, "09:00").status() == 200 }
    expect coach.get("/days?{today}").json_at("days.0.totals")
      == `{"effort":2220,"left_hand":2065,"right_hand":140,"unplaced":15,"keys":121,"shortcuts":7,"clicks":2}`

    expect owner().post("/coaches", `{"name":"kim"}`).text_at("error") == "name_taken"
    expect owner().get("/coaches").body == `{"coaches":["kim"]}`
    expect owner().delete("/coaches/desk").status() == 404
    expect owner().delete("/coaches/kim").status() == 204
    expect coach.get("/days").status() == 401
  })
}

test "there can be 100 coaches, and revoking one makes room for another" {
  with_server(() => {
    _ = set_up_desk()
    for number in 0..100 { _ = add_coach("coach-{number}") }
    expect refusal_in(owner().post("/coaches", `{"name":"kim"}`)) == "409 too_many_coaches"
    expect owner().delete("/coaches/coach-0").status() == 204
    expect owner().post("/coaches", `{"name":"kim"}`).status() == 201
  })
}

test "a coach sees a day's totals only while that day is confirmed" {
  with_server(() => {
    save_layouts()
    (desk, coach) = (add_qwerty_device("desk", "01-04T09:00"), add_coach("kim"))
    day = "/days?{the_fourth}"
    for (from, to, counts, effort) in [
      ("01-04T09:00", "01-04T09:10", `{"e":10}`, 150),
      ("01-04T09:10", "01-04T09:11", `{"space":1}`, 158),
    ] {
      expect report(desk, from, to, [(copy from, copy counts)]).status() == 200
      expect coach.get(day).json_at("days.0.confirmed") == "false"
      expect coach.get(day).json_at("days.0.totals") == "null"
      expect owner().get(day).int_at("days.0.totals.effort") == effort
    }

    for client in [owner(), coach] {
      expect client.get(day).json_at("days.0.minutes")
        == `{"active":2,"rest":9,"unconfirmed":889,"untracked":540,"active_unconfirmed":0}`
      expect spans_at(client.get(day), "days.0.breaks") == [(at("01-04T09:01"), at("01-04T09:10"))]
    }

    expect report(desk, "01-04T09:11", "01-05T00:00").status() == 200
    totals: Str = `{"effort":158,"left_hand":150,"right_hand":8,"unplaced":0,"keys":11,"shortcuts":0,"clicks":0}`
    zeros: Str =
      `{"effort":0,"left_hand":0,"right_hand":0,"unplaced":0,"keys":0,"shortcuts":0,"clicks":0}`
    expect coach.get(day).body == owner().get(day).body
    around = coach.get("/days?from=2027-01-03&to=2027-01-05")
    expect [0, 1, 2].map(it => around.json_at("days.{it}.confirmed")) == ["true", "true", "false"]
    expect [0, 1, 2].map(it => around.json_at("days.{it}.totals")) == [zeros, totals, "null"]

    // A computer that's added later can owe part of a day that was confirmed.
    laptop = add_qwerty_device("laptop", "01-04T20:00")
    expect coach.get(day).json_at("days.0.totals") == "null"
    expect spans_at(coach.get(day), "days.0.breaks")
      == [(at("01-04T09:01"), at("01-04T09:10")), (at("01-04T09:11"), at("01-04T20:00"))]
    expect report(laptop, "01-04T20:00", "01-05T00:00").status() == 200
    expect coach.get(day).json_at("days.0.totals") == totals

    // Today and tomorrow aren't over, though nothing is owed.
    for device in [desk, laptop] {
      expect report(device, "01-05T00:00", "09:00").status() == 200
    }

    ahead: Str = "/days?from=2027-03-01&to=2027-03-02"
    for index in 0..2 {
      expect coach.get(ahead).json_at("days.{index}.totals") == "null"
      expect owner().get(ahead).json_at("days.{index}.totals") == zeros
    }
  })
}

test "a coach misses just the figures that depend on the effort of an unconfirmed day" {
  with_server(() => {
    _ = record_sixteen_days()
    add_half_a_day_on_a_laptop()
    coach = add_coach("kim")
    dates = december_days(1, 16)
    expect figures(coach, dates)[..6] == figures(owner(), dates)[..6]
    expect figures_on(coach, [7, 8, 9, 15]) == ["241.7 null", "null null", "null null", "null null"]
    expect figures(coach, december_days(8, 8)) == ["null null"]

    expect retire("laptop", "2026-12-07T12:00").status() == 200
    expect figures(coach, dates) == figures(owner(), dates)

    // The days from the 17th on are unconfirmed too, but have no active minute.
    expect figures(coach, december_days(23, 24)) == ["10.0 0", "null null"]
  })
}

// One way for a diary to differ from the usual one, while each day's totals and each minute's mark
// stay the same.
type Difference = keys | shortcuts | unplaced_keys | time_of_day | devices | layout | weights

fn record_on(name: Str, layout: Str, minutes: [(Text, Text)]) -> Reply {
  device = add_device(name, "02-28T20:00")
  expect switch_layout(name, "02-28T20:00", layout).status() == 200
  sent = report(device, "02-28T20:00", "08:00", minutes)
  expect sent.status() == 200
  sent
}

// Two stretches of one minute each, yesterday evening. Every key is under the left pinky.
fn record_an_evening(difference: Difference?) -> Reply {
  (layout, place): (Str, Str) = if difference is some(:layout) {
    ("other", `{"finger":"left_ring","reach":"near"}`)  // 16 + 4 is 20 too
  } else {
    ("mine", `{"finger":"left_pinky","reach":"home"}`)
  }

  save_layout(layout, ["a", "b", "left_ctrl", "left_alt"], _ => place)
  if difference is some(:weights) {
    expect owner().patch("/weights", `{"held":15,"same_hand":0}`).status() == 200
  }

  (early, late): (Text, Text) = match difference {
    some(:keys) => (`{"b":9,"left_ctrl+a":2}`, `{"b":1,"f5":1}`)
    some(:shortcuts) => (`{"a":9,"left_alt+b":1,"left_ctrl+b":1}`, `{"a":1,"f5":1}`)
    some(:unplaced_keys) => (`{"a":9,"left_ctrl+a":2}`, `{"a":1,"z":1}`)
    some(:time_of_day) => (`{"a":1,"f5":1}`, `{"a":9,"left_ctrl+a":2}`)
    else => (`{"a":9,"left_ctrl+a":2}`, `{"a":1,"f5":1}`)
  }

  minutes: List<(Text, Text)> = [("02-28T20:10", early), ("02-28T20:40", late)]
  if difference is not some(:devices) { return record_on("desk", layout, minutes) }
  _ = record_on("laptop", layout, minutes[..1])
  record_on("tablet", layout, minutes[1..])
}

test "a coach can't tell apart diaries with the same daily totals and rest patterns" {
  set_time_limit(5m)
  difference = each(Difference.all)
  two_worlds.run(with_server, worlds => {
    coach = add_coach("kim")
    _ = worlds.secretly_either(
      owner: owner(),
      outsiders: [coach],
      () => record_an_evening(none),
      () => record_an_evening(difference),
    )

    expect coach.get("/days").int_at("days.5.totals.effort") == 10 * 20 + 2 * 55 + 15
    worlds.also_get([
      "/days?from=2027-02-28&to=2027-02-28&device=desk&layout=mine&limit=1",
      "/days?from=2027-02-28T20:30:00Z",
      "/days?from=2020-01-01",
    ])
  })
}

// `counts` is in one minute of each of four days, which are unconfirmed in different ways. The
// laptop owes the first minute of the 25th, the active minute of the 26th and the last of the 27th.
// The 24th and the 28th are confirmed, and today isn't over.
fn record_unconfirmed_days(counts: Str) -> Reply {
  (desk, laptop) = (add_device("desk", "02-24T00:00"), add_device("laptop", "02-25T00:00"))
  expect switch_layout("desk", "02-24T00:00", "mine").status() == 200
  expect report(laptop, "02-25T00:01", "02-26T08:00").status() == 200
  expect report(laptop, "02-26T08:01", "02-27T23:59").status() == 200
  expect report(laptop, "02-28T00:00", "09:00").status() == 200
  times: List<Text> = ["02-25T08:00", "02-26T08:00", "02-27T08:00", "08:00"]
  minutes = times.map(time => (copy time, copy counts))
    + [("02-24T08:00", one_key), ("02-28T08:00", one_key)]
  sent = report(desk, "02-24T00:00", "09:00", minutes)
  expect sent.status() == 200
  sent
}

test "nothing that a coach is sent depends on what was pressed on a day that isn't confirmed" {
  set_time_limit(5m)
  two_worlds.run(with_server, worlds => {
    _ = owner().put("/layouts/mine", `{"keys":{"space":{"finger":"right_thumb","reach":"home"}}}`)
    coach = add_coach("kim")
    _ = worlds.secretly_either(
      owner: owner(),
      outsiders: [coach],
      () => record_unconfirmed_days(`{"space":1}`),
      () => record_unconfirmed_days(`{"e":40,"left_ctrl+c":2,"left_click":3,"f5":1}`),
    )

    expect coach.get("/days").int_at("days.5.totals.keys") == 1
    worlds.also_get([
      "/days?from=2027-02-26&to=2027-03-02",
      "/days?from=2027-02-26&to=2027-02-26",
      "/days?from=2027-03-02&to=2027-03-09",
    ])
  })
}

test "neither a coach nor a device can tell that a day is rated" {
  set_time_limit(5m)
  two_worlds.run(with_server, worlds => {
    _ = owner().put("/layouts/mine", `{"keys":{}}`)
    (desk, coach) = (add_device("desk", "02-28T00:00"), add_coach("kim"))
    _ = switch_layout("desk", "02-28T00:00", "mine")
    _ = report(desk, "02-28T00:00", "08:00", [("02-28T20:00", one_key)])

    // Yesterday is confirmed, and today isn't.
    _ = worlds.secretly(owner: owner(), outsiders: [coach, desk], () => {
      _ = rate("2027-02-28", `{"left":2,"right":9}`)
      rate("2027-03-01", `{"left":7}`)
    })

    worlds.also_get(["/days?from=2027-02-28&to=2027-02-28"])
  })
}
