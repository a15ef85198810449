// The ranking in /stretches, and when it's confirmed.
import json
import random
import server/scenarios { Reply, wait }
import ../main { with_server }
import ../model { Computer }
import ./helpers/diaries { record_a_morning }
import ./helpers/replies { spans_at }
import ./helpers/requests {
  add_device, add_qwerty_device, at, december_days, one_key, owner, report, save_layouts, start_of,
  today,
}

with main

test "stretches run across devices, and are ranked by effort" {
  with_server(() => {
    desk = record_a_morning()
    wait(10m)
    _ = report(desk, "09:00", "09:10", [("09:02", `{"left_ctrl+c":10}`)])
    found = owner().get("/stretches?{today}")
    expect [0, 1, 2].map(index => found.int_at("stretches.{index}.totals.effort"))
      == [1910, 600, 310]
    expect found.text_at("stretches.0.from") == at("08:29")
    expect found.int_at("stretches.0.active_minutes") == 2
    expect found.json_at("stretches.0.devices") == `["desk","laptop"]`
    expect found.text_at("stretches.0.shortcuts.0.name") == "left_ctrl+c"
    expect [0, 1, 2].map(index => found.json_at("stretches.{index}.confirmed"))
      == ["true", "false", "true"]

    limited = owner().get("/stretches?{today}&limit=1")
    expect limited.int_at("count") == 3 and limited.int_at("stretches.size") == 1
  })
}

test "a ranking of stretches isn't confirmed while a device may still add a harder one" {
  with_server(() => {
    (desk, laptop) = (add_device("desk", "02-28T08:00"), add_device("laptop", "02-28T08:00"))
    _ = report(desk, "02-28T08:00", "09:00", [("02-28T10:00", one_key)])
    _ = report(laptop, "02-28T08:00", "02-28T12:00")
    yesterday: Str = "/stretches?from=2027-02-28&to=2027-02-28"
    early = owner().get(yesterday)
    expect early.int_at("count") == 1 and early.json_at("stretches.0.confirmed") == "true"
    expect early.json_at("confirmed") == "false"

    _ = report(laptop, "02-28T12:00", "09:00", [("02-28T20:00", `{"a":500}`)])
    whole = owner().get(yesterday)
    expect whole.text_at("stretches.0.from") == at("02-28T20:00")
    expect whole.json_at("confirmed") == "true"
    expect owner().get("/stretches").json_at("confirmed") == "false"  // Today isn't over.
  })
}

// A ranking's `confirmed` and `ranking_confirmed`.
fn ranking_marks(reply: Reply) -> Text {
  "{reply.json_at("confirmed")} {reply.json_at("ranking_confirmed")}"
}

test "a ranking of stretches isn't confirmed while one that it cuts may run past midnight" {
  with_server(() => {
    save_layouts()
    desk = add_qwerty_device("desk", start_of(1))
    sent = report(desk, start_of(1), start_of(2), [
      ("2026-12-01T09:00", `{"j":100}`),
      ("2026-12-01T23:59", `{"j":1}`),
    ])

    expect sent.status() == 200
    path = "/stretches?{december_days(1, 1)}&limit=1"
    early = owner().get(path)
    expect spans_at(early, "stretches") == [(at("2026-12-01T09:00"), at("2026-12-01T09:01"))]
    expect ranking_marks(early) == "true false"

    expect report(desk, start_of(2), start_of(3), [(start_of(2), `{"j":500}`)]).status() == 200
    whole = owner().get(path)
    expect spans_at(whole, "stretches") == [(at("2026-12-01T23:59"), at("2026-12-02T00:01"))]
    expect whole.int_at("stretches.0.totals.effort") == 5010 and ranking_marks(whole) == "true true"
    expect ranking_marks(owner().get("/stretches?{december_days(3, 3)}&limit=1")) == "false false"
  })
}

// Two computers report the 2nd, and then the minutes on both sides of it, in any order.
test "no later report changes a confirmed ranking of stretches" {
  set_time_limit(5m)
  var rng = random.new(each(0..12))
  with_server(() => {
    _ = owner()
      .patch("/settings", json.object().put("min_break_minutes", 1 + rng.below(3)).finish())
    clients = Computer.all.map(it => add_device(it.name, "2026-12-01T23:52"))
    var edges = List<(Text, Text)>()
    for step in 0..8 {
      edges.push(
        (
          "2026-12-01T23:{52 + step}",
          if step < 7 { "2026-12-01T23:{53 + step}" } else { start_of(2) },
        )
      )
      edges.push(("2026-12-03T00:0{step}", "2026-12-03T00:0{step + 1}"))
    }

    var owed = List<(Int, Text, Text)>()
    for computer, client in clients {
      times: List<Text> = ["2026-12-02T00:0{rng.below(3)}", "2026-12-02T23:5{7 + rng.below(3)}"]
      minutes = times.map(time => (copy time, copy one_key)) + [("2026-12-02T12:00", `{"a":3}`)]
      expect report(client, start_of(2), start_of(3), minutes).status() == 200
      owed.append(edges.map(((from, to)) => (computer, copy from, copy to)))
    }

    rng.shuffle(edit owed)
    var settled: Text? = none
    for (computer, from, to) in owed {
      // The outermost minutes are idle, so that every stretch is confirmed in the end.
      is_near = from[11..] >= "23:55" or from[11..] < "00:05"
      counts = json.object().put("a", if is_near and rng.below(4) == 0 { 9 } else { 0 }).finish()
      expect report(clients[computer], from, to, [(copy from, counts)]).status() == 200

      reply = owner().get("/stretches?{december_days(2, 2)}&limit=1")
      if settled is some(body) { expect reply.body == body }
      if ranking_marks(reply) == "true true" { settled = reply.body }
    }

    expect settled is not none
  })
}
