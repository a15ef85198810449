// How /strain compares sore days with easy ones, and which days it leaves out.
import json
import random
import server/scenarios { Reply, TestClient }
import ../main { with_server }
import ../strain_model { Typing }
import ./helpers/diaries {
  rate_december, record_around_midnights, record_at_random, record_december,
}
import ./helpers/replies { day_figure, items_at }
import ./helpers/requests {
  add_coach, add_device, december_days, one_key, owner, rate, report, retire, save_layouts,
  save_part_of_qwerty, set_zone, start_of, switch_layout,
}

with main

fn strain(query: Str) -> Reply { owner().get("/strain?{december_days(1, 6)}&{query}") }

// Where a comparison put each rating, by its day of the month, as in "3 sore". Those that were
// left out come first.
fn groups_in(reply: Reply) -> Text {
  var found = items_at(reply, "left_out")
    .map(rating => { "{rating.text_at("date")[8..]} {rating.text_at("reason")}" })

  for group in ["sore", "easy"] {
    for date in items_at(reply, "{group}.dates") { found.push("{date.text_at("")[8..]} {group}") }
  }

  found.join(", ")
}

fn means_in(reply: Reply, group: Str) -> Text {
  ["effort", "active_minutes", "breaks", "longest_stretch"]
    .map(it => reply.json_at("{group}.{it}"))
    .join(" ")
}

fn lines_in(reply: Reply, ranking: Str) -> List<Text> {
  items_at(reply, ranking).map(line => {
    means = ["sore", "easy", "difference"].map(it => line.json_at(it))
    "{line.text_at("name")} {means.join(" ")}"
  })
}

fn with_rated_december(scene: fn(TestClient)) {
  with_server(() => {
    desk = record_december()
    rate_december()
    scene(desk)
  })
}

test "the left hand's sore days are compared with its easy ones" {
  with_rated_december(_ => {
    left = strain("hand=left")
    expect left.text_at("from") == "2026-12-01" and left.text_at("to") == "2026-12-06"
    expect left.json_at("left_out.0") == `{"date":"2026-12-01","reason":"untracked"}`
    expect groups_in(left) == "01 untracked, 06 unconfirmed, 03 sore, 04 sore, 02 easy, 05 easy"
    expect means_in(left, "sore") == "512.0 2.0 2.5 2.5"
    expect means_in(left, "easy") == "75.0 0.5 1.5 0.5"
    expect lines_in(left, "fingers")
      == ["left_pinky 234.5 0.0 234.5", "left_middle 277.5 75.0 202.5"]
    expect lines_in(left, "devices") == ["desk 512.0 75.0 437.0"]
    expect lines_in(left, "shortcuts")
      == ["left_ctrl+c 180.0 0.0 180.0", "left_ctrl+k 70.0 0.0 70.0"]
    expect lines_in(left, "keys") == ["e 232.5 75.0 157.5", "left_shift+a 29.5 0.0 29.5"]
  })
}

test "the right hand has its own ratings, and its own part of a shortcut" {
  with_rated_december(_ => {
    right = strain("hand=right")
    expect groups_in(right) == "02 sore, 03 easy, 04 easy"
    expect means_in(right, "sore") == "100.0 1.0 2.0 1.0"
    expect means_in(right, "easy") == "22.0 2.0 2.5 2.5"
    expect lines_in(right, "fingers")
      == ["right_index 100.0 0.0 100.0", "right_middle 0.0 22.0 -22.0"]
    expect lines_in(right, "devices") == ["desk 100.0 22.0 78.0"]
    expect lines_in(right, "shortcuts") == ["left_ctrl+k 0.0 22.0 -22.0"]
    expect lines_in(right, "keys") == ["j 100.0 0.0 100.0"]
  })
}

test "with a lag, each rating is paired with an earlier day" {
  with_rated_december(_ => {
    lagged = strain("hand=left&lag=1&limit=1")
    expect groups_in(lagged) == "01 untracked, 02 untracked, 03 sore, 04 sore, 06 sore, 05 easy"
    expect means_in(lagged, "sore") == "266.3 1.0 1.7 1.7"
    expect means_in(lagged, "easy") == "375.0 2.0 3.0 1.0"
    expect lines_in(lagged, "fingers")
      == ["left_pinky 141.3 45.0 96.3", "left_middle 125.0 330.0 -205.0"]
    expect lines_in(lagged, "devices") == ["desk 266.3 375.0 -108.7"]
    expect lines_in(lagged, "shortcuts") == ["left_ctrl+k 46.7 0.0 46.7"]
    expect lines_in(lagged, "keys") == ["left_shift+a 19.7 0.0 19.7"]
  })
}

test "nothing is ranked if a group is empty" {
  with_rated_december(_ => {
    all_easy = strain("hand=left&sore_from=10")
    expect groups_in(all_easy) == "01 untracked, 06 unconfirmed, 02 easy, 03 easy, 04 easy, 05 easy"
    expect means_in(all_easy, "sore") == "null null null null"
    expect means_in(all_easy, "easy") == "293.5 1.3 2.0 1.5"

    all_sore = strain("hand=left&sore_from=1")
    expect means_in(all_sore, "easy") == "null null null null"
    for ranking in ["fingers", "devices", "shortcuts", "keys"] {
      expect all_easy.json_at(ranking) == "[]" and all_sore.json_at(ranking) == "[]"
    }
  })
}

test "a comparison needs a hand, and numbers that are in range" {
  with_server(() => {
    for query in ["", "hand=", "hand=both"] { expect strain(query).status() == 400 }
    for query in ["lag=8", "lag=-1", "lag=", "lag=1.5", "sore_from=0", "sore_from=11", "limit=0"] {
      expect strain("hand=left&{query}").status() == 400
    }

    expect strain("hand=left&lag=7&sore_from=1").status() == 200
  })
}

test "only the owner rates and compares days" {
  with_rated_december(desk => {
    for client in [add_coach("kim"), copy desk] {
      expect client.get("/strain?{december_days(1, 6)}&hand=left").status() == 403
      expect client.put("/soreness/2026-12-03", `{"left":1}`).status() == 403
      expect client.delete("/soreness/2026-12-03").status() == 403
    }
  })
}

test "a lag reaches past the ends of the longest period, and of the diary's years" {
  with_server(() => {
    _ = rate("2000-01-01", `{"left":5}`)
    first_year = owner().get("/strain?hand=left&lag=7&from=2000-01-01&to=2000-12-31")
    expect groups_in(first_year) == "01 untracked"
    expect owner().get("/strain?hand=left&from=2000-01-01&to=2001-01-01").text_at("error")
      == "period_too_long"
    expect groups_in(owner().get("/strain?hand=left&lag=7&to=2999-12-31")) == ""
  })
}

test "a comparison's days are those of the owner's time zone, with their stretches whole" {
  with_server(() => {
    record_around_midnights()
    _ = rate("2027-03-01", `{"left":6}`)
    expect groups_in(owner().get("/strain?hand=left&lag=1")) == "01 unconfirmed"

    set_zone("Asia/Kathmandu")
    expect means_in(owner().get("/strain?hand=left&lag=1"), "sore") == "1650.0 2.0 2.0 2.0"
  })
}

test "a comparison follows later corrections and weights" {
  with_rated_december(_ => {
    // On Colemak, the right hand types e.
    corrected = switch_layout("desk", "2026-12-04T00:00", "colemak", "?correct_history=true")
    expect corrected.status() == 200
    expect lines_in(strain("hand=left"), "keys")
      == ["left_shift+a 29.5 0.0 29.5", "e 75.0 75.0 0.0"]
    expect lines_in(strain("hand=right"), "keys") == ["j 100.0 0.0 100.0", "e 0.0 115.5 -115.5"]

    expect owner().patch("/weights", `{"fingers":{"right_index":0}}`).status() == 200
    expect lines_in(strain("hand=right"), "keys") == ["e 0.0 115.5 -115.5"]
    expect lines_in(strain("hand=right"), "fingers") == ["right_middle 0.0 137.5 -137.5"]
  })
}

test "a computer that's added later holds days out of the comparison until it has reported" {
  with_rated_december(_ => {
    laptop = add_device("laptop", "2026-12-04T00:00")
    expect switch_layout("laptop", "2026-12-04T00:00", "colemak").status() == 200
    owed = strain("hand=left")
    expect groups_in(owed)
      == "01 untracked, 04 unconfirmed, 05 unconfirmed, 06 unconfirmed, 03 sore, 02 easy"
    expect means_in(owed, "sore") == "649.0 2.0 2.0 4.0"
    expect means_in(owed, "easy") == "150.0 1.0 2.0 1.0"
    expect lines_in(owed, "keys") == ["left_shift+a 59.0 0.0 59.0", "e 150.0 150.0 0.0"]

    minutes: List<(Text, Text)> = [("2026-12-04T09:00", `{"e":10,"s":10}`)]
    expect report(laptop, "2026-12-04T00:00", "2026-12-06T00:00", minutes).status() == 200
    whole = strain("hand=left")
    expect groups_in(whole) == "01 untracked, 06 unconfirmed, 03 sore, 04 sore, 02 easy, 05 easy"
    expect means_in(whole, "sore") == "567.0 2.0 2.5 2.5"
    expect lines_in(whole, "fingers")
      == ["left_middle 332.5 75.0 257.5", "left_pinky 234.5 0.0 234.5"]
    expect lines_in(whole, "devices") == ["desk 512.0 75.0 437.0", "laptop 55.0 0.0 55.0"]
    expect lines_in(whole, "keys")
      == ["e 232.5 75.0 157.5", "s 55.0 0.0 55.0", "left_shift+a 29.5 0.0 29.5"]
  })
}

test "today is left out though nothing is owed, and so is a day with one untracked minute" {
  with_server(() => {
    (old_one, desk) = (add_device("old", "02-26T00:00"), add_device("desk", "02-28T00:00"))
    expect report(old_one, "02-26T00:00", "02-27T23:59").status() == 200
    expect retire("old", "02-27T23:59").status() == 200
    expect report(desk, "02-28T00:00", "09:00").status() == 200
    for date in ["02-26", "02-27", "02-28", "03-01"] { _ = rate("2027-{date}", `{"left":4}`) }
    expect groups_in(owner().get("/strain?hand=left"))
      == "27 untracked, 01 unconfirmed, 26 sore, 28 sore"

    // A day that's both is unconfirmed.
    _ = add_device("laptop", "02-27T10:00")
    _ = retire("laptop", "02-27T10:01")
    expect groups_in(owner().get("/strain?hand=left&lag=1&from=2027-02-28&to=2027-02-28"))
      == "28 unconfirmed"
  })
}

// Each group's effort on the hand, and its unplaced effort.
fn efforts_in(reply: Reply) -> List<Text> {
  ["sore", "easy"].map(it => "{reply.json_at("{it}.effort")} {reply.json_at("{it}.unplaced")}")
}

test "a day on which a computer was used without a layout is left out until that's corrected" {
  with_server(() => {
    save_layouts()
    (desk, laptop) = (add_device("desk", start_of(1)), add_device("laptop", start_of(1)))
    expect switch_layout("desk", start_of(2), "qwerty").status() == 200
    sent = report(desk, start_of(1), start_of(4), [
      ("2026-12-01T09:00", `{"e":1000}`),
      ("2026-12-02T09:00", `{"e":10}`),
      ("2026-12-03T09:00", `{"e":20,"f5":3}`),
    ])

    expect sent.status() == 200 and report(laptop, start_of(1), start_of(4)).status() == 200
    for index, score in [8, 1, 6] {
      _ = rate("2026-12-0{index + 1}", json.object().put("left", score).finish())
    }

    path = "/strain?hand=left&{december_days(1, 3)}"
    expect groups_in(owner().get(path)) == "01 no_layout, 03 sore, 02 easy"
    expect efforts_in(owner().get(path)) == ["300.0 45.0", "150.0 0.0"]

    lagged = owner().get("{path}&lag=1")
    expect groups_in(lagged) == "01 untracked, 02 no_layout, 03 sore"
    expect efforts_in(lagged) == ["150.0 0.0", "null null"]

    expect switch_layout("desk", start_of(1), "qwerty", "?correct_history=true").status() == 200
    expect groups_in(owner().get(path)) == "01 sore, 03 sore, 02 easy"
    expect efforts_in(owner().get(path)) == ["7650.0 22.5", "150.0 0.0"]
  })
}

test "one active minute before a computer's first layout is enough, but other reasons come first" {
  with_server(() => {
    save_part_of_qwerty("empty", _ => false)
    desk = add_device("desk", "2026-12-01T00:01")
    times: List<Text> = [
      "2026-12-01T09:00", "2026-12-02T23:59", "2026-12-04T09:00", "2026-12-05T09:00",
    ]
    minutes = times.map(time => (copy time, copy one_key))
    expect report(desk, "2026-12-01T00:01", "2026-12-05T23:59", minutes).status() == 200
    for day in 1..=5 { _ = rate("2026-12-0{day}", `{"left":5}`) }
    unsettled: Str = "01 untracked, 02 no_layout, 04 no_layout, 05 unconfirmed, 03 sore"
    expect groups_in(strain("hand=left")) == unsettled

    // A layout that places no key is still a layout.
    _ = switch_layout("desk", "2026-12-04T09:01", "empty", "?correct_history=true")
    expect groups_in(strain("hand=left")) == unsettled
    _ = switch_layout("desk", "2026-12-04T09:00", "empty", "?correct_history=true")
    expect groups_in(strain("hand=left"))
      == "01 untracked, 02 no_layout, 05 unconfirmed, 03 sore, 04 sore"
  })
}

// `scores` has the hand's ratings, by their day in February.
fn expect_comparison(typings: [Typing], hand: Str, scores: Map<Int, Int>, edit rng: random.Rng) {
  (lag, sore_from, limit) = (rng.below(8), 3 + rng.below(6), 1 + rng.below(3))
  (from, to) = (10 + rng.below(4), 21 + rng.below(8))
  dates = "from=2027-02-{from}&to=2027-02-{to}"
  reply = owner().get("/strain?{dates}&hand={hand}&lag={lag}&sore_from={sore_from}&limit={limit}")
  february = owner().get("/days?from=2027-02-01&to=2027-02-28")

  var left_out = List<Text>(), sore = List<Int>(), easy = List<Int>()
  for date in from..=to {
    score = scores.get(date) else continue
    if february.json_at("days.{date - lag - 1}.confirmed") == "false" {
      left_out.push("{date} unconfirmed")
    } else if day_figure(february, date - lag, "minutes.untracked") > 0 {
      left_out.push("{date} untracked")
    } else if strain_model.lacks_layout(typings, date - lag) {
      left_out.push("{date} no_layout")
    } else if score >= sore_from {
      sore.push(date - lag)
    } else {
      easy.push(date - lag)
    }
  }

  expect groups_in(reply)
    == (left_out + sore.map(it => "{it + lag} sore") + easy.map(it => "{it + lag} easy")).join(", ")
  figures: List<Text> = [
    "totals.{hand}_hand",
    "minutes.active",
    "breaks.size",
    "longest_stretch.minutes",
  ]
  for (group, days) in [("sore", sore), ("easy", easy)] {
    means =
      figures.map(figure => strain_model.mean(days.map(day => day_figure(february, day, figure))))
    expect means_in(reply, group) == means.join(" ")
    expect reply.json_at("{group}.unplaced")
      == strain_model.mean(days.map(day => day_figure(february, day, "totals.unplaced")))
  }

  for (ranking, most) in [("fingers", 10), ("devices", 2), ("shortcuts", limit), ("keys", limit)] {
    expect lines_in(reply, ranking)
      == strain_model.lines(typings, hand, ranking, sore, easy).first_items(most)
  }
}

test "a comparison agrees with a plain one, and with /days" {
  set_time_limit(5m)
  var rng = random.new(each(0..8))
  with_server(() => {
    save_layouts()
    typings = record_at_random(edit rng)
    var left = Map<Int, Int>(), right = Map<Int, Int>()
    for day in 10..=28 {
      if rng.below(5) > 0 { left[day] = rng.below(11) }
      if rng.below(5) > 0 { right[day] = rng.below(11) }
      rating = json.object().put("left", left.get(day)).put("right", right.get(day)).finish()
      expect rate("2027-02-{day}", rating).status()
        == if left.has(day) or right.has(day) { 200 } else { 400 }
    }

    for _ in 0..2 {
      expect_comparison(typings, "left", left, edit rng)
      expect_comparison(typings, "right", right, edit rng)
    }
  })
}
