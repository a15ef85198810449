// The usual effort in /days. The figures that are hidden from a coach are in coach.tests.
import random
import server/scenarios { Reply, TestClient }
import ../main { with_server }
import ../strain_model
import ./helpers/diaries { add_half_a_day_on_a_laptop, record_at_random, record_sixteen_days }
import ./helpers/replies { day_figure, figures, figures_on, items_at }
import ./helpers/requests {
  add_coach, add_qwerty_device, december_days, owner, qwerty, report, save_layouts, set_zone,
  start_of, switch_layout,
}

with main

test "each day is shown beside the usual effort of the seven before it" {
  with_server(() => {
    _ = record_sixteen_days()
    expect figures_on(owner(), [1, 2, 3, 4, 7, 8])
      == ["null null", "200.0 113", "212.5 0", "212.5 141", "241.7 41", "206.3 242"]
    expect figures_on(owner(), [9, 15, 16]) == ["281.3 0", "500.0 0", "null null"]

    expect figures(owner(), december_days(8, 8)) == ["206.3 242"]
    expect figures(owner(), "from=2000-01-01&to=2000-12-31") == List.filled(366, "null null")

    coach = add_coach("kim")
    expect figures(coach, december_days(1, 16)) == figures(owner(), december_days(1, 16))
    expect figures(coach, december_days(8, 8)) == ["206.3 242"]

    expect owner().patch("/weights", `{"fingers":{"right_index":0}}`).status() == 200
    expect figures_on(owner(), [2, 4]) == ["0.0 null", "112.5 267"]
    expect owner().patch("/weights", `{"fingers":{"right_index":10}}`).status() == 200

    add_half_a_day_on_a_laptop()
    expect figures_on(owner(), [7, 8]) == ["241.7 83", "231.3 216"]

    set_zone("Pacific/Honolulu")
    expect figures_on(owner(), [1, 6, 7]) == ["200.0 113", "241.7 41", "206.3 291"]
  })
}

test "the usual effort reaches back before 2000, and follows a correction" {
  with_server(() => {
    save_layouts()
    desk = add_qwerty_device("desk", "2000-01-01T00:00")
    minutes: List<(Text, Text)> = [("2000-01-01T09:59", `{"e":2}`), ("2000-01-01T10:00", `{"e":1}`)]
    expect report(desk, "2000-01-01T00:00", "2000-01-03T00:00", minutes).status() == 200
    set_zone("Pacific/Honolulu")  // where the first of those minutes is in 1999
    first: Str = "from=2000-01-01&to=2000-01-01"
    expect figures(owner(), first) == ["30.0 50"]
      and figures(add_coach("kim"), first) == ["30.0 50"]

    expect switch_layout("desk", "2000-01-01T10:00", "colemak", "?correct_history=true").status()
      == 200
    expect figures(owner(), first) == ["30.0 37"]
  })
}

test "a date that the time zone skipped is confirmed and empty, and is one of the seven" {
  with_server(() => {
    set_zone("Pacific/Apia")
    expect owner().put("/layouts/qwerty", qwerty).status() == 201
    desk = add_qwerty_device("desk", "2011-12-29T10:00")
    sent = report(desk, "2011-12-29T10:00", "2011-12-31T10:00", [
      ("2011-12-29T19:00", `{"j":10}`),
      ("2011-12-30T19:00", `{"j":30}`),
    ])

    expect sent.status() == 200
    dates: Str = "from=2011-12-29&to=2011-12-31"
    days = items_at(owner().get("/days?{dates}"), "days")
    expect days.map(day => day.text_at("date")) == ["2011-12-29", "2011-12-30", "2011-12-31"]
    expect days.all(day => day.json_at("confirmed") == "true")
    expect days.map(day => day.int_at("totals.effort")) == [100, 0, 300]
    expect days.map(day => day.int_at("minutes.rest")) == [1439, 0, 1439]
    expect figures(owner(), dates) == ["null null", "100.0 0", "100.0 300"]
    expect figures(owner(), "from=2012-01-05&to=2012-01-06") == ["200.0 0", "300.0 0"]
  })
}

test "today and later dates go by what has been reported so far" {
  with_server(() => {
    save_layouts()
    (desk, coach) = (add_qwerty_device("desk", "02-28T00:00"), add_coach("kim"))
    expect report(desk, "02-28T00:00", "08:00", [("02-28T09:00", `{"j":4}`)]).status() == 200
    ahead: Str = "from=2027-03-01&to=2027-03-09"
    expect figures(owner(), ahead)
      == List<Text>.filled(7, "40.0 0") + List<Text>.filled(2, "null null")
    expect figures(coach, ahead) == figures(owner(), ahead)

    expect report(desk, "08:00", "09:00", [("08:30", `{"j":1}`)]).status() == 200
    expect figures(owner(), ahead)
      == ["40.0 25"] + List<Text>.filled(6, "25.0 0") + ["10.0 0", "null null"]
    expect figures(coach, ahead) == ["40.0 null"] + List<Text>.filled(8, "null null")
    expect figures(owner(), "from=2999-12-31&to=2999-12-31") == ["null null"]
  })
}

// Each day's `usual_confirmed`, as T or F.
fn usual_marks(client: TestClient, dates: Str) -> Text {
  days = items_at(client.get("/days?{dates}"), "days")
  marks = days.map(day => match day.json_at("usual_confirmed") {
    "true" => "T"
    "false" => "F"
    else => "?"
  })

  marks.join("")
}

fn expect_usual_marks(coach: TestClient, marks: Str) {
  for client in [owner(), copy coach] {
    expect usual_marks(client, december_days(1, 11)) == marks
    expect List.filled_by(11, it => usual_marks(client, december_days(it + 1, it + 1))).join("")
      == marks
  }
}

test "a usual effort is marked until all seven of its days are confirmed" {
  with_server(() => {
    save_layouts()
    (desk, coach) = (add_qwerty_device("desk", start_of(1)), add_coach("kim"))
    ten: Str = "2026-12-01T10:00"
    expect report(desk, start_of(1), ten, [("2026-12-01T09:00", `{"j":1}`)]).status() == 200
    expect report(desk, start_of(2), start_of(10), [("2026-12-02T09:00", `{"j":100}`)]).status()
      == 200
    expect_usual_marks(coach, "TFFFFFFFTTF")
    expect figures_on(owner(), [2]) == ["10.0 10000"]

    expect report(desk, ten, start_of(2), [("2026-12-01T11:00", `{"j":99}`)]).status() == 200
    expect_usual_marks(coach, "TTTTTTTTTTF")
    expect figures_on(owner(), [2]) == ["1000.0 100"]

    // Today isn't over, though nothing is owed.
    expect report(desk, start_of(10), "09:00").status() == 200
    expect usual_marks(coach, "from=2027-03-01&to=2027-03-02") == "TF"
  })
}

fn is_effort_hidden(february: Reply, day: Int) -> Bool {
  february.json_at("days.{day - 1}.totals") == "null"
    and day_figure(february, day, "minutes.active") > 0
}

// A day's figures, as its reader would work them out from the rest of the reply for February.
fn figures_by_hand(february: Reply, day: Int) -> Text {
  typed = List
    .filled_by(7, it => day - 1 - it)
    .filter(it => day_figure(february, it, "minutes.active") > 0)
  if typed.any(it => is_effort_hidden(february, it)) { return "null null" }
  efforts = typed.map(it => day_figure(february, it, "totals.effort"))
  if efforts.sum() == 0 or is_effort_hidden(february, day) {
    return "{strain_model.mean(efforts)} null"
  }

  halves = 200 * day_figure(february, day, "totals.effort") * efforts.size / efforts.sum()
  "{strain_model.mean(efforts)} {(halves + 1) / 2}"
}

fn usual_mark_by_hand(february: Reply, day: Int) -> Text {
  week = List.filled_by(7, it => day - 1 - it)
  if week.all(it => february.json_at("days.{it - 1}.confirmed") == "true") { "T" } else { "F" }
}

test "the figures are those that /days gives by hand, whichever period is asked for" {
  set_time_limit(5m)
  var rng = random.new(each(0..8))
  with_server(() => {
    save_layouts()
    _ = record_at_random(edit rng)
    set_zone(["UTC", "Pacific/Honolulu", "Asia/Kathmandu"][rng.below(3)])
    for client in [owner(), add_coach("kim")] {
      february = client.get("/days?from=2027-02-01&to=2027-02-28")
      by_hand = List.filled_by(21, it => figures_by_hand(february, 8 + it))
      marks = List.filled_by(21, it => usual_mark_by_hand(february, 8 + it)).join("")
      for from in 8..=28 {
        to = from + rng.below(29 - from)
        dates = "from=2027-02-{from.zero_pad(2)}&to=2027-02-{to.zero_pad(2)}"
        expect figures(client, dates) == by_hand[from - 8..to - 7]
        expect usual_marks(client, dates) == marks[from - 8..to - 7]
      }
    }
  })
}
