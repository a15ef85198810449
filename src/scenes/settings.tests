// The owner's settings, and how every view follows the time zone.
import ../main { with_server }
import ./helpers/diaries { record_around_midnights }
import ./helpers/replies { spans_at }
import ./helpers/requests { add_coach, at, owner, save_layouts, set_zone, with_token }

with main

test "settings are changed a field at a time, and checked" {
  with_server(() => {
    expect owner().get("/settings").body == `{"time_zone":"UTC","min_break_minutes":5}`
    expect owner().patch("/settings", `{"time_zone":"Europe/Berlin"}`).status() == 200
    expect owner().patch("/settings", `{"min_break_minutes":10}`).status() == 200
    expect owner().patch("/settings", `{"time_zone":"Mars/Tharsis"}`).status() == 400
    expect owner().patch("/settings", `{"min_break_minutes":0}`).status() == 400
    expect owner().get("/settings").body == `{"time_zone":"Europe/Berlin","min_break_minutes":10}`
  })
}

test "every view's days are those of the owner's time zone" {
  with_server(() => {
    record_around_midnights()
    set_zone("Asia/Kathmandu")
    sunday: Str = "from=2027-02-28&to=2027-02-28"

    days = add_coach("kim").get("/days?{sunday}")
    expect days.text_at("time_zone") == "Asia/Kathmandu"
    expect days.int_at("days.0.totals.keys") == 110 and days.json_at("days.0.confirmed") == "true"
    expect days.json_at("days.0.minutes")
      == `{"active":2,"rest":1438,"unconfirmed":0,"untracked":0,"active_unconfirmed":0}`
    expect spans_at(days, "days.0.breaks")
      == [(at("02-27T18:15"), at("02-27T18:30")), (at("02-27T18:31"), at("02-28T18:14"))]

    load = owner().get("/load?{sunday}")
    expect load.int_at("load.totals.keys") == 110 and load.json_at("confirmed") == "true"

    expect spans_at(owner().get("/stretches?{sunday}"), "stretches")
      == [(at("02-28T18:14"), at("02-28T18:16")), (at("02-27T18:30"), at("02-27T18:31"))]

    timeline = spans_at(owner().get("/timeline?{sunday}"), "segments")
    expect timeline.first()?.0 == at("02-27T18:15") and timeline.last()?.1 == at("02-28T18:15")

    replay = owner().get("/replay?layout=colemak&{sunday}")
    expect replay.json_at("days") == `[{"date":"2027-02-28","recorded":1650,"proposed":1210}]`
    expect replay.json_at("confirmed") == "true"

    // The same counts fall on other days once the zone is changed back.
    set_zone("UTC")
    in_utc = owner().get("/load?{sunday}")
    expect in_utc.int_at("load.totals.keys") == 11_100 and in_utc.json_at("confirmed") == "false"
  })
}

test "a view with no dates ends on the owner's today" {
  with_server(() => {
    save_layouts()
    set_zone("Pacific/Honolulu")  // where it's still Sunday
    for path in ["/load", "/stretches", "/timeline", "/replay?layout=qwerty", "/strain?hand=left"] {
      view = owner().get(path)
      expect view.text_at("from") == "2027-02-22" and view.text_at("to") == "2027-02-28"
    }

    expect owner().get("/days").text_at("days.6.date") == "2027-02-28"
  })
}

test "the hour that the clocks repeat makes its day longer" {
  with_server(() => {
    set_zone("Europe/Berlin")
    added = owner().post("/devices", `{"name":"desk","since":"2026-10-24T00:00:00+02:00"}`)
    body = [
      `{"from":"2026-10-24T00:00:00+02:00","to":"2026-10-27T00:00:00+01:00","minutes":[`,
      `{"at":"2026-10-25T02:30:00+02:00","counts":{"a":1}},`,
      `{"at":"2026-10-25T02:30:00+01:00","counts":{"a":10}},`,
      `{"at":"2026-10-25T23:59:00+01:00","counts":{"a":100}}]}`,
    ].join("")

    expect with_token("desk", added.text_at("token")).post("/reports", body).status() == 200
    days = owner().get("/days?from=2026-10-24&to=2026-10-26")
    expect [0, 1, 2].map(day => days.int_at("days.{day}.totals.keys")) == [0, 111, 0]
    expect [0, 1, 2].map(day => days.int_at("days.{day}.minutes.rest")) == [1440, 1497, 1440]
  })
}
