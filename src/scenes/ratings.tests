// Rating a day's soreness.
import tasks
import server/scenarios { kill, start, wait }
import ../main { with_server }
import ./helpers/diaries { rate_december, record_december }
import ./helpers/requests { add_coach, december_days, owner, rate, set_zone }

with main

fn soreness_on(date: Str) -> Text {
  owner().get("/days?from={date}&to={date}").json_at("days.0.soreness")
}

test "a rating is replaced whole, outlasts a crash, and is kept from a coach" {
  with_server(() => {
    _ = record_december()
    coach = add_coach("kim")
    week = "/days?{december_days(1, 7)}"
    unrated = coach.get(week).body
    expect unrated.count(`"soreness":null`) == 7

    rate_december()
    expect rate("2026-12-07", `{"right":2}`).body == `{"left":null,"right":2}`
    expect rate("2026-12-07", `{"left":0,"right":null}`).body == `{"left":0,"right":null}`
    expect owner().delete("/soreness/2026-12-07").status() == 204
    expect owner().delete("/soreness/2026-12-07").status() == 404

    kill()
    start([])
    expect soreness_on("2026-12-05") == `{"left":3,"right":null}`
    expect soreness_on("2026-12-07") == "null"
    expect coach.get(week).body == unrated
  })
}

test "a rating that doesn't make sense is refused, and the old one stays" {
  with_server(() => {
    rate_december()
    for rating in [
      `{}`,
      `{"left":null,"right":null}`,
      `{"left":11}`,
      `{"right":-1}`,
      `{"left":2.5}`,
      `{"left":"2"}`,
      `{"left":1,"note":"x"}`,
      "null",
      "",
    ] {
      expect rate("2026-12-03", rating).status() == 400
    }

    expect soreness_on("2026-12-03") == `{"left":7,"right":0}`
    for date in ["2026-02-30", "1999-12-31", "today", "2026-12-3"] {
      expect rate(date, `{"left":1}`).status() == 400
      expect owner().delete("/soreness/{date}").status() == 404
    }
  })
}

test "a date can be rated once it's today in the owner's time zone, and keeps its rating" {
  with_server(() => {
    rating: Str = `{"left":10,"right":0}`
    for date in ["2027-03-02", "3000-01-01"] {
      expect rate(date, rating).status() == 400
      expect rate(date, rating).text_at("error") == "in_the_future"
    }

    expect rate("2027-03-01", rating).status() == 200

    set_zone("Pacific/Honolulu")  // where it's still Sunday
    expect rate("2027-03-01", `{"left":1}`).text_at("error") == "in_the_future"
    expect soreness_on("2027-03-01") == rating and soreness_on("2027-02-28") == "null"
    expect owner().delete("/soreness/2027-03-01").status() == 204

    wait(1h)
    set_zone("Pacific/Kiritimati")  // where Tuesday has just begun
    expect rate("2027-03-02", rating).status() == 200
  })
}

test "rating a day changes no minute, total or break" {
  with_server(() => {
    _ = record_december()
    views =
      ["/load", "/stretches", "/timeline", "/devices"].map(view => "{view}?{december_days(1, 6)}")
    before = views.map(path => owner().get(path).body)
    unrated = owner().get("/days?{december_days(1, 6)}").body

    rate_december()
    expect views.map(path => owner().get(path).body) == before
    var days = owner().get("/days?{december_days(1, 6)}").body
    for day in 1..=6 { days = days.replace(soreness_on("2026-12-0{day}"), "null") }
    expect days == unrated
  })
}

test "ratings that arrive together are never mixed, and only one removal succeeds" {
  with_server(() => {
    _ = rate("2027-02-28", `{"left":5}`)
    statuses = simulate(only: [], () => tasks.map_index(4, index => match index {
      0 => rate("2027-03-01", `{"left":1}`).status()
      1 => rate("2027-03-01", `{"right":2}`).status()
      else => owner().delete("/soreness/2027-02-28").status()
    }))

    expect statuses[..2] == [200, 200] and statuses[2..].sorted() == [204, 404]
    expect [`{"left":1,"right":null}`, `{"left":null,"right":2}`].has(soreness_on("2027-03-01"))
  })
}
