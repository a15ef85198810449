// Which reports are taken, and that each is counted once, whatever else happens.
import json
import tasks
import server/scenarios { Reply, TestClient, kill, start }
import ../main { with_server }
import ./helpers/diaries { set_up_desk }
import ./helpers/requests {
  add_device, december_days, into_december, one_key, owner, report, retire, start_of, today,
}

with main

test "a report can be sent again, but not contradicted" {
  with_server(() => {
    desk = add_device("desk", "08:00")
    first = report(desk, "08:00", "08:10", [("08:02", `{"a":1,"left_ctrl+left_alt+t":2}`)])
    expect first.int_at("new_active_minutes") == 1

    same = `{"left_alt+left_ctrl+t":1,"left_ctrl+left_alt+t":1,"b":0,"a":1}`
    longer = report(desk, "08:01", "08:20", [("08:02", same), ("08:03", "\{}"), ("08:15", same)])
    expect longer.int_at("new_active_minutes") == 1

    for contradiction in [
      report(desk, "08:02", "08:03", [("08:02", `{"a":2}`)]),
      report(desk, "08:15", "08:30", [("08:25", `{"a":1}`)]),
      report(desk, "08:19", "08:30", [("08:25", `{"a":1}`), ("08:19", `{"a":1}`)]),
    ] {
      expect contradiction.text_at("error") == "already_reported"
    }

    expect desk.get("/device").json_at("reported")
      == `[{"from":"2027-03-01T08:00:00Z","to":"2027-03-01T08:20:00Z","minutes":20}]`
    expect report(desk, "08:20", "08:30").status() == 200  // so 08:25 wasn't kept
    expect retire("desk", "08:29").text_at("error") == "too_early"
  })
}

test "a report that doesn't make sense is refused" {
  with_server(() => {
    desk = add_device("desk", "08:00")
    expect report(desk, "08:10", "08:10").text_at("error") == "empty_span"
    expect report(desk, "08:50", "09:01").text_at("error") == "in_the_future"
    expect report(desk, "07:59", "08:10").text_at("error") == "out_of_service"
    expect report(desk, "08:00", "08:10", [("08:10", one_key)]).text_at("error") == "outside_span"
    expect report(desk, "08:00", "08:10", [("08:01", "\{}"), ("08:01", one_key)]).text_at("error")
      == "repeated_minute"
    expect report(desk, "08:00", "08:10", [("08:01", `{"a":-1}`)]).status() == 400
    expect report(owner(), "08:00", "08:10").status() == 403
    expect desk.get("/device").int_at("reported.size") == 0
  })
}

// The counts of 1,000 different keys, which no other `batch` has.
fn thousand_keys(batch: Int) -> Text {
  var counts = json.object()
  for index in 0..1_000 {
    key = Char.of(u32(0x4E00 + 1_000 * batch + index)) else panic("it's a character")
    counts = counts.put("{key}", 1)
  }

  counts.finish()
}

test "a report over a limit is refused, but two spellings may add up to more than one count" {
  with_server(() => {
    desk = set_up_desk()
    nine: Text = "2026-12-01T09:00"
    too_many_names = thousand_keys(0).replace("}", `,"a":1}`)
    for counts in [`{"a":100001}`, too_many_names] {
      expect report(desk, start_of(1), start_of(2), [(nine, counts)]).status() == 400
    }

    too_many_minutes = List.filled_by(10_081, minute => (into_december(minute), copy one_key))
    expect report(desk, start_of(1), start_of(9), too_many_minutes).status() == 400
    expect desk.get("/device").json_at("reported") == "[]"

    both: Text = `{"left_ctrl+left_shift+p":100000,"left_shift+left_ctrl+p":100000}`
    expect report(desk, start_of(1), start_of(2), [(nine, both)]).status() == 200
    expect owner().get("/load?{december_days(1, 1)}").json_at("load.shortcuts")
      == `[{"name":"left_ctrl+left_shift+p","count":200000,"effort":17600000,"percent":100.0}]`
  })
}

test "a device that has used up its names can still report those, and others aren't held up" {
  with_server(() => {
    (desk, laptop) = (add_device("desk", "08:00"), add_device("laptop", "08:00"))
    nine = List.filled_by(9, batch => ("08:0{batch}", thousand_keys(batch)))
    expect report(desk, "08:00", "08:10", nine).status() == 200

    // A refused report uses up nothing.
    tenth = ("08:10", thousand_keys(9))
    expect report(desk, "08:10", "08:20", [("08:11", one_key), tenth]).text_at("error")
      == "too_many_names"
    expect report(desk, "08:10", "08:20", [tenth]).status() == 200

    kill()
    start([])
    expect report(desk, "08:20", "08:30", [("08:20", one_key)]).text_at("error") == "too_many_names"
    expect report(desk, "08:00", "08:10", nine).int_at("new_active_minutes") == 0
    expect report(desk, "08:20", "08:30", [("08:20", thousand_keys(0))]).status() == 200
    expect report(laptop, "08:20", "08:30", [("08:20", one_key)]).status() == 200
  })
}

fn effort_today() -> Int { owner().get("/load?{today}").int_at("load.totals.effort") }

test "reports that arrive together are each counted once" {
  with_server(() => {
    (desk, laptop) = (add_device("desk", "08:00"), add_device("laptop", "08:00"))
    statuses = simulate(only: [], () => tasks.map_index(4, index => match index {
      0 => report(desk, "08:00", "08:20", [("08:10", one_key)]).status()
      1 => report(desk, "08:10", "09:00", [("08:10", one_key)]).status()
      2 => report(laptop, "08:00", "09:00", [("08:10", one_key)]).status()
      else => report(laptop, "08:00", "09:00", [("08:11", one_key)]).status()
    }))

    expect statuses[..2] == [200, 200] and statuses[2..].sorted() == [200, 409]
    expect effort_today() == 2 * 15
    minutes = owner().get("/timeline?{today}")
    expect minutes.int_at("minutes.active") == if statuses[2] == 200 { 1 } else { 2 }
    expect minutes.int_at("minutes.unconfirmed") == 0
  })
}

fn report_ten_minutes(device: TestClient, tens: Int) -> Reply {
  report(device, "08:{tens}0", "08:{tens + 1}0", [("08:{tens}5", one_key)])
}

// Each run has a different crash, power loss, full disk or failed sync.
test "whatever fails, an accepted report is kept whole and a retry isn't counted twice" {
  set_time_limit(5m)
  with_server(() => {
    desk = add_device("desk", "08:00")
    replies = simulate(() => tasks.map_index(2, tens => report_ten_minutes(desk, tens)))

    // A report that was kept without its counts would show as ten minutes of rest.
    kept = owner().get("/timeline?{today}")
    expect kept.int_at("minutes.rest") == 9 * kept.int_at("minutes.active")
    for tens, reply in replies {
      retry = report_ten_minutes(desk, tens)
      expect retry.status() == 200
      if reply.end is :status(200) { expect retry.int_at("new_active_minutes") == 0 }
    }

    expect effort_today() == 2 * 15
  })
}
