// When the views call a period confirmed.
import server/scenarios { served_routes }
import ../main { with_server }
import ./helpers/replies { confirmations }
import ./helpers/requests {
  add_device, one_key, owner, rate, report, retire, save_layouts, the_fourth,
}

with main

test "a period's load is confirmed once it's over and all reported" {
  with_server(() => {
    desk = add_device("desk", "02-28T12:00")
    yesterday: Str = "/load?from=2027-02-28&to=2027-02-28"
    _ = report(desk, "02-28T12:00", "02-28T23:59")
    expect owner().get(yesterday).json_at("confirmed") == "false"
    _ = report(desk, "02-28T23:59", "09:00")
    expect owner().get(yesterday).json_at("confirmed") == "true"
    expect owner().get("/load").json_at("confirmed") == "false"
  })
}

test "a retired computer holds up neither its last day nor a later one" {
  with_server(() => {
    save_layouts()
    (desk, old_one) = (add_device("desk", "01-04T00:00"), add_device("old", "01-04T00:00"))
    expect report(desk, "01-04T00:00", "01-06T00:00").status() == 200
    expect report(old_one, "01-04T00:00", "01-04T12:00").status() == 200
    expect confirmations(the_fourth) == ["false", "false", "false"]

    expect retire("old", "01-04T12:00").status() == 200
    for date in ["2027-01-04", "2027-01-05"] {
      expect confirmations("from={date}&to={date}") == ["true", "true", "true"]
    }
  })
}

// The routes that take dates, including any that's added later.
fn dated_views() -> List<Text> {
  served_routes().filter_map(((method, pattern)) => {
    if method != "GET" or pattern.has(':') { return none }
    backward = owner().get("{pattern}?layout=mine&from=2027-02-28&to=2027-02-27")
    if backward.status() == 400 { copy pattern } else { none }
  })
}

// The laptop owes one minute: the day's first, one in or next to a stretch, one far from any, or
// the day's last.
test "no view shows a minute that's still owed as it would show an idle one" {
  (from, to): (Str, Str) = each(
    ("02-28T00:00", "02-28T00:01"),
    ("02-28T10:00", "02-28T10:01"),
    ("02-28T10:01", "02-28T10:02"),
    ("02-28T20:00", "02-28T20:01"),
    ("02-28T23:59", "00:00"),
  )

  with_server(() => {
    _ = owner().put("/layouts/mine", `{"keys":{}}`)
    (desk, laptop) = (add_device("desk", "02-27T00:00"), add_device("laptop", "02-27T00:00"))
    _ = report(desk, "02-27T00:00", "09:00", [("02-28T10:00", one_key)])
    _ = report(laptop, "02-27T00:00", from)
    _ = report(laptop, to, "09:00")
    _ = rate("2027-02-28", `{"left":5}`)

    paths = dated_views().map(view => "{view}?layout=mine&hand=left&from=2027-02-28&to=2027-02-28")
    expect paths.size >= 6
    while_owed = paths.map(path => owner().get(path).body)
    expect report(laptop, from, to).status() == 200
    for index, path in paths { expect owner().get(path).body != while_owed[index] }
  })
}
