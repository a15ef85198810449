// Scenes that cover every route, including any that's added later. Those about a single subject are
// in src/scenes/.
import server/access_test { Customer }
import server/request_search
import server/scenarios { TestClient, anonymous, served_routes, wait }
import ./scenes/helpers/diaries { record_a_morning }
import ./scenes/helpers/requests {
  add_coach, add_device, at, owner, qwerty, rate, report, switch_layout, today,
}

with main

// This finds the routes by itself, so it covers any that's added later.
test "each kind of token is refused by every route but its own" {
  with_server(() => {
    desk = record_a_morning()
    callers: List<(TestClient, Int, List<Text>)> = [
      (anonymous(), 401, []),
      (add_coach("desk"), 403, ["GET /days"]),
      (desk, 403, ["GET /device", "POST /reports"]),
    ]

    routes = served_routes().filter(((_, pattern)) => pattern != "/healthz")
    expect routes.size >= 20
    for (client, refusal, allowed) in callers {
      for (method, pattern) in routes {
        path = pattern
          .replace(":name", "desk")
          .replace(":from", at("08:00"))
          .replace(":date", "2027-03-01")
        status = client.call(method, path, if method == "GET" { "" } else { "\{}" }).status()
        expect (status == refusal) == not allowed.has("{method} {pattern}")
      }
    }
  })
}

// A request for each route that saves, with all that's optional left out.
const plain_writes: List<(Text, Text, Text)> = [
  ("POST /devices", "/devices", `{"name":"pi"}`),
  ("POST /devices/:name/token", "/devices/laptop/token", ""),
  ("POST /devices/:name/retire", "/devices/laptop/retire", "\{}"),
  (
    "PUT /devices/:name/layouts/:from",
    "/devices/desk/layouts/2027-03-01T09:00:00Z",
    `{"layout":"qwerty"}`,
  ),
  ("DELETE /devices/:name/layouts/:from", "/devices/desk/layouts/2027-03-01T09:05:00Z", ""),
  (
    "POST /reports",
    "/reports",
    `{"from":"2027-03-01T09:00:00Z","to":"2027-03-01T09:05:00Z","minutes":[{"at":"2027-03-01T09:01:00Z","counts":{"a":1}}]}`,
  ),
  ("PUT /layouts/:name", "/layouts/new", `{"keys":{}}`),
  ("DELETE /layouts/:name", "/layouts/idea", ""),
  ("PATCH /settings", "/settings", `{"min_break_minutes":3}`),
  ("PATCH /weights", "/weights", `{"held":1}`),
  ("POST /coaches", "/coaches", `{"name":"lee"}`),
  ("DELETE /coaches/:name", "/coaches/kim", ""),
  ("PUT /soreness/:date", "/soreness/2027-03-01", `{"left":3}`),
  ("DELETE /soreness/:date", "/soreness/2027-02-28", ""),
]

// All that the owner can read.
fn whole_diary() -> List<Text> {
  served_routes()
    .filter(((method, _)) => method == "GET")
    .map(
      ((_, pattern)) => owner()
        .get("{pattern.replace(":name", "qwerty")}?layout=qwerty&hand=left").body
    )
}

// A route that's added later fails this until it's listed above.
test "no request changes the diary when it's sent again later" {
  with_server(() => {
    desk = record_a_morning()
    _ = add_coach("kim")
    _ = owner().put("/layouts/idea", qwerty)
    _ = switch_layout("desk", "09:05", "colemak")
    _ = rate("2027-02-28", `{"right":1}`)
    wait(10m)
    for (method, pattern) in served_routes().filter(((method, _)) => method != "GET") {
      (_, path, body) = plain_writes.first_where(it => it.0 == "{method} {pattern}")
        else panic("list {method} {pattern} in plain_writes")
      client = if path == "/reports" { copy desk } else { owner() }
      expect client.call(method, path, body).status() < 300
      wait(2m)
      before = whole_diary()
      expect client.call(method, path, body).status() < 500
      expect whole_diary() == before
    }
  })
}

// The search takes two customers, but there's one diary, so they share its owner.
fn set_up_callers(name: Str) -> Customer {
  device = add_device(name, "08:00")
  _ = owner().put("/layouts/{name}", `{"keys":{"a":{"finger":"left_pinky","reach":"home"}}}`)
  _ = switch_layout(name, "08:00", name)
  _ = report(device, "08:00", "08:30", [("08:10", `{"a":2,"left_ctrl+a":1}`)])
  _ = owner().get("/replay?layout={name}&device={name}&{today}")
  _ = rate("2027-03-01", `{"left":5}`)
  _ = owner().get("/strain?hand=left&lag=1&{today}")
  Customer { people: [owner(), device, add_coach(name)] }
}

// This sends generated requests, and fails if one breaks a rule, panics or gets a 500.
test "no sequence of requests breaks a rule" (seed: request_search.Seed) {
  set_time_limit(5m)
  request_search.run(with_server, seed, set_up_callers)
}
