// These tests run the real server on a simulated network, disk and clock. Each begins on Monday
// 2027-03-01, just after 09:00 UTC.
import json
import keys { FakeKeys }
import server/scenarios { Reply, TestClient, anonymous, as_user, kill, start }

const owner_token: Str = "the-owner-token-for-tests"

with scenarios
with Keys, KeyChecks = FakeKeys.with_keys([("OWNER_TOKEN", owner_token.bytes)])

fn with_server(scene: fn()) { scenarios.run(main, scene) }

fn with_token(name: Str, token: Str) -> TestClient {
  as_user(name).with_header("authorization", "Bearer {token}")
}

fn owner() -> TestClient { with_token("owner", owner_token) }

// A time in UTC on the day that the tests begin, such as "08:30", or with its date, such as
// "02-28T23:59".
fn at(time: Str) -> Text {
  if time.has('T') { "2027-{time}:00Z" } else { "2027-03-01T{time}:00Z" }
}

fn add_device(name: Str, since: Str) -> TestClient {
  added = owner().post("/devices", json.object().put("name", name).put("since", at(since)).finish())
  with_token(name, added.text_at("token"))
}

fn retire(name: Str, until: Str) -> Reply {
  owner().post("/devices/{name}/retire", json.object().put("until", at(until)).finish())
}

test "a device survives a crash, and its name can't be used again" {
  with_server(() => {
    expect owner().post("/devices", `{"name":"desk"}`).text_at("since") == "2027-03-01T09:00:00Z"
    kill()
    start([])
    expect owner().post("/devices", `{"name":"desk"}`).text_at("error") == "name_taken"
  })
}

test "a device needs the owner, a plain name and a start that has come" {
  with_server(() => {
    expect anonymous().post("/devices", `{"name":"desk"}`).status() == 401
    expect with_token("guess", "{owner_token}!").post("/devices", `{"name":"a"}`).status() == 401
    expect owner().post("/devices", `{"name":"My desk"}`).status() == 400
    expect owner().post("/devices", `{"name":"a","since":"2027-03-01T09:01:00Z"}`).status() == 400
  })
}

test "a device's token works until it's replaced or the device is retired" {
  with_server(() => {
    desk = add_device("desk", "08:00")
    expect desk.get("/device").text_at("name") == "desk"
    expect desk.get("/devices").status() == 403 and owner().get("/device").status() == 403

    renewed = with_token("desk", owner().post("/devices/desk/token", "").text_at("token"))
    expect desk.get("/device").status() == 401 and renewed.get("/device").status() == 200
    expect owner().post("/devices/nothing/token", "").status() == 404

    expect retire("desk", "07:59").text_at("error") == "too_early"
    expect retire("desk", "09:01").text_at("error") == "in_the_future"
    expect retire("desk", "08:30").status() == 200
    expect renewed.get("/device").status() == 401
    expect owner().get("/devices").text_at("devices.0.until") == at("08:30")
  })
}
