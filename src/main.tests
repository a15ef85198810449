// These tests run the real server on a simulated network, disk and clock. Each begins on Monday
// 2027-03-01, just after 09:00 UTC.
import keys { FakeKeys }
import server/scenarios { TestClient, anonymous, as_user, kill, start }

const owner_token: Str = "the-owner-token-for-tests"

with scenarios
with Keys, KeyChecks = FakeKeys.with_keys([("OWNER_TOKEN", owner_token.bytes)])

fn with_server(scene: fn()) { scenarios.run(main, scene) }

fn with_token(name: Str, token: Str) -> TestClient {
  as_user(name).with_header("authorization", "Bearer {token}")
}

fn owner() -> TestClient { with_token("owner", owner_token) }

test "a device survives a crash, and its name can't be used again" {
  with_server(() => {
    expect owner().post("/devices", `{"name":"desk"}`).text_at("since") == "2027-03-01T09:00:00Z"
    kill()
    start([])
    expect owner().post("/devices", `{"name":"desk"}`).text_at("error") == "name_taken"
  })
}

test "a device needs the owner, a plain name and a start that has come" {
  with_server(() => {
    expect anonymous().post("/devices", `{"name":"desk"}`).status() == 401
    expect with_token("guess", "{owner_token}!").post("/devices", `{"name":"a"}`).status() == 401
    expect owner().post("/devices", `{"name":"My desk"}`).status() == 400
    expect owner().post("/devices", `{"name":"a","since":"2027-03-01T09:01:00Z"}`).status() == 400
  })
}
