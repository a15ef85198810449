// A scene is a test that runs the real server on a simulated network, disk and clock. Each begins
// on Monday 2027-03-01, just after 09:00 UTC. A file of scenes gets these fakes by `with main`.
import keys { FakeKeys }
import server/scenarios

pub const owner_token: Str = "the-owner-token-for-tests"

with scenarios
with Keys, KeyChecks = FakeKeys.with_keys([("OWNER_TOKEN", owner_token.bytes)])

pub fn with_server(scene: fn()) { scenarios.run(main, scene) }
