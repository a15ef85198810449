// What was typed is never kept, not even as the order in which a report lists its keys. The hash
// that goes with an idempotency-key would give that order away.
import codec
import json
import random
import sha256
import server/http
import server/saved_state
import server/saved_state_disk
import server/scenarios { Reply, TestClient, checkpoint, count_files_containing, kill, start }
import server/two_worlds
import server/verbs { Verbs }
import ../access
import ../main { with_server }
import ../state { database }
import ./helpers/requests {
  add_device, add_qwerty_device, colemak, december_days, owner, qwerty, rate, report, save_layouts,
  start_of, switch_layout,
}

with main

test "typed text is refused, and reaches neither the disk nor the log" {
  with_server(() => {
    desk = add_device("desk", "08:00")
    since = checkpoint()
    for counts in [`{"hunter2":1}`, `{"hunter2":"x"}`, `{"a":"hunter2"}`, `{},"text":"hunter2"`] {
      expect report(desk, "08:00", "08:10", [("08:01", counts)]).status() == 400
    }

    expect count_files_containing("hunter2") == 0 and not since.was_logged("hunter2")
  })
}

fn orders_of(keys: [Text]) -> List<List<Text>> {
  if keys.is_empty() { return [[]] }
  keys.flat_map(first => orders_of(keys.filter(it => it != first)).map(rest => [copy first] + rest))
}

// Reports December's first minute, with one press of each of `keys`, listed in that order.
fn report_in_order(device: TestClient, keys: [Text]) -> Reply {
  var counts = json.object()
  for key in keys { counts = counts.put(key, 1) }
  report(device, start_of(1), "2026-12-01T00:01", [(start_of(1), counts.finish())])
}

const password: List<Text> = ["h", "u", "n", "t", "e", "r", "2"]

test "a report that's sent again under its idempotency-key gets one reply in every order" {
  set_time_limit(5m)
  with_server(() => {
    save_layouts()
    desk = add_qwerty_device("desk", start_of(1)).with_header("idempotency-key", "r1")
    expect report_in_order(desk, password).int_at("new_active_minutes") == 1

    kill()
    start([])
    orders = orders_of(password)
    expect orders.size == 5_040
    for order in orders {
      again = report_in_order(desk, order)
      expect again.status() == 200 and again.body == `{"new_active_minutes":0}`
    }

    day = "/days?{december_days(1, 1)}"
    expect owner().get(day).int_at("days.0.totals.keys") == 7

    // Other reports under that key are judged by what they say.
    (second, third): (Text, Text) = ("2026-12-01T00:01", "2026-12-01T00:02")
    other = report(desk, start_of(1), second, [(start_of(1), `{"e":2}`)])
    expect other.status() == 409 and other.text_at("error") == "already_reported"
    expect report(desk, second, third, [(copy second, `{"e":2}`)]).int_at("new_active_minutes") == 1
    expect owner().get(day).int_at("days.0.totals.keys") == 9
  })
}

// A header that the owner's routes would refuse is among them.
test "a report gets just what it would without an idempotency-key" {
  var rng = random.new(each(0..4))
  with_server(() => {
    (plain, keyed) = (add_device("plain", "08:00"), add_device("keyed", "08:00"))
    for _ in 0..30 {
      (minute, key) = (rng.below(4), ["r1", "r2", "", "é"][rng.below(4)])
      (from, to) = ("08:0{minute}", "08:0{minute + 1}")
      counts = [`{"a":1,"b":1}`, `{"b":1,"a":1}`, `{"a":2}`, `{"ab":1}`][rng.below(4)]
      minutes: List<(Text, Text)> = [(copy from, copy counts)]
      wanted = report(plain, from, to, minutes)
      got = report(keyed.with_header("idempotency-key", key), from, to, minutes)
      expect got.status() == wanted.status() and got.body == wanted.body
    }
  })
}

test "the owner's writes still go by their idempotency-key" {
  with_server(() => {
    client = owner().with_header("idempotency-key", "r1")
    expect client.put("/layouts/mine", qwerty).status() == 201
    expect client.put("/layouts/mine", qwerty).status() == 201
    expect client.put("/layouts/mine", colemak).text_at("error") == "key_reused"
  })
}

// Reports `keys`, and sets `hash` to that of every byte on the disk. Then it gives a rating, since
// the owner has to be able to tell two worlds apart.
fn report_and_hash(device: TestClient, keys: [Text], edit hash: Text, score: Int) -> Reply {
  expect report_in_order(device, keys).int_at("new_active_minutes") == 1

  // Then each key has a minute of its own, so the minutes are listed in that order too.
  minutes = keys.map(key => {
    place = keys.count(it => it < key)
    ("2026-12-01T01:{place.zero_pad(2)}", json.object().put("right_alt+{key}", 1).finish())
  })

  expect report(device, "2026-12-01T01:00", "2026-12-01T02:00", minutes).status() == 200
  files = scenarios.main_host().edit_disk(disk => disk.files.values())
  hash = codec.hex(sha256.sha256(files.map(bytes => codec.hex(sha256.sha256(bytes))).join("")))
  rate("2027-03-01", json.object().put("left", score).finish())
}

test "no byte on the disk depends on the order in which a report lists its keys" {
  set_time_limit(5m)
  keys = password + ["left_click", "left_shift+a", "left_ctrl+left_alt+t", "left_alt+left_ctrl+t"]
  two_worlds.run(with_server, worlds => {
    _ = owner().put("/layouts/mine", `{"keys":{}}`)
    desk = add_device("desk", start_of(1)).with_header("idempotency-key", "r1")
    _ = switch_layout("desk", start_of(1), "mine")
    var first = "", second = ""
    _ = worlds.secretly_either(
      owner: owner(),
      outsiders: [desk],
      () => report_and_hash(desk, keys, edit first, 1),
      () => report_and_hash(desk, keys.reversed(), edit second, 2),
    )

    // Only replies are compared, so the hash is sent as an unknown field, which the refusal names.
    hash = first + second  // Each world sets one of them.
    expect desk.post("/reports", json.object().put(hash, 0).finish()).contains(hash)
  })
}

fn keep_key(reporter: access.Reporter, request: http.Request, _: http.Body) -> http.Response {
  database.write(request, reporter.caller, (_, _) => http.json(200, `{"kept_with_the_hash":1}`))
}

// Keeps each report's idempotency key, as earlier releases did, along with a reply to look for.
fn earlier_release() {
  owner_key = access.owner_key()
  with saved_state.Store = saved_state_disk.open(database) {
    http.serve(
      "127.0.0.1",
      scenarios.port,
      http.Config {},
      request => access.sign_in(request, owner_key),
      http.coded_errors,
      router => router.write("POST /reports", keep_key),
      store: database.upkeep(),
    )
  }
}

fn either_release() -> u8 {
  if Env.get("RELEASE") != "earlier" { return main.main() }
  earlier_release() catch _ { return 1 }
  0
}

test "what an earlier release kept under a report's idempotency-key is erased at the start" {
  scenarios.run(either_release, () => {
    (desk, laptop) = (add_device("desk", start_of(1)), add_device("laptop", start_of(1)))
    client = owner().with_header("idempotency-key", "r1")
    expect client.put("/layouts/mine", qwerty).status() == 201

    kill()
    start(["RELEASE=earlier"])
    for device in [desk, laptop] {
      expect report_in_order(device.with_header("idempotency-key", "r1"), password).status() == 200
    }

    expect count_files_containing("kept_with_the_hash") > 0
    kill()
    start(["RELEASE=this"])
    expect client.put("/layouts/mine", colemak).text_at("error") == "key_reused"
    expect count_files_containing("kept_with_the_hash") == 0
  })
}
