// The times, callers and requests that scenes share.
import json
import server/scenarios { Reply, TestClient, as_user }
import ../../main { owner_token }

// A time in UTC on the day that the tests begin, such as "08:30", or with its date, such as
// "02-28T23:59" or "2026-12-31T23:59".
pub fn at(time: Str) -> Text {
  if time.count("-") == 2 { return "{time}:00Z" }
  if time.has('T') { "2027-{time}:00Z" } else { "2027-03-01T{time}:00Z" }
}

pub const today: Str = "from=2027-03-01&to=2027-03-01"

pub const the_fourth: Str = "from=2027-01-04&to=2027-01-04"

// The start of a day in December.
pub fn start_of(day: Int) -> Text { "2026-12-{day.zero_pad(2)}T00:00" }

// The time that's `minutes` after the start of December.
pub fn into_december(minutes: Int) -> Text {
  (day, hour, minute) = (1 + minutes / 1_440, minutes / 60 % 24, minutes % 60)
  "2026-12-{day.zero_pad(2)}T{hour.zero_pad(2)}:{minute.zero_pad(2)}"
}

// The dates of a view of December, from one day to another.
pub fn december_days(from: Int, to: Int) -> Text {
  "from=2026-12-{from.zero_pad(2)}&to=2026-12-{to.zero_pad(2)}"
}

pub fn with_token(name: Str, token: Str) -> TestClient {
  as_user(name).with_header("authorization", "Bearer {token}")
}

pub fn owner() -> TestClient { with_token("owner", owner_token) }

pub fn add_coach(name: Str) -> TestClient {
  with_token(
    name,
    owner().post("/coaches", json.object().put("name", name).finish()).text_at("token"),
  )
}

pub fn add_device(name: Str, since: Str) -> TestClient {
  added = owner().post("/devices", json.object().put("name", name).put("since", at(since)).finish())
  with_token(name, added.text_at("token"))
}

pub fn add_qwerty_device(name: Str, since: Str) -> TestClient {
  device = add_device(name, since)
  expect switch_layout(name, since, "qwerty").status() == 200
  device
}

pub fn retire(name: Str, until: Str) -> Reply {
  owner().post("/devices/{name}/retire", json.object().put("until", at(until)).finish())
}

pub const one_key: Str = `{"a":1}`

// Each of `minutes` is a time and a JSON object of counts.
pub fn report(device: TestClient, from: Str, to: Str, minutes: [(Text, Text)] = []) -> Reply {
  listed = minutes.map(((time, counts)) => "\{\"at\":\"{at(time)}\",\"counts\":{counts}}")
  body = json.object().put("from", at(from)).put("to", at(to))
  device.post("/reports", body.raw("minutes", "[{listed.join(",")}]").finish())
}

pub fn rate(date: Str, rating: Str) -> Reply { owner().put("/soreness/{date}", rating) }

pub fn set_zone(name: Str) {
  expect owner().patch("/settings", json.object().put("time_zone", name).finish()).status() == 200
}

pub const qwerty: Str = embed "../../../layouts/qwerty.json"

pub const colemak: Str = embed "../../../layouts/colemak.json"

pub fn save_layouts() {
  expect owner().put("/layouts/qwerty", qwerty).status() == 201
  expect owner().put("/layouts/colemak", colemak).status() == 201
}

// Saves a new layout with just `keys`. `place_of` gives a key's finger and reach, as JSON.
pub fn save_layout(name: Str, keys: [Text], place_of: fn(Str) -> Text) {
  var places = json.object()
  for key in keys { places = places.raw(key, place_of(key)) }
  body = json.object().object("keys", places).finish()
  expect owner().put("/layouts/{name}", body).status() == 201
}

data SampleLayout is json.Json { keys: Map<Text, json.RawJson> }

// Saves the layout `name`, which is QWERTY with only the keys that pass `is_kept`.
pub fn save_part_of_qwerty(name: Str, is_kept: fn(Str) -> Bool) {
  places = (json.try_decode<SampleLayout>(qwerty) else panic("it's a layout")).keys
  save_layout(name, places.keys().filter(key => is_kept(key)), key => places[key].text())
}

pub fn switch_layout(device: Str, from: Str, layout: Str, query: Str = "") -> Reply {
  body = json.object().put("layout", layout).finish()
  owner().put("/devices/{device}/layouts/{at(from)}{query}", body)
}
