// Adding and retiring a device, and what its token can do and see.
import server/scenarios { anonymous, kill, start }
import server/two_worlds
import ../main { owner_token, with_server }
import ./helpers/diaries { set_up_desk }
import ./helpers/replies { refusal_in, segments }
import ./helpers/requests {
  add_device, at, one_key, owner, report, retire, start_of, switch_layout, with_token,
}

with main

test "a device survives a crash, and its name can't be used again" {
  with_server(() => {
    expect owner().post("/devices", `{"name":"desk"}`).text_at("since") == "2027-03-01T09:00:00Z"
    kill()
    start([])
    expect owner().post("/devices", `{"name":"desk"}`).text_at("error") == "name_taken"
  })
}

test "a device needs the owner, a plain name and a start that has come" {
  with_server(() => {
    expect anonymous().post("/devices", `{"name":"desk"}`).status() == 401
    expect with_token("guess", "{owner_token}!").post("/devices", `{"name":"a"}`).status() == 401
    expect owner().post("/devices", `{"name":"My desk"}`).status() == 400
    expect owner().post("/devices", `{"name":"a","since":"2027-03-01T09:01:00Z"}`).status() == 400
  })
}

test "a device's token works until it's replaced or the device is retired" {
  with_server(() => {
    desk = add_device("desk", "08:00")
    expect desk.get("/device").text_at("name") == "desk"
    expect desk.get("/devices").status() == 403 and owner().get("/device").status() == 403

    renewed = with_token("desk", owner().post("/devices/desk/token", "").text_at("token"))
    expect desk.get("/device").status() == 401 and renewed.get("/device").status() == 200
    expect owner().post("/devices/nothing/token", "").status() == 404

    expect retire("desk", "07:59").text_at("error") == "too_early"
    expect retire("desk", "09:01").text_at("error") == "in_the_future"
    expect retire("desk", "08:30").status() == 200
    expect renewed.get("/device").status() == 401
    expect owner().get("/devices").text_at("devices.0.until") == at("08:30")
  })
}

test "retiring a device again takes back its new token, and leaves its end where it was" {
  with_server(() => {
    (desk, laptop) = (add_device("desk", "08:00"), add_device("laptop", "08:00"))
    _ = report(desk, "08:00", "09:00")
    _ = retire("laptop", "08:30")
    renewed = with_token("laptop", owner().post("/devices/laptop/token", "").text_at("token"))
    expect report(renewed, "08:00", "08:20").status() == 200

    expect owner().post("/devices/laptop/retire", "\{}").text_at("until") == at("08:30")
    expect segments()[1..] == ["08:00 rest", "08:20 unconfirmed?", "08:30 rest"]
    expect laptop.get("/device").status() == 401 and renewed.get("/device").status() == 401

    // An end that's named still corrects it, either way.
    for until in ["08:40", "08:20"] { expect retire("laptop", until).text_at("until") == at(until) }
  })
}

// The names sort next to each other, so a walk that strayed from one's rows would find the other's.
test "a device can't tell what another one reported, or what the owner has set for it" {
  set_time_limit(5m)
  other_name = each<Str>("des", "desk-2")
  two_worlds.run(with_server, worlds => {
    _ = owner().put("/layouts/mine", `{"keys":{"a":{"finger":"left_pinky","reach":"home"}}}`)
    (desk, other) = (add_device("desk", "08:00"), add_device(other_name, "08:00"))
    _ = worlds.secretly(owner: owner(), outsiders: [desk, anonymous()], () => {
      _ = switch_layout(other_name, "08:00", "mine")
      _ = report(other, "08:00", "08:30", [("08:10", one_key), ("08:20", one_key)])
      retire(other_name, "08:30")
    })

    // These would be a repeat and a contradiction of the other's report.
    expect report(desk, "08:00", "08:15", [("08:10", one_key)]).int_at("new_active_minutes") == 1
    expect report(desk, "08:15", "09:00").status() == 200
    worlds.also_get(["/device?name={other_name}", "/device?device={other_name}"])
  })
}

test "there can be 100 devices, and a retired one keeps its place and its name" {
  with_server(() => {
    _ = set_up_desk()
    for number in 0..99 { _ = add_device("pc-{number}", start_of(1)) }
    expect retire("pc-0", start_of(2)).status() == 200
    expect refusal_in(owner().post("/devices", `{"name":"new"}`)) == "409 too_many_devices"
    expect refusal_in(owner().post("/devices", `{"name":"pc-0"}`)) == "409 name_taken"
  })
}
