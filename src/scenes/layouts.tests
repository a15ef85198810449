// Saving layouts, and giving them to devices.
import tasks
import ../main { with_server }
import ./helpers/diaries { set_up_desk }
import ./helpers/replies { refusal_in }
import ./helpers/requests {
  add_device, at, colemak, into_december, owner, qwerty, report, save_layouts, switch_layout,
}

with main

test "a layout can be saved, changed and removed" {
  with_server(() => {
    expect owner().put("/layouts/mine", qwerty).status() == 201
    expect owner().get("/layouts/mine").text_at("keys.e.finger") == "left_middle"
    expect owner().put("/layouts/mine", colemak).status() == 200
    expect owner().get("/layouts/mine").text_at("keys.e.finger") == "right_middle"
    expect owner().get("/layouts").body == `{"layouts":["mine"]}`

    expect owner().put("/layouts/mine", qwerty.replace(`"e"`, `"ee"`)).status() == 400
    expect owner().put("/layouts/mine", qwerty.replace(`"e"`, `"a"`)).status() == 400
    expect owner().put("/layouts/mine", qwerty.replace("left_ring", "nose")).status() == 400
    expect owner().put("/layouts/Mine", qwerty).status() == 400

    expect owner().delete("/layouts/mine").status() == 204
    expect owner().get("/layouts/mine").status() == 404
  })
}

test "a layout can't be changed or removed once a device has it" {
  with_server(() => {
    save_layouts()
    _ = add_device("desk", "08:00")
    _ = switch_layout("desk", "08:00", "qwerty")
    expect owner().put("/layouts/qwerty", colemak).status() == 409
    expect owner().delete("/layouts/qwerty").status() == 409
    expect owner().put("/layouts/qwerty", qwerty).status() == 200
    expect owner().put("/layouts/colemak", qwerty).status() == 200
  })
}

test "a layout that's in use can be sent again with its keys in another order" {
  with_server(() => {
    a: Str = `"a":{"finger":"left_pinky","reach":"home"}`
    b: Str = `"b":{"finger":"left_index","reach":"far"}`
    expect owner().put("/layouts/mine", "\{\"keys\":\{{a},{b}}}").status() == 201
    _ = add_device("desk", "08:00")
    expect switch_layout("desk", "08:00", "mine").status() == 200
    expect owner().put("/layouts/mine", "\{\"keys\":\{{b},{a}}}").status() == 200
  })
}

test "reported minutes get another layout only as a correction" {
  with_server(() => {
    save_layouts()
    desk = add_device("desk", "08:00")
    expect switch_layout("desk", "08:00", "qwerty").status() == 200
    expect switch_layout("desk", "08:00", "dvorak").text_at("error") == "unknown_layout"
    _ = report(desk, "08:00", "08:30")

    expect switch_layout("desk", "08:29", "colemak").text_at("error") == "changes_history"
    expect switch_layout("desk", "08:30", "colemak").status() == 200
    expect switch_layout("desk", "08:29", "colemak", "?correct_history=true").status() == 200

    path = "/devices/desk/layouts/{at("08:29")}"
    expect owner().delete(path).text_at("error") == "changes_history"
    expect owner().delete("{path}?correct_history=true").status() == 204
    expect owner().delete(path).status() == 404
    expect desk.get("/device").int_at("layouts.size") == 2
  })
}

test "a layout that's removed as a device is given it goes one way or the other" {
  with_server(() => {
    save_layouts()
    _ = add_device("desk", "08:00")
    statuses = simulate(only: [], () => tasks.map_index(2, index => {
      if index == 0 { return switch_layout("desk", "08:00", "qwerty").status() }
      owner().delete("/layouts/qwerty").status()
    }))

    expect statuses == [200, 409] or statuses == [409, 204]
  })
}

test "there can be 1,000 layouts, and an unused one can then still be changed" {
  with_server(() => {
    _ = set_up_desk()
    for number in 0..999 {
      expect owner().put("/layouts/idea-{number}", `{"keys":{}}`).status() == 201
    }

    expect refusal_in(owner().put("/layouts/new", colemak)) == "409 too_many_layouts"
    expect owner().put("/layouts/idea-0", colemak).status() == 200
  })
}

test "a device can have 1,000 switches, and one of them can then still be replaced" {
  set_time_limit(5m)
  with_server(() => {
    _ = set_up_desk()
    for minute in 1..=999 {
      expect switch_layout("desk", into_december(minute), "qwerty").status() == 200
    }

    expect refusal_in(switch_layout("desk", "2026-12-01T16:40", "qwerty"))
      == "409 too_many_switches"
    expect switch_layout("desk", "2026-12-01T16:39", "qwerty").status() == 200
  })
}
