// The routes for the owner's computers.
import error
import json { Json }
import server/auth
import server/http { Created, Reply, Request, Response }
import server/verbs { Verbs }
import ./access { Owner, Reporter }
import ./minutes { Interval, Stamp, minute_of }
import ./schedule
import ./state { database, Consent, Device, Name, State }

const max_devices = 100
const max_switches = 1_000

pub fn add_routes(edit router: http.Router<Text>) {
  router.read("GET /devices", list)
  router.write("POST /devices", add)
  router.write("POST /devices/:name/token", replace_token)
  router.write("POST /devices/:name/retire", retire)
  router.write("PUT /devices/:name/layouts/:from", switch_layout)
  router.write("DELETE /devices/:name/layouts/:from", remove_switch)
  router.read("GET /device", show_own)
}

data SwitchReply { from: Stamp, layout: Text }

data DeviceReply {
  name: Text,
  since: Stamp,
  until: Stamp?,
  reported: List<Interval>,
  layouts: List<SwitchReply>,
}

DeviceReply is Json { writes_null = true }

fn reply_for(name: Str, device: Device) -> DeviceReply {
  DeviceReply {
    name,
    since: Stamp(device.since),
    until: device.until.map(until => Stamp(until)),
    reported: device.reported.map(span => Interval(span)),
    layouts: device.switches.map(it => SwitchReply { from: Stamp(it.from), layout: it.layout }),
  }
}

data DeviceList is Json { devices: List<DeviceReply> }

fn list(_: Owner, request: Request) -> DeviceList {
  database.read(request, state => DeviceList {
    devices: state.devices.all().to_list().map(((name, device)) => reply_for(name, device)),
  })
}

fn show_own(reporter: Reporter) -> DeviceReply {
  claim if succeeds {
    any own_reply(_, name) returned reply {
      reporter.caller.id == "device:{name}" and reply == result
    }
  }

  own_reply(database.state(), access.device_of(reporter.caller.id))
}

// The reply is made from that device's row, and from nothing else in the diary.
fn own_reply(state: State, name: Str) -> DeviceReply {
  claim if state.devices.row(name) is some(device) {
    succeeds and result == reply_for(name, device)
  } else {
    fails refusal and identical(refusal, error.not_found())
  }

  reply_for(name, state.devices.get(name) else fail error.not_found())
}

// Returns the minute that was sent, or the present one if none was.
fn minute_by_now(sent: Stamp?, now: Moment) -> Int {
  minute = sent?.minute else minute_of(now)
  if minute > minute_of(now) {
    fail error.bad_request("that time hasn't come yet", code: "in_the_future")
  }

  minute
}

data NewDevice is Json { name: Name, since: Stamp? }

fn add(owner: Owner, request: Request, new: NewDevice) -> Response {
  token = auth.new_token()
  database.write(request, owner, (state, tx) => {
    device = Device { since: minute_by_now(new.since, tx.now) }
    if state.devices.has(new.name) { fail error.conflict(code: "name_taken") }
    if state.devices.size() >= max_devices { fail error.conflict(code: "too_many_devices") }
    state.devices.insert(new.name, device)
    access.set_device_token(edit state, new.name, token.hash)
    Created(reply_for(new.name, device)).respond().with_token("token", token)
  })
}

fn replace_token(owner: Owner, request: Request, name: Str) -> Response {
  token = auth.new_token()
  database.write(request, owner, (state, _) => {
    if not state.devices.has(name) { fail error.not_found() }
    access.set_device_token(edit state, name, token.hash)
    http.json_with_token(200, "token", token)
  })
}

data Retirement is Json { until: Stamp? }

// A device that's retired already keeps its end, unless another is sent.
fn retire(owner: Owner, request: Request, name: Str, sent: Retirement) -> Response {
  database.write(request, owner, (state, tx) => {
    var device = error.found(state.devices.get(name))
    until = minute_by_now(sent.until else device.until.map(it => Stamp(it)), tx.now)
    if until < device.since {
      fail error.conflict("the device wasn't in service yet", code: "too_early")
    }

    if device.reported.any(span => span.to > until) {
      fail error.conflict("the device has reported later minutes", code: "too_early")
    }

    device.until = until
    state.devices.put(name, device)
    access.revoke_device_token(edit state, name)
    http.json_of(200, reply_for(name, device))
  })
}

data SentSwitch is Json { layout: Name }

fn switch_layout(
  owner: Owner,
  request: Request,
  name: Str,
  from: Stamp,
  consent: Consent,
  sent: SentSwitch,
) -> Response {
  database.write(request, owner, (state, _) => {
    device = error.found(state.devices.get(name))
    if not state.layouts.has(sent.layout) { fail error.conflict(code: "unknown_layout") }
    changed = set_switch(edit state, name, device, from.minute, sent.layout, consent)
    http.json_of(200, reply_for(name, changed))
  })
}

fn remove_switch(
  owner: Owner,
  request: Request,
  name: Str,
  from: Stamp,
  consent: Consent,
) -> Response {
  database.write(request, owner, (state, _) => {
    device = error.found(state.devices.get(name))
    if not device.switches.any(switch => switch.from == from.minute) { fail error.not_found() }
    _ = set_switch(edit state, name, device, from.minute, none, consent)
    http.empty(204)
  })
}

// The owner may have forgotten to note a switch, so the past can be corrected. But they have to ask
// for that, or someone who only meant to try a layout would change their totals.
fn set_switch(
  edit state: State,
  name: Str,
  device: Device,
  from: Int,
  layout: Text?,
  consent: Consent,
) -> Device {
  switches = schedule.with_switch(device.switches, from, layout)
  if schedule.changes_history(device.switches, switches, device.reported) {
    if not consent.correct_history {
      fail error.conflict(
        "reported minutes would get another layout, which takes correct_history=true",
        code: "changes_history",
      )
    }

    state.note_correction(consent)
  }

  if switches.size > max_switches { fail error.conflict(code: "too_many_switches") }
  changed = Device { ..device, switches }
  state.devices.put(name, changed)
  changed
}
