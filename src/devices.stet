// The routes for the owner's computers.
import error
import json { Json }
import server/http { Created, Reply, Request, Response }
import server/verbs { Verbs }
import ./access { Owner }
import ./minutes { Stamp, minute_of }
import ./state { database, Device, Name }

const max_devices = 100

pub fn add_routes(edit router: http.Router<Text>) { router.write("POST /devices", add) }

data NewDevice is Json { name: Name, since: Stamp? }
data DeviceReply is Json { name: Text, since: Stamp }

fn add(owner: Owner, request: Request, new: NewDevice) -> Response {
  database.write(request, owner, (state, tx) => {
    now = minute_of(tx.now)
    since = new.since?.minute else now
    if since > now {
      fail error.bad_request("since is in the future", code: "in_the_future")
    }

    if state.devices.has(new.name) { fail error.conflict(code: "name_taken") }
    if state.devices.size() >= max_devices { fail error.conflict(code: "too_many_devices") }
    state.devices.insert(new.name, Device { since })
    Created(DeviceReply { name: new.name, since: Stamp(since) }).respond()
  })
}
