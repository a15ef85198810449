// Typing Load Diary: totals hand effort from the key counts of several computers.
//
// Settings: OWNER_TOKEN, HOST, PORT, HOSTS (the names that the server answers to) and DATA (the
// folder for its data). NOTES.md lists the rules that must always hold.

import cores
import settings
import system
import server/config
import server/http
import server/saved_state
import server/saved_state_disk
import ./access
import ./coaches
import ./days
import ./devices
import ./layout_routes
import ./load_views
import ./preferences
import ./privacy
import ./replay
import ./reports
import ./soreness
import ./strain
import ./timeline_view
import ./upgrade
import ./state { database }

fn add_routes(edit router: http.Router<Text>) {
  // A route that's added later is the owner's alone, unless it's listed here.
  claim before http.Router.adds(_, route, _) {
    route.entry is :staff
      or route.text == "GET /days"
      or route.text == "GET /device"
      or route.text == "POST /reports"
      or route.text == "GET /healthz"
  }

  // Of those, only a report saves anything.
  claim before http.Router.adds(_, route, _) {
    route.entry is :staff or not route.writes or route.text == "POST /reports"
  }

  devices.add_routes(edit router)
  reports.add_routes(edit router)
  layout_routes.add_routes(edit router)
  preferences.add_routes(edit router)
  coaches.add_routes(edit router)
  soreness.add_routes(edit router)

  // These may read a year of minutes, which takes about a second. The memory is for a replay when
  // every device has reported all the different strokes that it may.
  router.with(http.Options { slow: :finish, memory: 1 << 30 }, group => {
    timeline_view.add_routes(edit group)
    days.add_routes(edit group)
    load_views.add_routes(edit group)
    replay.add_routes(edit group)
    strain.add_routes(edit group)
  })

  router.health("/healthz", () => true)
}

fn main() {
  system.private_file_modes()  // so that this machine's other users can't read what it saves
  host = settings.host("HOST") else "127.0.0.1"
  port = settings.port("PORT") else 8080
  owner_key = access.owner_key()
  http_config = http.Config { max_body: 65_536, staff_role: access.owner_role }

  // Check the settings first, since opening the data may upgrade it, and that can't be undone.
  http_config.validate(host)
  with saved_state.Store = saved_state_disk.open(database) {
    // A full disk mustn't stop the views, and the keys also expire by themselves.
    upgrade.erase_idempotency_keys() catch e { Log.line("couldn't erase old reports' hashes: {e}") }

    cores.each(config.core_count(port), _ => {
      http.serve(
        host,
        port,
        http_config,
        request => access.sign_in(request, owner_key),
        http.coded_errors,
        add_routes,
        store: database.upkeep(),
      )
    })
  }
}
