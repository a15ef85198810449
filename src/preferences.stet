// The routes for what the owner can set.
import error
import tzdata
import server/http { Request, Response }
import server/verbs { Verbs }
import ./access { Owner }
import ./state { database, Settings }
import ./weights { Weights }

pub fn add_routes(edit router: http.Router<Text>) {
  router.read("GET /settings", show_settings)
  router.write("PATCH /settings", change_settings)
  router.read("GET /weights", show_weights)
  router.write("PATCH /weights", change_weights)
}

fn show_settings(_: Owner) -> Settings { database.state().settings }

fn change_settings(owner: Owner, request: Request, patch: http.Patch<Settings>) -> Response {
  database.write(request, owner, (state, _) => {
    // allow(mass-assignment): every setting is the owner's to choose.
    changed = patch.applied_to(state.settings)
    _ = error.check_field("time_zone", tzdata.load(changed.time_zone), "must be an IANA name")
    state.settings = changed
    http.json_of(200, state.settings)
  })
}

fn show_weights(_: Owner) -> Weights { database.state().weights }

fn change_weights(owner: Owner, request: Request, patch: http.Patch<Weights>) -> Response {
  database.write(request, owner, (state, _) => {
    // allow(mass-assignment): every weight is the owner's to choose.
    state.weights = patch.applied_to(state.weights)
    http.json_of(200, state.weights)
  })
}
