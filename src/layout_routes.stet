// The routes for keyboard layouts. Saving one has no effect on any total until a device is given
// it, and from then on `State.rules` refuses to change or remove it.
import error
import json { Json }
import server/http { Request, Response }
import server/verbs { Verbs }
import ./access { Owner }
import ./layouts { KeyName, Layout, Place }
import ./state { database, Name }

const max_layouts = 1_000

pub fn add_routes(edit router: http.Router<Text>) {
  router.read("GET /layouts", list)
  router.read("GET /layouts/:name", show)
  router.write("PUT /layouts/:name", save)
  router.write("DELETE /layouts/:name", remove)
}

data LayoutList is Json { layouts: List<Text> }

fn list(_: Owner, request: Request) -> LayoutList {
  database.read(request, state => LayoutList { layouts: state.layouts.all().keys() })
}

data LayoutReply is Json { keys: Map<Text, Place> }

fn show(_: Owner, name: Str) -> LayoutReply {
  LayoutReply { keys: error.found(database.state().layouts.get(name)).keys }
}

data SentLayout is Json { keys: Map<KeyName, Place> }

fn save(owner: Owner, request: Request, name: Str, sent: SentLayout) -> Response {
  _ = error.check_field("name", Name.of(name), "must have 1 to 40 of a-z, 0-9, - and _")
  layout = Layout { keys: Map.of_pairs(sent.keys.map((key, place) => (Text(key), place))) }
  database.write(request, owner, (state, _) => {
    is_new = not state.layouts.has(name)
    if is_new and state.layouts.size() >= max_layouts {
      fail error.conflict(code: "too_many_layouts")
    }

    state.layouts.put(name, layout)
    http.json_of(if is_new { 201 } else { 200 }, LayoutReply { keys: layout.keys })
  })
}

fn remove(owner: Owner, request: Request, name: Str) -> Response {
  database.write(request, owner, (state, _) => {
    if not state.layouts.has(name) { fail error.not_found() }
    state.layouts.remove(name)
    http.empty(204)
  })
}
