// The routes by which the owner gives out and takes back a coach's token.
import error
import json { Json }
import server/auth
import server/http { Created, Reply, Request, Response }
import server/verbs { Verbs }
import ./access { Owner }
import ./state { database, Name }

const max_coaches = 100

pub fn add_routes(edit router: http.Router<Text>) {
  router.read("GET /coaches", list)
  router.write("POST /coaches", add)
  router.write("DELETE /coaches/:name", remove)
}

data CoachList is Json { coaches: List<Text> }

fn list(_: Owner, request: Request) -> CoachList {
  database.read(request, state => CoachList { coaches: access.coaches(state) })
}

data Coach is Json { name: Name }

fn add(owner: Owner, request: Request, coach: Coach) -> Response {
  token = auth.new_token()
  database.write(request, owner, (state, _) => {
    names = access.coaches(state)
    if names.has(coach.name) { fail error.conflict(code: "name_taken") }
    if names.size >= max_coaches { fail error.conflict(code: "too_many_coaches") }
    access.set_coach_token(edit state, coach.name, token.hash)
    Created(coach).respond().with_token("token", token)
  })
}

fn remove(owner: Owner, request: Request, name: Str) -> Response {
  database.write(request, owner, (state, _) => {
    if not access.coaches(state).has(name) { fail error.not_found() }
    access.revoke_coach_token(edit state, name)
    http.empty(204)
  })
}
