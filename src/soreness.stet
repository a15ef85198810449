// The routes by which the owner rates a day.
import error
import time { Date }
import server/http { Request, Response }
import server/verbs { Verbs }
import ./access { Owner }
import ./minutes { first_year }
import ./ratings { Rating }
import ./state { database }

pub fn add_routes(edit router: http.Router<Text>) {
  // allow(mass-assignment): all of a rating is the owner's to choose.
  router.write("PUT /soreness/:date", rate)
  router.write("DELETE /soreness/:date", remove)
}

// `date` is read here, since the router would answer a bad one with 404.
fn rate(owner: Owner, request: Request, date: Str, rating: Rating) -> Response {
  day = error.check_field("date", Date.read(date), "must be a date, such as 2027-03-01")
  if day.year < first_year {
    fail error.bad_request("the date must be in {first_year} or later")
  }

  database.write(request, owner, (state, tx) => {
    if day > state.settings.zone().to_local(tx.now).date {
      fail error.bad_request("only days that have begun can be rated", code: "in_the_future")
    }

    state.ratings.put(day, rating)
    http.json_of(200, rating)
  })
}

fn remove(owner: Owner, request: Request, date: Date) -> Response {
  database.write(request, owner, (state, _) => {
    if not state.ratings.has(date) { fail error.not_found() }
    state.ratings.remove(date)
    http.empty(204)
  })
}
