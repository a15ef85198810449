// Reads the views' replies, for the scenes that share a way of doing so.
import server/scenarios { Reply, TestClient }
import ./requests { december_days, owner, today }

// A refusal's status and code, as in "409 name_taken".
pub fn refusal_in(reply: Reply) -> Text { "{reply.status()} {reply.text_at("error")}" }

// Each item of the list at `path`, as a reply whose body is just that item.
pub fn items_at(reply: Reply, path: Str) -> List<Reply> {
  List.filled_by(reply.int_at("{path}.size"), index => {
    Reply { end: reply.end, body: reply.json_at("{path}.{index}") }
  })
}

// The `from` and `to` of each item of a list in a reply.
pub fn spans_at(reply: Reply, path: Str) -> List<(Text, Text)> {
  items_at(reply, path).map(span => (span.text_at("from"), span.text_at("to")))
}

// Today's segments, each as its start and its status, with a ? if it isn't confirmed.
pub fn segments() -> List<Text> {
  items_at(owner().get("/timeline?{today}"), "segments").map(segment => {
    doubt = if segment.json_at("confirmed") == "true" { "" } else { "?" }
    "{segment.text_at("from")[11..16]} {segment.text_at("status")}{doubt}"
  })
}

// What /load, /stretches and /replay each say of whether the period is confirmed.
pub fn confirmations(dates: Str) -> List<Text> {
  ["/load", "/stretches", "/replay"].map(view => {
    owner().get("{view}?layout=qwerty&{dates}").json_at("confirmed")
  })
}

// One figure of a day in February, as /days shows it.
pub fn day_figure(february: Reply, day: Int, figure: Str) -> Int {
  if february.json_at("days.{day - 1}.{figure.cut('.').0}") == "null" { return 0 }
  february.int_at("days.{day - 1}.{figure}")
}

// Each day's usual effort, and its own percentage of that.
pub fn figures(client: TestClient, dates: Str) -> List<Text> {
  items_at(client.get("/days?{dates}"), "days").map(day => {
    "{day.json_at("usual_effort")} {day.json_at("percent_of_usual")}"
  })
}

// The same, for some days of December.
pub fn figures_on(client: TestClient, days: [Int]) -> List<Text> {
  all = figures(client, december_days(1, 16))
  days.map(day => copy all[day - 1])
}
