// The routes that show the owner where the strain comes from.
import json { Json }
import time { Date }
import server/http { Request }
import server/verbs { Verbs }
import ./access { Owner }
import ./breakdown { Breakdown, breakdown_of }
import ./calendar { Dates }
import ./history
import ./state { database }

pub fn add_routes(edit router: http.Router<Text>) { router.read("GET /load", show_load) }

type Limit = Int where 1 <= it <= 1_000
data Top is http.Query { limit: Limit = 20 }

data LoadReply is Json { from: Date, to: Date, confirmed: Bool, load: Breakdown }

fn show_load(_: Owner, request: Request, dates: Dates, top: Top) -> LoadReply {
  now = Clock.now()
  database.read(request, state => {
    period = calendar.period_of(dates, state.settings.zone(), now)
    LoadReply {
      from: period.from,
      to: period.to,
      confirmed: history.is_confirmed(state, period),
      load: breakdown_of(history.load_in(state, period.span), top.limit),
    }
  })
}
