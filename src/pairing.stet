// Pairs each of a hand's ratings with the day that may have caused it, and sorts them into groups.
import time { Date }
import server/http
import ./calendar { Day }
import ./history { Survey }
import ./layouts { Hand }
import ./state { State }

type SoreFrom = Int where 1 <= it <= 10
type Lag = Int where 0 <= it <= 7

// What the owner wants compared. Each rating is paired with the day that's `lag` days before it.
pub data Question is http.Query { hand: Hand, sore_from: SoreFrom = 4, lag: Lag = 0 }

// `date` is the rating's own.
pub data Pair { date: Date, day: Day }

pub type Reason = unconfirmed | untracked
pub data LeftOut { date: Date, reason: Reason }

pub data Groups { sore: List<Pair> = [], easy: List<Pair> = [], left_out: List<LeftOut> = [] }

// `days` are those whose ratings are wanted, and `earlier` has the day that each is paired with.
pub fn groups_of(
  state: State,
  question: Question,
  days: [Day],
  earlier: [Day],
  survey: Survey,
) -> Groups {
  var groups = Groups {}
  for at, rated in days {
    score = state.ratings.get(rated.date)?.score_of(question.hand) else continue
    pair = Pair { date: rated.date, day: earlier[at] }
    if reason_to_leave_out(pair.day, survey) is some(reason) {
      groups.left_out.push(LeftOut { date: pair.date, reason })
    } else if score >= question.sore_from {
      groups.sore.push(pair)
    } else {
      groups.easy.push(pair)
    }
  }

  groups
}

fn reason_to_leave_out(day: Day, survey: Survey) -> Reason? {
  if not survey.is_day_confirmed(day) { return :unconfirmed }
  if survey.minute_totals(day.span).untracked > 0 { :untracked } else { none }
}
