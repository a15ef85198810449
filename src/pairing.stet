// Pairs each of a hand's ratings with the day that may have caused it, and sorts them into groups.
import time { Date }
import server/http
import ./activity { active_minutes }
import ./break_survey { Survey }
import ./calendar { Day, Period }
import ./confirmation { is_day_confirmed }
import ./layouts { Hand }
import ./recorded
import ./schedule
import ./spans { Span }
import ./state { Device, State }

type SoreFrom = Int where 1 <= it <= 10
type Lag = Int where 0 <= it <= 7

// What the owner wants compared. Each rating is paired with the day that's `lag` days before it.
pub data Question is http.Query { hand: Hand, sore_from: SoreFrom = 4, lag: Lag = 0 }

// `date` is the rating's own.
pub data Pair { date: Date, day: Day }

pub type Reason = unconfirmed | untracked | no_layout
pub data LeftOut { date: Date, reason: Reason }

pub data Groups { sore: List<Pair> = [], easy: List<Pair> = [], left_out: List<LeftOut> = [] }

// What becomes of a rating.
pub type Fate = sore | easy | left_out(Reason)

// What should become of `date`'s rating if it's paired with `day`, or none if the hand is unrated.
pub spec fn fate_of(state: State, question: Question, date: Date, day: Day) -> Fate? {
  rating = try state.ratings.row(date)
  score = try if question.hand is :left { rating.left } else { rating.right }
  if not recorded.is_day_confirmed(state, day) { return :left_out(:unconfirmed) }
  if not recorded.is_all_tracked(state, day.span) { return :left_out(:untracked) }
  if recorded.lacks_layout(state, day.span) { return :left_out(:no_layout) }
  if score >= question.sore_from { :sore } else { :easy }
}

// How often `date` is listed as having met `fate`.
pub spec fn Groups.times(self, date: Date, fate: Fate) -> Int {
  match fate {
    :sore => @sore.count(it => it.date == date)
    :easy => @easy.count(it => it.date == date)
    :left_out(reason) => @left_out.count(it => it.date == date and it.reason == reason)
  }
}

// Each rating in `period` is paired with the day that has the same place in `earlier`.
pub fn groups_of(
  state: State,
  question: Question,
  period: Period,
  earlier: Period,
  survey: Survey,
) -> Groups {
  proved require survey.is_true_of(state)
  proved require earlier.days.size == period.days.size
  proved require every at, day in period.days { time.days_between(period.from, day.date) == at }
  claim every date: Date, fate: Fate {
    at = time.days_between(period.from, date)
    result.times(date, fate)
      == if 0 <= at < period.days.size
          and fate_of(state, question, date, earlier.days[at]) == fate {
            1
          } else {
            0
          }
  }

  // Only confirmed, fully tracked days are compared.
  claim every pair in result.sore + result.easy {
    recorded.is_day_confirmed(state, pair.day) and recorded.is_all_tracked(state, pair.day.span)
  }

  // Nor is a day on which a computer was used without a layout, whose keys count for neither hand.
  claim every pair in result.sore + result.easy { not recorded.lacks_layout(state, pair.day.span) }

  var groups = Groups {}
  for done, rated in period.days {
    invariant every date: Date, fate: Fate {
      at = time.days_between(period.from, date)
      groups.times(date, fate)
        == if 0 <= at < done and fate_of(state, question, date, earlier.days[at]) == fate {
          1
        } else {
          0
        }
    }

    score = state.ratings.get(rated.date)?.score_of(question.hand) else continue
    pair = Pair { date: rated.date, day: earlier.days[done] }
    if reason_to_leave_out(state, pair.day, survey) is some(reason) {
      groups.left_out.push(LeftOut { date: pair.date, reason })
    } else if score >= question.sore_from {
      groups.sore.push(pair)
    } else {
      groups.easy.push(pair)
    }
  }

  groups
}

fn reason_to_leave_out(state: State, day: Day, survey: Survey) -> Reason? {
  proved require survey.is_true_of(state)
  spec is_confirmed = recorded.is_day_confirmed(state, day)
  spec is_tracked = recorded.is_all_tracked(state, day.span)
  claim (result is some(:unconfirmed)) == not is_confirmed
  claim (result is some(:untracked)) == (is_confirmed and not is_tracked)
  claim (result is none)
    == (is_confirmed and is_tracked and not recorded.lacks_layout(state, day.span))

  if not is_day_confirmed(survey, day) { return :unconfirmed }
  if survey.minute_totals(day.span).untracked > 0 { return :untracked }
  if lacks_layout(state, day.span) { :no_layout } else { none }
}

// Whether some device was active in `span` before it had a layout.
fn lacks_layout(state: State, span: Span) -> Bool {
  claim result == recorded.lacks_layout(state, span)

  state.devices.all()
    .to_list()
    .any(((name, device)) => device_lacks_layout(state, name, device, span))
}

fn device_lacks_layout(state: State, name: Str, device: Device, span: Span) -> Bool {
  claim result == recorded.device_lacks_layout(state, name, device, span)

  first = device.switches.min_by(switch => switch.from)?.from else span.to
  early = Span { from: span.from, to: min(first, span.to) }

  // A device has a layout from its first switch on.
  prove every minute in span.from..span.to {
    (schedule.layout_at(device.switches, minute) is none) == early.has(minute)
  }

  early.from < early.to and not active_minutes(state, name, early).is_empty()
}
