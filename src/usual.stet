// Sets a day's effort beside what was usual on the days just before it.
import ./means { Mean, mean_of }
import ./visible_days { Effort, VisibleDay }

// How many days the usual effort is taken from.
pub const days_back = 7

// The effort of the days that had an active minute, and how many they are. It's confirmed if all of
// the days are, active or not.
pub data Usual { total: Int, days: Int, is_confirmed: Bool }

pub spec fn Usual.sums_up(self, earlier: [VisibleDay]) -> Bool {
  @total == earlier.sum(day => day.effort.amount())
    and @days == earlier.count(day => day.effort is :known(_))
    and @is_confirmed == earlier.all(day => day.is_confirmed)
}

// There's none if a day's effort is hidden, since the mean would give it away.
pub fn usual_of(earlier: [VisibleDay]) -> Usual? {
  claim (result is none) == earlier.any(day => day.effort is :hidden)
  claim if result is some(usual) { usual.sums_up(earlier) }

  var total = 0, days = 0
  for day in earlier {
    match day.effort {
      :idle => {}
      :known(amount) => {
        total += amount
        days += 1
      }
      :hidden => return none
    }
  }

  Usual { total, days, is_confirmed: earlier.all(day => day.is_confirmed) }
}

pub fn Usual.mean(self) -> Mean? { mean_of(@total, @days) }

// `effort` as a percentage of the mean before that's rounded. Halves are rounded up. The heaviest
// day that can be reported, after the lightest, is too much for an Int.
pub fn Usual.percent(self, effort: Effort) -> i128? {
  require @total >= 0
  claim (result is none) == (effort is :hidden or @total == 0)
  claim if result is some(percent) and effort.amount() >= 0 and @days >= 0 {
    2 * @total * percent <= 200 * effort.amount() * @days + @total < 2 * @total * (percent + 1)
  }

  amount = match effort {
    :idle => 0
    :known(shown) => shown
    :hidden => return none
  }

  if @total == 0 { return none }
  (i128(amount) * 100 * @days).div_round(@total, :half_up)
}
