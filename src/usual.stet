// Sets a day's effort beside what was usual on the days just before it.
import ./means { Mean, mean_of }

// How many days the usual effort is taken from.
pub const days_back = 7

// What a viewer knows of a day's effort. A day with no active minute is `idle`, even if its totals
// are hidden, since its minutes already tell that there was no effort.
pub type Effort = idle | known(Int) | hidden

pub spec fn Effort.amount(self) -> Int {
  if self is :known(amount) { amount } else { 0 }
}

// The effort of the days that had an active minute, and how many they are.
pub data Usual { total: Int, days: Int }

pub spec fn Usual.sums_up(self, efforts: [Effort]) -> Bool {
  @total == efforts.sum(it => it.amount()) and @days == efforts.count(it => it is :known(_))
}

// There's none if a day's effort is hidden, since the mean would give it away.
pub fn usual_of(earlier: [Effort]) -> Usual? {
  claim (result is none) == earlier.any(it => it is :hidden)
  claim if result is some(usual) { usual.sums_up(earlier) }

  var total = 0, days = 0
  for effort in earlier {
    match effort {
      :idle => {}
      :known(amount) => {
        total += amount
        days += 1
      }
      :hidden => return none
    }
  }

  Usual { total, days }
}

pub fn Usual.mean(self) -> Mean? { mean_of(@total, @days) }

// `effort` as a percentage of the mean before that's rounded. Halves are rounded up. The heaviest
// day that can be reported, after the lightest, is too much for an Int.
pub fn Usual.percent(self, effort: Effort) -> i128? {
  require @total >= 0
  claim (result is none) == (effort is :hidden or @total == 0)
  claim if result is some(percent) and effort.amount() >= 0 and @days >= 0 {
    2 * @total * percent <= 200 * effort.amount() * @days + @total < 2 * @total * (percent + 1)
  }

  amount = match effort {
    :idle => 0
    :known(shown) => shown
    :hidden => return none
  }

  if @total == 0 { return none }
  (i128(amount) * 100 * @days).div_round(@total, :half_up)
}
