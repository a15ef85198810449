// Sets a day's effort beside what was usual on the days just before it.
import ./means { Mean, mean_of }

// How many days the usual effort is taken from.
pub const days_back = 7

// What a viewer knows of a day's effort. A day with no active minute is `idle`, even if its totals
// are hidden, since its minutes already tell that there was no effort.
pub type Effort = idle | known(Int) | hidden

// The effort of the days that had an active minute, and how many they are.
pub data Usual { total: Int, days: Int }

// There's none if a day's effort is hidden, since the mean would give it away.
pub fn usual_of(earlier: [Effort]) -> Usual? {
  var total = 0, days = 0
  for effort in earlier {
    match effort {
      :idle => {}
      :known(amount) => {
        total += amount
        days += 1
      }
      :hidden => return none
    }
  }

  Usual { total, days }
}

pub fn Usual.mean(self) -> Mean? { mean_of(@total, @days) }

// `effort` as a percentage of the mean before that's rounded. Halves are rounded up. The heaviest
// day that can be reported, after the lightest, is too much for an Int.
pub fn Usual.percent(self, effort: Effort) -> i128? {
  amount = match effort {
    :idle => 0
    :known(shown) => shown
    :hidden => return none
  }

  if @total == 0 { return none }
  (i128(amount) * 100 * @days).div_round(@total, :half_up)
}
