import time { Date }
import ./calendar { Day }
import ./spans { Span }

// The usual effort of days that differ only in their efforts.
fn usual_after(efforts: [Effort]) -> Usual? {
  date = Date.read("2026-12-01") else panic("it's a date")
  day = Day { date, span: Span { from: 0, to: 0 }, is_over: true }
  usual_of(efforts.map(effort => {
    VisibleDay { day, is_confirmed: false, totals: none, effort, soreness: none }
  }))
}

fn percent(effort: Effort, earlier: [Effort]) -> i128? { usual_after(earlier)?.percent(effort) }

test "a percentage is of the mean before rounding, with halves up" {
  expect percent(:known(1), [:known(1), :known(0), :idle, :known(0)]) == 300  // and not 333
  expect percent(:known(1), [:known(200)]) == 1 and percent(:known(1), [:known(201)]) == 0
  expect percent(:idle, [:known(5)]) == 0
}

test "there's no percentage without a mean, or if it's 0, or if an effort is hidden" {
  expect percent(:known(1), [:idle]) is none and percent(:known(1), [:known(0)]) is none
  expect percent(:hidden, [:known(1)]) is none and percent(:idle, [:known(1), :hidden]) is none
}

// 100 devices fill a day of 27 hours, each minute with 1,000 strokes of ten keys, 100,000 times.
const heaviest_day: Int = 100 * 27 * 60 * 1_000 * 100_000 * (9 * 4_000 + 3_000)

test "the heaviest days that can be reported have exact figures" {
  heaviest = Effort.known(heaviest_day)
  expect usual_after(List.filled(7, heaviest))?.mean() == Mean.read("{heaviest_day}.0")
  expect percent(heaviest, List.filled(7, heaviest)) == 100
  expect percent(heaviest, List.filled(6, Effort.known(0)) + [:known(1)])
    == i128(heaviest_day) * 700
}
