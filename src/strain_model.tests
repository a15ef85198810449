// A slow, plain comparison that's written from README.md, and calls none of the server's code.
// src/scenes/strain.tests compares the two. Days are those of one month, and the weights are the
// defaults.
import ./model { Computer, Keyboard }

pub table Typed | text: Str       | ranking: Str {
  e             | "e"             | "keys"
  capital_e     | "right_shift+e" | "keys"
  click         | "left_click"    | "keys"
  accent        | "é"             | "keys"
  ctrl_e        | "left_ctrl+e"   | "shortcuts"
  ctrl_f5       | "left_ctrl+f5"  | "shortcuts"
}

// `keyboard` is the one that the computer had at the time.
pub data Typing { day: Int, computer: Computer, keyboard: Keyboard?, typed: Typed, count: Int }

// What each finger bears for one stroke.
fn presses(typed: Typed, keyboard: Keyboard) -> List<(Str, Int)> {
  match (typed, keyboard) {
    (:e, :qwerty) => [("left_middle", 15)]
    (:e, :colemak) => [("right_middle", 11)]
    (:capital_e, :qwerty) => [("right_pinky", 30 + 5), ("left_middle", 15)]
    (:capital_e, :colemak) => [("right_pinky", 30 + 5 + 10), ("right_middle", 11)]
    (:click, _) => [("right_index", 10 + 5)]
    (:accent, _) => []
    (:ctrl_e, :qwerty) => [("left_pinky", 30 + 5 + 10), ("left_middle", 15)]
    (:ctrl_e, :colemak) => [("left_pinky", 30 + 5), ("right_middle", 11)]
    (:ctrl_f5, _) => [("left_pinky", 30 + 5)]
  }
}

// One line of `ranking`, with its effort, for each of the hand's presses on `days`.
fn efforts(typings: [Typing], hand: Str, ranking: Str, days: [Int]) -> List<(Text, Int)> {
  var found = List<(Text, Int)>()
  for typing in typings.filter(it => days.has(it.day)) {
    for (finger, effort) in presses(typing.typed, typing.keyboard else continue) {
      if not finger.starts_with(hand) { continue }
      if ranking == "fingers" { found.push((copy finger, typing.count * effort)) }
      if ranking == "devices" {
        found.push((copy typing.computer.name, typing.count * effort))
      }

      if ranking == typing.typed.ranking {
        found.push((copy typing.typed.text, typing.count * effort))
      }
    }
  }

  found
}

pub fn lacks_layout(typings: [Typing], day: Int) -> Bool {
  typings.any(it => it.day == day and it.keyboard is none)
}

fn tenths(total: Int, days: Int) -> Int { (20 * total + days) / (2 * days) }

fn shown(tenths: Int) -> Text {
  "{if tenths < 0 { "-" } else { "" }}{tenths.abs() / 10}.{tenths.abs() % 10}"
}

pub fn mean(values: [Int]) -> Text {
  if values.is_empty() { "null" } else { shown(tenths(values.sum(), values.size)) }
}

// Every line of `ranking`. `sore` and `easy` are each group's paired days.
pub fn lines(typings: [Typing], hand: Str, ranking: Str, sore: [Int], easy: [Int]) -> List<Text> {
  if sore.is_empty() or easy.is_empty() { return [] }
  names = Set.of(efforts(typings, hand, ranking, sore + easy).map(it => copy it.0)).keys().sorted()
  rows = names.map(name => {
    means = [copy sore, copy easy].map(days => {
      tenths(
        efforts(typings, hand, ranking, days).filter(it => it.0 == name).sum(it => it.1),
        days.size,
      )
    })

    (copy name, means[0], means[1])
  })

  rows
    .sorted_by(row => row.2 - row.1)
    .map(row => "{row.0} {shown(row.1)} {shown(row.2)} {shown(row.1 - row.2)}")
}
