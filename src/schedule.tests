type Small = Int where 0 <= it <= 8
type Choice = qwerty | colemak

test "a layout holds from its own minute until the next switch" {
  switches = with_switch(with_switch([], 20, "colemak"), 10, "qwerty")
  expect [9, 10, 19, 20, 99].map(minute => layout_at(switches, minute) else "none")
    == ["none", "qwerty", "qwerty", "colemak", "colemak"]
  expect layout_at(with_switch(switches, 20, none), 20) == "qwerty"
}

test "history changes just when a reported minute gets another layout" (
  edits: List<(Small, Choice?)>,
  first: Small,
  size: Small,
) {
  reported = Span { from: first, to: first + size + 1 }
  var switches = List<Switch>()
  for (from, choice) in edits {
    layout: Text? = choice.map(it => "{it}")
    changed = with_switch(switches, from, layout)
    var differs = false
    for minute in reported.from..reported.to {
      if layout_at(switches, minute) != layout_at(changed, minute) { differs = true }
    }

    expect changes_history(switches, changed, [reported]) == differs
    switches = changed
  }
}
