fn span(from: Int, to: Int) -> Span { Span { from, to } }

// A letter for each minute: # is active, ! is active but unconfirmed, . is rest, ? is unconfirmed,
// and a space is untracked.
fn drawn(marks: [Mark]) -> Text {
  letters: List<Str> = marks.map(mark => match mark.status() {
    :active => if mark.is_unconfirmed { "!" } else { "#" }
    :rest => "."
    :unconfirmed => "?"
    :untracked => " "
  })

  letters.join("")
}

fn two_devices() -> List<Source> {
  [
    Source { in_service: span(1, 12), reported: [span(1, 10)], active: [2, 3, 7] },
    Source { in_service: span(2, 9), reported: [span(2, 6), span(8, 9)], active: [3, 4] },
  ]
}

test "a minute is rest only if every device in service reported it idle" {
  expect drawn(marks_of(two_devices(), span(0, 13))) == " .###.?!..?? "
  expect drawn(marks_of(two_devices(), span(4, 8))) == "#.?!"
  expect drawn(marks_of([], span(0, 2))) == "  "
}

test "a minute on two devices is one minute" {
  expect minute_totals(marks_of(two_devices(), span(0, 13)))
    == MinuteTotals { active: 4, rest: 4, unconfirmed: 3, untracked: 2, active_unconfirmed: 1 }
}

test "a device owes only the minutes in which it was in service" {
  expect two_devices().map(source => source.unreported(span(0, 11)))
    == [[span(10, 11)], [span(6, 8)]]
}
