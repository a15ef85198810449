type Small = Int where 0 <= it <= 20

fn span(from: Int, to: Int) -> Span { Span { from, to } }

test "spans that touch are joined, and others are kept in order" {
  apart = [span(0, 2), span(5, 7), span(10, 12)]
  expect with_span(apart, span(2, 5)) == [span(0, 7), span(10, 12)]
  expect with_span(apart, span(8, 9)) == [span(0, 2), span(5, 7), span(8, 9), span(10, 12)]
  expect with_span(apart, span(5, 6)) == apart
}

test "spans added in any order are the runs of their minutes" (added: List<(Small, Small)>) {
  var spans = List<Span>(), flags = List.filled(45, false)
  for (from, extra) in added {
    spans = with_span(spans, span(from, from + extra % 4 + 1))
    for minute in from..=from + extra % 4 { flags[minute] = true }
    expect spans == runs_of(flags, 0)
    expect flags_of(spans, span(3, 15)) == flags[3..15]
  }
}

test "a run can reach either end of the flags" {
  expect runs_of([true, false, false, true, true], 100) == [span(100, 101), span(103, 105)]
  expect runs_of([], 100).is_empty()
}

test "spans that only touch don't overlap" {
  expect span(0, 5).overlap(span(5, 9)) is none
  expect span(0, 6).overlap(span(5, 9)) == span(5, 6)
}
