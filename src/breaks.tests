fn span(from: Int, to: Int) -> Span { Span { from, to } }

// Each letter is a minute: # is active, . is rest, ? is unconfirmed, and a space is untracked.
fn marks(picture: Str) -> List<Mark> {
  picture.bytes.map(letter => Mark {
    is_tracked: letter != ' ',
    is_active: letter == '#',
    is_unconfirmed: letter == '?',
  })
}

test "a pause is a break once it's long enough" {
  day = marks("##..#...#....")
  expect breaks_of(day, 100, 3) == [span(105, 108), span(109, 113)]
  expect stretches_of(day, 100, 3) == [span(100, 105), span(108, 109)]
}

test "unconfirmed and untracked minutes are no part of a break" {
  expect breaks_of(marks("#..?.. ..#???   "), 0, 3).is_empty()
}

test "a long silence ends a stretch, which isn't confirmed until the silence is" {
  day = marks("...#..?#...#.?#...#..")
  stretches = stretches_of(day, 0, 3)
  expect stretches == [span(3, 4), span(7, 8), span(11, 15), span(18, 19)]
  expect not stretches.any(stretch => is_reported_around(stretch, day, 0, 3))
  expect is_reported_around(span(4, 7), marks("?...#.#...?"), 0, 3)
}
