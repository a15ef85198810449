fn ranked(sore: [(Text, Int)], easy: [(Text, Int)], days: Int) -> List<Text> {
  Comparison { hand: :left, sore_days: days, easy_days: days }
    .ranking(on_the_left(sore), on_the_left(easy), name => copy name)
    .map(line => "{line.name} {line.sore} {line.easy} {line.difference}")
}

fn on_the_left(efforts: [(Text, Int)]) -> Map<Text, Share> {
  Map.of(efforts, ((name, effort)) => (copy name, Share { count: 1, effort, left: effort }))
}

test "the difference is between the rounded means" {
  expect ranked([("a", 2)], [("a", 1)], 3) == ["a 0.7 0.3 0.4"]
}

test "equal differences are ranked by name, even if only rounding makes them equal" {
  expect ranked([("c", 31), ("b", 30), ("d", 90)], [("a", 30), ("d", 60)], 30)
    == ["b 1.0 0.0 1.0", "c 1.0 0.0 1.0", "d 3.0 2.0 1.0", "a 0.0 1.0 -1.0"]
}

test "a name is listed if it took any effort, however little" {
  expect ranked([("a", 1), ("b", 0)], [("c", 1)], 100) == ["a 0.0 0.0 0.0", "c 0.0 0.0 0.0"]
}
