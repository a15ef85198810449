test "a mean is rounded to one place, halves up" {
  expect mean_of(1, 4) == Mean.read("0.3") and mean_of(3, 4) == Mean.read("0.8")
  expect mean_of(1, 20) == Mean.read("0.1") and mean_of(1, 21) == Mean.read("0.0")
  expect mean_of(0, 0) is none
}
