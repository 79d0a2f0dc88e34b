test "the withheld share is rounded up" {
  expect [100, 101, 2, 1].map(slots => learning_size(slots, 25)) == [75, 75, 1, 0]
}
