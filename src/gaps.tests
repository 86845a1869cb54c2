test "numbers may be unsorted, repeated or huge" {
  expect below([]) == [] and below([2, 1, 2]) == []
  expect below([Int.max_value(), 3, 3])
    == [Gap { first: 4, last: Int.max_value() - 1 }, Gap { first: 1, last: 2 }]
}
