test "numbers may be unsorted, repeated or huge" {
  expect below([]) == [] and below([2, 1, 2]) == []
  expect below([Int.max_value(), 3, 3])
    == [Gap { first: 4, last: Int.max_value() - 1 }, Gap { first: 1, last: 2 }]
}

test "no run has an expired number" {
  expect below([5, 1], expired: 2) == [Gap { first: 3, last: 4 }]
  expect below([1], reach: 4, expired: 3) == [Gap { first: 4, last: 4 }]
  expect below([1, 3], reach: 4, expired: each(4, Int.max_value())) == []
}
