test "a van with enough meets every minimum, and gives no more" {
  expect deal([2, 0, 3], 5) == [2, 0, 3]
  expect deal([2, 0, 3], 9) == [2, 0, 3]
}

test "a van without enough shares evenly, with odd bundles to those listed first" {
  expect deal([5, 5, 5], 7) == [3, 2, 2]
  expect deal([0, 9, 1, 9], 6) == [0, 3, 1, 2]
}

test "a huge minimum doesn't crowd out a small one" {
  expect deal([1_000_000_000_000, 1], 2) == [1, 1]
}

test "an empty van, or no agents" {
  expect deal([1, 2], 0) == [0, 0]
  expect deal([], 4).is_empty()
}
