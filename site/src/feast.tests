test "broods lose in proportion to their size" { expect eaten_from([300, 100], 200) == [150, 50] }

test "a small emergence is eaten to the last cicada" {
  expect eaten_from([30, 10], 200) == [30, 10]
  expect eaten_from([150, 50], 200) == [150, 50]
}

test "shares that don't divide evenly still add up to the appetite" {
  expect eaten_from([10, 10, 10], 10) == [3, 3, 4]
  expect eaten_from([1, 1, 1], 2) == [0, 1, 1]
}

test "nothing is eaten without birds, or without broods" {
  expect eaten_from([5, 7], 0) == [0, 0]
  expect eaten_from([], 9).is_empty()
}
