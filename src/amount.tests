test "zeros at either end don't change an amount" {
  expect Amount(false, [0, 2, 1, 0], [5, 0, 0]) == Amount(false, [0, 2, 1], [5])
}

test "zeros next to the decimal mark do" {
  expect Amount(false, [0, 2, 1], []) != Amount(false, [2, 1], [])
  expect Amount(false, [1], [0, 5]) != Amount(false, [1], [5])
}

test "a minus counts, except on zero" {
  expect Amount(true, [], [0, 1]) != Amount(false, [], [0, 1])
  expect Amount(true, [0], [0, 0]) == Amount(false, [], [])
}
