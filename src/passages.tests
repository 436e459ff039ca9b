test "a route skips the dead ends" {
  var passages = Passages(7)
  for (from, to) in [(7, 1), (1, 2), (1, 3), (7, 4), (3, 0)] { passages.dig(from, to) }

  expect passages.route_to(0) == [7, 1, 3, 0]
  expect passages.route_to(7) == [7]
  expect passages.is_open(3, 1) and passages.is_open(1, 3)
  expect not passages.is_open(2, 3)
  expect not passages.reaches(5)
}
