fn square(x: F64, y: F64, size: F64) -> List<Point> {
  [vec2(x, y), vec2(x + size, y), vec2(x + size, y + size), vec2(x, y + size)]
}

test "measures a square" {
  polygon = square(1.0, 1.0, 4.0)
  expect area(polygon) == 16.0
  expect center(polygon) == vec2(3.0, 3.0)
  expect side(polygon, 3).outward() == vec2(-1.0, 0.0)
  expect side(polygon, 0).inset(vec2(9.0, 3.0)) == 2.0
}
