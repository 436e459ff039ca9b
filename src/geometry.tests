fn square(x: F64, y: F64, size: F64) -> List<Point> {
  [vec2(x, y), vec2(x + size, y), vec2(x + size, y + size), vec2(x, y + size)]
}

test "measures a square" {
  polygon = square(1.0, 1.0, 4.0)
  expect area(polygon) == 16.0
  expect center(polygon) == vec2(3.0, 3.0)
  expect side(polygon, 3).outward() == vec2(-1.0, 0.0)
  expect side(polygon, 0).inset(vec2(9.0, 3.0)) == 2.0
  expect side(polygon, 0).distance_to(vec2(2.0, 3.0)) == 2.0
  expect side(polygon, 0).distance_to(vec2(9.0, 4.0)) == 5.0
}

test "polygons overlap only if they share some area" {
  polygon = square(0.0, 0.0, 4.0)
  expect overlap(polygon, polygon)
  expect overlap(polygon, square(1.0, 1.0, 1.0))
  expect overlap(polygon, square(3.9, 3.9, 4.0))
  expect not overlap(polygon, square(4.0, 0.0, 4.0))
  expect not overlap(polygon, square(4.0, 4.0, 1.0))

  // This bar crosses the square, though neither has a corner in the other.
  expect overlap(polygon, [vec2(-1.0, 1.0), vec2(5.0, 1.0), vec2(5.0, 2.0), vec2(-1.0, 2.0)])

  // Only the triangle's own side separates these.
  expect not overlap(polygon, [vec2(6.0, 3.0), vec2(6.0, 6.0), vec2(3.0, 6.0)])
}

test "segments cross only if each passes through the other" {
  level = Segment { from: vec2(0.0, 0.0), to: vec2(4.0, 0.0) }
  expect level.crosses(Segment { from: vec2(1.0, -1.0), to: vec2(2.0, 1.0) })
  expect not level.crosses(Segment { from: vec2(5.0, -1.0), to: vec2(5.0, 1.0) })
  expect not level.crosses(Segment { from: vec2(1.0, 0.0), to: vec2(2.0, 1.0) })
  expect not level.crosses(level)
}

test "a placement lays one segment on another" {
  segment = Segment { from: vec2(1.0, 1.0), to: vec2(3.0, 1.0) }
  target = Segment { from: vec2(5.0, 5.0), to: vec2(5.0, 7.0) }
  placement = Placement.aligning(segment, target)
  expect placement.apply(segment.to) == target.to
  expect placement.apply(vec2(1.0, 2.0)) == vec2(4.0, 5.0)
  expect placement.then(Placement { x_axis: vec2(2.0, 0.0) }).apply(segment.to) == vec2(10.0, 14.0)
}
