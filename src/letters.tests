import vectors { vec2 }

expect [0, 25, 26, 27, 701, 702].map(crossing => name(crossing))
  == ["A", "Z", "AA", "AB", "ZZ", "AAA"]

fn door_at(x: F64) -> Segment {
  Segment { from: vec2(x - 1.0, 50.0), to: vec2(x + 1.0, 50.0) }
}

test "crowded labels step aside, and stay off the face" {
  face: List<Point> = [vec2(0.0, 50.0), vec2(100.0, 50.0), vec2(100.0, 100.0), vec2(0.0, 100.0)]
  crossings = [40.0, 44.0, 48.0].map(x => Crossing { exit: door_at(x), entrance: door_at(x + 2.0) })
  area = Bounds { low: vec2(0.0, 42.0), high: vec2(100.0, 100.0) }
  backdrop = Backdrop { area, faces: [face], route: [face] }
  labels = place(crossings, backdrop)

  expect labels.map(label => label.crossing) == [0, 0, 1, 1, 2, 2]
  expect place(crossings[..1], backdrop)[0].center.x == 40.0

  // Only the middle pair is hemmed in.
  expect labels.map(label => label.radius == full_radius) == [true, true, false, false, true, true]
  for at, label in labels {
    expect 42.0 + label.radius <= label.center.y <= 50.0 - label.radius
    expect labels[..at].all(
      other => (other.center - label.center).length() > other.radius + label.radius
    )
  }
}

test "labels shrink if there's no other way to fit them in" {
  face: List<Point> = [vec2(0.0, 50.0), vec2(90.0, 50.0), vec2(90.0, 90.0), vec2(0.0, 90.0)]
  crossing = Crossing { exit: door_at(20.0), entrance: door_at(60.0) }
  area = Bounds { low: vec2(0.0, 44.0), high: vec2(90.0, 90.0) }
  labels = place([crossing], Backdrop { area, faces: [face], route: [face] })
  expect labels.map(label => label.radius) == List.filled(2, 0.8 * full_radius)
}

test "a label with no room in front of its door goes on the face, beside the route" {
  face: List<Point> = [vec2(0.0, 50.0), vec2(90.0, 50.0), vec2(90.0, 90.0), vec2(0.0, 90.0)]
  route: List<Point> = [vec2(0.0, 50.0), vec2(90.0, 50.0), vec2(90.0, 52.0), vec2(0.0, 52.0)]
  crossing = Crossing { exit: door_at(20.0), entrance: door_at(60.0) }
  backdrop = Backdrop { area: Bounds.around(face), faces: [face], route: [route] }
  for label in place([crossing], backdrop) {
    expect label.radius == full_radius and 52.0 + full_radius < label.center.y < 57.0
  }
}
