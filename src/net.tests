import ./samples { Sample }

test "a cube unfolds into a cross, with seven seams" {
  net = unfoldings(:box(1, 1, 1))[0]
  fitted = net.fitted(Bounds { low: vec2(0.0, 0.0), high: vec2(40.0, 30.0) })
  expect (fitted.cell_size() - 10.0).abs() < 1e-9
  expect net.seams().size == 7
}

test "faces lie edge to edge at the folds, and nowhere else" (sample: Sample) {
  solid = sample.solid()
  for net in unfoldings(solid) {
    expect net.seams().size == 2 * solid.side_count() - 1
    for face in 0..solid.face_count() {
      for edge in solid.edges(face) {
        other = solid.across(edge)
        gap = (net.line(edge).from - net.line(other).to).length()
          + (net.line(edge).to - net.line(other).from).length()
        expect (gap > 1e-9) == net.is_cut(face, other.face)
      }
    }
  }
}

test "a fitted net stays in its frame, and no faces overlap" (sample: Sample) {
  frame = Bounds { low: vec2(10.0, 20.0), high: vec2(110.0, 170.0) }
  for net in unfoldings(sample.solid()) {
    outlines = net.quarter_turned().fitted(frame).outlines()
    for face, outline in outlines {
      expect outline.all(corner => frame.contains(corner))
      expect not outlines[..face].any(other => geometry.overlap(outline, other))
    }
  }
}
