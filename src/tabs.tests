import vectors { vec2 }
import ./geometry { Bounds }
import ./samples { Sample }

const frame = Bounds { low: vec2(0.0, 0.0), high: vec2(400.0, 400.0) }

test "every tab of a cube has its full size" {
  cube = net.unfoldings(:box(1, 1, 1))[0].fitted(frame)
  areas = place(cube, 10.0).map(tab => geometry.area(tab.outline).round())
  expect areas == List.filled(7, 900.0)
}

test "no tab overlaps a face or another tab, on any net" (sample: Sample) {
  for unfolded in net.unfoldings(sample.solid()) {
    fitted = unfolded.fitted(frame)
    var others = fitted.outlines()
    for tab in place(fitted, 10.0) {
      expect fitted.line(tab.edge).inset(tab.outline[1]) <= -1.0
      expect not others.any(other => geometry.overlap(tab.outline, other))
      others.push(tab.outline)
    }
  }
}

test "a gap that's too narrow for any tab is refused" {
  drum = net.unfoldings(:prism(60, 1, 1))[0].fitted(frame)
  expect place(drum, 10.0) fails NoRoom {}
}
