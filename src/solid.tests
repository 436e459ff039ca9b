import ./samples { Sample }

test "a box has two faces of each size" {
  box = Solid.box(2, 3, 5)
  areas = List.filled_by(6, face => geometry.area(box.outline(face)).round())
  expect areas == [10.0, 15.0, 10.0, 15.0, 6.0, 6.0]
}

test "the outlines close, and add up to the surface" (sample: Sample) {
  solid = sample.solid()
  var area = 0.0
  for face in 0..solid.face_count() {
    outline = solid.outline(face)
    area += geometry.area(outline)
    for edge in solid.edges(face) {
      expect (geometry.side(outline, edge.index).length() - F64(solid.length(edge))).abs() < 1e-9
    }
  }

  expect (area - solid.surface_area()).abs() < 1e-9
}

test "three faces meet at every corner" (sample: Sample) {
  solid = sample.solid()
  for face in 0..solid.face_count() {
    for first in solid.edges(face) {
      var edge = first
      for _ in 0..3 {
        other = solid.across(edge)
        edge = Edge { ..other, index: (other.index + 1) % solid.edge_count(other.face) }
      }

      expect edge == first
    }
  }
}
