import ./samples { Sample }

expect tile(:box(2, 3, 5), 1).cells.size == 15
expect tile(:prism(6, 4, 1), 6).cells.size == 6 * 4
expect tile(:prism(6, 5, 1), 6).cells.size == 6 * 4 + 6 * 2 + 1
expect tile(:prism(3, 1, 1), 3).cells.size == 1
expect tile(:prism(12, 2, 1), 12).cells.size == 24 + 12 + 6 + 1

test "convex cells cover each face" (sample: Sample) {
  solid = sample.solid()
  for face in 0..solid.face_count() {
    tiling = tile(solid, face)
    var area = 0.0
    for cell in tiling.cells {
      corners = cell.map(post => tiling.posts[post])
      expect geometry.sides(corners).all(wall => corners.all(corner => wall.inset(corner) > -1e-9))
      area += geometry.area(corners)
    }

    expect (area - geometry.area(solid.outline(face))).abs() < 1e-9
  }
}

test "posts stand one cell apart along every edge" (sample: Sample) {
  solid = sample.solid()
  for face in 0..solid.face_count() {
    tiling = tile(solid, face)
    for edge in solid.edges(face) {
      line = geometry.side(solid.outline(face), edge.index)
      expect tiling.rims[edge.index].size == solid.length(edge) + 1
      for along, post in tiling.rims[edge.index] {
        expect (line.from + line.direction() * F64(along) - tiling.posts[post]).length() < 1e-9
      }
    }
  }
}
