import ./samples { LargeSample, Sample }

test "each cell of the smallest cube touches all but the opposite one" {
  cells = cover(:box(1, 1, 1))
  expect cells[0].neighbors == [5, 1, 4, 3]
  expect cells[4].neighbors == [0, 1, 2, 3]
  expect cells[5].neighbors == [0, 3, 2, 1]
}

test "neighbors share one wall, which is as long on both sides" (sample: Sample) {
  cells = cover(sample.solid())
  for id, cell in cells {
    for neighbor in cell.neighbors {
      expect neighbor != id
      expect cells[neighbor].neighbors.count(other => other == id) == 1
      expect (cell.wall(neighbor).length() - cells[neighbor].wall(id).length()).abs() < 1e-9
    }
  }
}

// A maze's passages are proved to join neighbors. This is why that means that their cells touch.
test "a wall is in the same place for both of its cells" (sample: LargeSample) {
  set_time_limit(120s)
  solid = sample.solid()
  cells = cover(solid)
  edges = List.filled_by(solid.face_count(), face => geometry.sides(solid.outline(face)))
  for id, cell in cells {
    expect cell.neighbors.size == cell.corners.size
    for neighbor in cell.neighbors {
      var wall = cell.wall(neighbor)
      if cells[neighbor].face != cell.face {
        index = edges[cell.face].find_where(edge => edge.inset(wall.middle()) < 1e-9)
          else panic("a wall between faces isn't on an edge")
        other = solid.across(solid.edges(cell.face)[index])
        expect cells[neighbor].face == other.face
        wall = carried_over(wall, edges[cell.face][index], edges[other.face][other.index])
      }

      back = cells[neighbor].wall(id)
      expect (wall.from - back.to).length() + (wall.to - back.from).length() < 1e-9
    }
  }
}

// Returns where a wall along one edge lies on the edge that meets it.
fn carried_over(wall: Segment, edge: Segment, other: Segment) -> Segment {
  from = other.to - other.direction() * (wall.from - edge.from).length()
  Segment { from, to: from - other.direction() * wall.length() }
}

// An edge that was joined back to front would make a surface with handles, and break this.
test "posts, walls and cells obey Euler's formula" (sample: Sample) {
  cells = cover(sample.solid())
  var seen = Set<(Int, Int)>(), posts = 0
  for id, cell in cells {
    for neighbor in cell.neighbors {
      var from = id, to = neighbor
      if not seen.has((from, to)) { posts += 1 }
      while not seen.has((from, to)) {
        seen.add((from, to))
        around = cells[to].neighbors
        entrance = around.find(from) else panic("neighbors are mutual")
        from = to
        to = around[(entrance + 1) % around.size]
      }
    }
  }

  expect posts - seen.size / 2 + cells.size == 2
}
