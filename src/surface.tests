import ./samples { Sample }

test "each cell of the smallest cube touches all but the opposite one" {
  cells = cover(:box(1, 1, 1))
  expect cells[0].neighbors == [5, 1, 4, 3]
  expect cells[4].neighbors == [0, 1, 2, 3]
  expect cells[5].neighbors == [0, 3, 2, 1]
}

test "neighbors share one wall, which is as long on both sides" (sample: Sample) {
  cells = cover(sample.solid())
  for id, cell in cells {
    for neighbor in cell.neighbors {
      expect neighbor != id
      expect cells[neighbor].neighbors.count(other => other == id) == 1
      expect (cell.wall(neighbor).length() - cells[neighbor].wall(id).length()).abs() < 1e-9
    }
  }
}

// An edge that was joined back to front would make a surface with handles, and break this.
test "posts, walls and cells obey Euler's formula" (sample: Sample) {
  cells = cover(sample.solid())
  var seen = Set<(Int, Int)>(), posts = 0
  for id, cell in cells {
    for neighbor in cell.neighbors {
      var from = id, to = neighbor
      if not seen.has((from, to)) { posts += 1 }
      while not seen.has((from, to)) {
        seen.add((from, to))
        around = cells[to].neighbors
        entrance = around.find(from) else panic("neighbors are mutual")
        from = to
        to = around[(entrance + 1) % around.size]
      }
    }
  }

  expect posts - seen.size / 2 + cells.size == 2
}
