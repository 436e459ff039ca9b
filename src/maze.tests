import graph
import ./net
import ./samples { Sample }
import ./tour

fn carved(solid: Solid, seed: Int) -> Maze {
  var rng = random.new(seed)
  faces = tour.plan(net.unfoldings(solid)[0], edit rng)
  carve(solid, faces, edit rng)
}

fn Maze.exits(self, cell: Int) -> List<Int> {
  @cells[cell].neighbors.filter(neighbor => @passages.is_open(cell, neighbor))
}

// Tries every way to extend the trail to the finish.
fn all_routes(maze: Maze, trail: [Int]) -> List<List<Int>> {
  here = trail[trail.size - 1]
  if here == maze.finish { return [copy trail] }
  maze.exits(here)
    .filter(next => not trail.has(next))
    .flat_map(next => all_routes(maze, trail + [next]))
}

test "a full search finds one route, which visits every face" (sample: Sample, seed: Int) {
  maze = carved(sample.solid(), seed)
  expect all_routes(maze, [maze.passages.start]) == [maze.route]
  expect Set.of(maze.route.map(id => maze.cells[id].face)).size == sample.solid().face_count()
}

test "no cell is walled off" (sample: Sample, seed: Int) {
  maze = carved(sample.solid(), seed)
  expect graph.reachable([maze.passages.start], cell => maze.exits(cell)).size == maze.cells.size
}

test "the route is long, and leaves room for many wrong turns" {
  maze = carved(:box(6, 6, 6), each(0..20))
  expect 60 <= maze.route.size <= 90
  expect maze.route.count(cell => maze.exits(cell).size > 2) >= 8
}

test "the route does more than clip each face" {
  maze = carved(:box(6, 6, 6), each(0..20))
  for face in 0..6 {
    expect maze.route.count(id => maze.cells[id].face == face) >= 5
  }
}

test "the route doesn't weave between narrow faces" {
  maze = carved(:prism(20, 2, 40), each(0..5))
  expect maze.route.chunks_by(id => maze.cells[id].face).size <= 3 * 22
}
