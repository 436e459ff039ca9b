// Carves the maze: first the route, one face at a time, and then dead ends in all that's left.
import random { Rng }
import ./passages { Passages, is_route, leads_to }
import ./solid { Solid }
import ./surface { Cell }

pub type Maze {
  pub readonly solid: Solid,
  pub readonly cells: List<Cell>,
  pub readonly passages: Passages,
  pub readonly finish: Int,
  pub readonly route: List<Int>,
}
  claim surface.cover(@solid) returns _ and identical(@cells, surface.cover(@solid))
  claim is_route(@passages, @route, @finish)
  claim only_joins_neighbors(@passages, @cells)
  claim every face in 0..@solid.side_count() + 2 { visits(@cells, @route, face) }

pub spec fn visits(cells: [Cell], route: [Int], face: Int) -> Bool {
  any id in route { is_on_face(cells, id, face) }
}

spec fn is_on_face(cells: [Cell], id: Int, face: Int) -> Bool {
  0 <= id < cells.size and cells[id].face == face
}

// Every passage goes through a wall of the cell that it was dug from, so none is a tunnel.
pub spec fn only_joins_neighbors(dug: Passages, cells: [Cell]) -> Bool {
  every from: Int, to: Int {
    if leads_to(dug, from, to) { 0 <= from < cells.size and cells[from].neighbors.has(to) }
  }
}

// Nobody can find a shortcut, or any answer but the one on the key.
pub proof fn has_no_other_route(maze: Maze, attempt: [Int]) {
  require is_route(maze.passages, attempt, maze.finish)
  claim attempt == maze.route

  passages.only_one_route(maze.passages, attempt, maze.route, maze.finish)
}

// The route aims to take this share of the cells. With much more, the dead ends get too short.
const route_percent = 36

// How many times a face is explored in search of a good leg. Every second search stays on it.
const explorations = 8

// `tour` has the faces in the order that the route should reach them, each next to the one before.
pub fn carve(solid: Solid, tour: [Int], edit rng: Rng) -> Maze {
  proved require every face in 0..solid.side_count() + 2 { tour.has(face) }
  claim result.solid == solid

  cells = surface.cover(solid)
  start = rng.choice(roomy_cells(cells, tour[0])) else panic("a face has no cells")
  var passages = Passages(start), head = start, route: List<Int> = [start]
  for at, face in tour {
    invariant only_joins_neighbors(passages, cells) and is_route(passages, route, head)

    // Each leg ends on the tour's next face.
    invariant every i in 0..min(at + 1, tour.size) { visits(cells, route, tour[i]) }

    next_face = tour.get(at + 1)
    goals = if next_face is some(next) {
      border(cells, next, face)
    } else {
      roomy_cells(cells, face)
    }

    length = cells.count(cell => cell.face == face) * route_percent / 100
    leg = Leg { from: head, faces: Set.of(tour[..at + 1]), goals: Set.of(goals), length }
    path = leg.find(cells, passages, edit rng)
    for step, cell in path[1..] {
      invariant only_joins_neighbors(passages, cells) and head == path[step]
      invariant is_route(passages, route, head)
      invariant every i in 0..at + 1 { visits(cells, route, tour[i]) }

      passages.dig(head, cell)
      route.push(cell)
      head = cell
    }
  }

  dig_dead_ends(edit passages, cells, route, edit rng)
  Maze { solid, cells, passages, finish: head, route }
}

// Returns the cells of a face that have the most room for the picture at the start or the finish.
fn roomy_cells(cells: [Cell], face: Int) -> List<Int> {
  claim every id in result { is_on_face(cells, id, face) }

  var most = 0.0
  for cell in cells {
    if cell.face == face { most = max(most, cell.room()) }
  }

  ids_where(cells, cell => cell.face == face and cell.room() >= 0.8 * most)
}

// Returns the cells of a face that touch another face.
fn border(cells: [Cell], face: Int, other: Int) -> List<Int> {
  claim every id in result { is_on_face(cells, id, face) }

  ids_where(cells, cell => cell.face == face and cell.neighbors.any(id => cells[id].face == other))
}

fn ids_where(cells: [Cell], matches: fn(Cell) -> Bool) -> List<Int> {
  var ids = List<Int>()
  for id, cell in cells {
    if matches(cell) { ids.push(id) }
  }

  ids
}

// A stretch of the route that's yet to be found. It begins on a face that the route has only just
// reached, so nothing can block its way to a goal. It may wander back over earlier faces.
data Leg {
  from: Int,
  faces: Set<Int>,  // where it may go before its last step
  goals: Set<Int>,
  length: Int,  // the number of steps to aim for
}

// Returns the leg's cells, including both ends. None after the first is in `taken`.
fn Leg.find(self, cells: [Cell], taken: Passages, edit rng: Rng) -> List<Int> {
  claim is_walk(cells, result, @from) and @goals.has(result[result.size - 1])

  var paths = List<List<Int>>()
  for round in 0..explorations {
    invariant every path in paths {
      is_walk(cells, path, @from) and @goals.has(path[path.size - 1])
    }

    faces = if round % 2 == 0 { @faces } else { Set.of([cells[@from].face]) }
    var trial = Passages(@from)
    spread(edit trial, cells, [@from], edit rng, (from, to) => {
      faces.has(cells[from].face) and not taken.reaches(to)
    })

    goal = @goals.keys().min_by(goal => (trial.steps_to(goal) - @length).abs())
      else panic("a leg has no goal")
    paths.push(trial.route_to(goal))
  }

  paths.min_by(path => @penalty(cells, path)) else panic("a face wasn't explored")
}

// The path starts at `from`, and each step goes to a neighbor.
spec fn is_walk(cells: [Cell], path: [Int], from: Int) -> Bool {
  path.size > 0 and path[0] == from and every i in 1..path.size {
    0 <= path[i - 1] < cells.size and cells[path[i - 1]].neighbors.has(path[i])
  }
}

// A good path has about the right length, and spends most of it on its own face. One that wanders
// off at once would only clip that face's corner, and one that weaves would litter the key.
fn Leg.penalty(self, cells: [Cell], path: [Int]) -> Int {
  on_own_face = path.count(id => cells[id].face == cells[@from].face)
  edges_crossed = path.chunks_by(id => cells[id].face).size - 1
  (path.size - 1 - @length).abs()
    + 2 * max(@length * 2 / 3 - on_own_face, 0)
    + @length * max(edges_crossed - 3, 0)
}

// Digging closes no passage, so a route stays a route.
spec fn keeps(later: Passages, earlier: Passages) -> Bool {
  later.start == earlier.start and every from: Int, to: Int {
    if leads_to(earlier, from, to) { leads_to(later, from, to) }
  }
}

// The route gets a fork this often, where there's room. Left to chance, it may get very few.
const fork_spacing = 5

fn dig_dead_ends(edit passages: Passages, cells: [Cell], route: [Int], edit rng: Rng) {
  proved require only_joins_neighbors(passages, cells)
  claim only_joins_neighbors(passages, cells)
  claim keeps(passages, old passages)

  var sources = copy route
  for at in 0..route.size by fork_spacing {
    free = cells[route[at]].neighbors.filter(cell => not passages.reaches(cell))
    if rng.choice(free) is some(fork) {
      passages.dig(route[at], fork)
      sources.push(fork)
    }
  }

  spread(edit passages, cells, sources, edit rng, (_, _) => true)
}

// The chance that a corridor goes on after each cell, if it can. Long corridors make dead ends that
// can't be told from the route at a glance.
const persistence = 0.95

// Digs winding corridors that branch from `sources` and from each other, until no more can be dug.
fn spread(
  edit passages: Passages,
  cells: [Cell],
  take sources: List<Int>,
  edit rng: Rng,
  may_dig: fn(Int, Int) -> Bool,
) {
  proved require only_joins_neighbors(passages, cells)
  claim only_joins_neighbors(passages, cells)
  claim keeps(passages, old passages)

  while not sources.is_empty() {
    invariant only_joins_neighbors(passages, cells) and keeps(passages, old passages)

    var at = rng.below(sources.size)
    loop {
      from = sources[at]
      choices = cells[from].neighbors.filter(to => not passages.reaches(to) and may_dig(from, to))
      to = rng.choice(choices) else {
        _ = sources.swap_remove(at)
        break
      }

      passages.dig(from, to)
      at = sources.size
      sources.push(to)
      if not rng.chance(persistence) { break }
    }
  }
}
