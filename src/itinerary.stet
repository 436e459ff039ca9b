// Describes a route as the snake would, naming no face or edge. The description stays the same
// however the solid is turned, so routes that are alike have equal itineraries.
import ./maze { Maze }
import ./solid { Edge, Length, Solid, edges_pair_up, has_edge }

// Where a route leaves a face. `place` counts the cells before it along the edge.
pub data Door { edge: Edge, place: Int }

// What the snake can tell as it leaves a face. Corners and places are counted the same way around
// every face, so a mirror changes them.
pub data Exit {
  corners_passed: Int?,  // from the edge that it came in by, or none on its first face
  place: Int,
  view: View,
}

// The shape of a face, seen from one of its edges.
pub data View { corners: Int, width: Int, depth: Int }

pub type Itinerary = List<Exit>

// Each door is on the face that the one before it leads to.
pub spec fn is_trail(solid: Solid, doors: [Door]) -> Bool {
  (every door in doors { has_edge(solid, door.edge) })
    and every at in 1..doors.size { solid.across(doors[at - 1].edge).face == doors[at].edge.face }
}

pub fn doors_of(maze: Maze) -> List<Door> {
  claim is_trail(maze.solid, result)

  solid = maze.solid
  var doors = List<Door>()
  for at in 1..maze.route.size {
    invariant is_trail(solid, doors)
    invariant if doors.last() is some(last) {
      solid.across(last.edge).face == maze.cells[maze.route[at - 1]].face
    }

    here = maze.cells[maze.route[at - 1]]
    next_face = maze.cells[maze.route[at]].face
    if next_face == here.face { continue }
    if not (0 <= here.face < solid.face_count()) { panic("a cell is on no face") }

    edge = solid.edges(here.face).first_where(edge => solid.across(edge).face == next_face)
      else panic("a route joins faces that don't touch")
    corner = solid.outline(edge.face)[edge.index]
    place = (here.wall(maze.route[at]).from - corner).length().round().to_int()
      else panic("a wall is nowhere")
    doors.push(Door { edge, place })
  }

  doors
}

pub fn describe(solid: Solid, doors: [Door]) -> Itinerary {
  List.filled_by(doors.size, at => exit_at(solid, doors, at))
}

fn exit_at(solid: Solid, doors: [Door], at: Int) -> Exit {
  Door { edge, place } = doors[at]
  entrance = doors.get(at - 1).map(last => solid.across(last.edge))
  corners_passed = entrance.map(from => corners_between(solid, from, edge))
  Exit { corners_passed, place, view: view_from(solid, edge) }
}

fn corners_between(solid: Solid, from: Edge, to: Edge) -> Int {
  (to.index - from.index).floor_mod(solid.edge_count(to.face))
}

fn view_from(solid: Solid, edge: Edge) -> View {
  corners = solid.edge_count(edge.face)
  next = Edge { ..edge, index: (edge.index + 1) % corners }
  View { corners, width: solid.length(edge), depth: solid.length(next) }
}

// A turn takes each face's first edge to `turn[face]`, and the others follow it around.
spec fn turned(solid: Solid, turn: [Edge], edge: Edge) -> Edge {
  first = turn.get(edge.face) else return edge
  if not has_edge(solid, edge) or not has_edge(solid, first) { return edge }
  left = solid.edge_count(first.face) - first.index
  Edge {
    face: first.face,
    index: if edge.index < left { first.index + edge.index } else { edge.index - left },
  }
}

// Each edge lands on one that's as long, on a face with as many corners, and edges that met still
// do.
spec fn is_turn(solid: Solid, turn: [Edge]) -> Bool {
  turn.size == solid.side_count() + 2 and every edge: Edge {
    if has_edge(solid, edge) { keeps_edge(solid, turn, edge) }
  }
}

spec fn keeps_edge(solid: Solid, turn: [Edge], edge: Edge) -> Bool {
  image = turned(solid, turn, edge)
  turn.get(edge.face) is some(first)
    and has_edge(solid, first)
    and solid.edge_count(image.face) == solid.edge_count(edge.face)
    and solid.length(image) == solid.length(edge)
    and solid.across(image) == turned(solid, turn, solid.across(edge))
}

// After this turn, one route crosses the same edges as the other, at the same places, in the same
// order.
pub spec fn turns_into(solid: Solid, turn: [Edge], one: [Door], other: [Door]) -> Bool {
  is_turn(solid, turn) and one.size == other.size and every at in 0..one.size {
    other[at].edge == turned(solid, turn, one[at].edge) and other[at].place == one[at].place
  }
}

pub proof fn turning_keeps_itinerary(
  solid: Solid,
  turn: [Edge],
  one: List<Door>,
  other: List<Door>,
) {
  require is_trail(solid, one), turns_into(solid, turn, one, other)
  claim describe(solid, one) == describe(solid, other)

  prove every at in 0..one.size { exit_at(solid, one, at) == exit_at(solid, other, at) } by {
    turning_keeps_view(solid, turn, one[at].edge)
    if at > 0 {
      edges_pair_up(solid, one[at - 1].edge)
      turning_keeps_corners(solid, turn, solid.across(one[at - 1].edge), one[at].edge)
    }
  }
}

proof fn turning_keeps_view(solid: Solid, turn: [Edge], edge: Edge) {
  require is_turn(solid, turn), has_edge(solid, edge)
  claim view_from(solid, turned(solid, turn, edge)) == view_from(solid, edge)
}

proof fn turning_keeps_corners(solid: Solid, turn: [Edge], from: Edge, to: Edge) {
  require is_turn(solid, turn), has_edge(solid, from), has_edge(solid, to), from.face == to.face
  claim corners_between(solid, turned(solid, turn, from), turned(solid, turn, to))
    == corners_between(solid, from, to)

  prove keeps_edge(solid, turn, to)
}

// The rule above would say nothing if there were no turns. These spin a prism, and turn it over.
pub proof fn a_prism_has_turns(width: Length, height: Length) {
  claim is_turn(:prism(3, width, height), [
    edge_of(1, 0),
    edge_of(2, 0),
    edge_of(0, 0),
    edge_of(3, 1),
    edge_of(4, 2),
  ])
  claim is_turn(:prism(3, width, height), [
    edge_of(0, 2),
    edge_of(2, 2),
    edge_of(1, 2),
    edge_of(4, 0),
    edge_of(3, 0),
  ])
}

fn edge_of(face: Int, index: Int) -> Edge { Edge { face, index } }
