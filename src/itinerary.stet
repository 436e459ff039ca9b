// Describes a route as the snake would, naming no face or edge. The description stays the same
// however the solid is turned, so routes that are alike have equal itineraries.
import ./maze { Maze }
import ./solid { Edge, Solid }

// Where a route leaves a face. `place` counts the cells before it along the edge.
data Door { edge: Edge, place: Int }

// What the snake can tell as it leaves a face. Corners and places are counted the same way around
// every face, so a mirror changes them.
pub data Exit {
  corners_passed: Int?,  // from the edge that it came in by, or none on its first face
  place: Int,
  view: View,
}

// The shape of a face, seen from one of its edges.
pub data View { corners: Int, width: Int, depth: Int }

pub type Itinerary = List<Exit>

pub fn of(maze: Maze) -> Itinerary { describe(maze.solid, doors_of(maze)) }

fn doors_of(maze: Maze) -> List<Door> {
  solid = maze.solid
  var doors = List<Door>()
  for at in 1..maze.route.size {
    here = maze.cells[maze.route[at - 1]]
    next_face = maze.cells[maze.route[at]].face
    if next_face == here.face { continue }

    edge = solid.edges(here.face).first_where(edge => solid.across(edge).face == next_face)
      else panic("a route joins faces that don't touch")
    corner = solid.outline(edge.face)[edge.index]
    place = (here.wall(maze.route[at]).from - corner).length().round().to_int()
      else panic("a wall is nowhere")
    doors.push(Door { edge, place })
  }

  doors
}

fn describe(solid: Solid, doors: [Door]) -> Itinerary {
  List.filled_by(doors.size, at => {
    Door { edge, place } = doors[at]
    entrance = doors.get(at - 1).map(last => solid.across(last.edge))
    corners_passed = entrance.map(from => corners_between(solid, from, edge))
    Exit { corners_passed, place, view: view_from(solid, edge) }
  })
}

fn corners_between(solid: Solid, from: Edge, to: Edge) -> Int {
  (to.index - from.index).floor_mod(solid.edge_count(to.face))
}

fn view_from(solid: Solid, edge: Edge) -> View {
  corners = solid.edge_count(edge.face)
  next = Edge { ..edge, index: (edge.index + 1) % corners }
  View { corners, width: solid.length(edge), depth: solid.length(next) }
}
