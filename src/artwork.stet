// What the cutting sheet and the key both show: faces, walls, the snake's head and the apple.
import markup
import vectors { vec2 }
import ./geometry { Point, Segment }
import ./maze { Maze }
import ./net { Net }
import ./svg

pub const snake_green = "#2f9e44"

// These are pale enough to draw on. The first three are for the sides.
const tints = ["#fff6d6", "#e0f0ff", "#e6f7e0", "#ffe6e6", "#eee6ff"]

pub fn faces(net: Net) -> Html {
  polygons = List.filled_by(
    net.solid.face_count(),
    face => svg.polygon(net.outline(face), tints[tint(face, net.solid.side_count())]),
  )
  "<g id='faces'>\n{polygons}</g>"
}

// Faces that touch get different tints.
fn tint(face: Int, sides: Int) -> Int {
  if face >= sides { return 3 + face - sides }
  if face == sides - 1 and face % 3 == 0 { 1 } else { face % 3 }
}

// In millimeters. A wall on an edge of the solid has to show on both sides of a guide line.
const min_edge_wall_width = 0.7

// A wall on an edge is drawn on both faces, since each keeps half of it.
pub fn walls(maze: Maze, net: Net, color: Str) -> Html {
  var inner = List<Segment>(), on_edges = List<Segment>()
  for id, cell in maze.cells {
    for neighbor in cell.neighbors {
      if maze.passages.is_open(id, neighbor) { continue }
      if maze.cells[neighbor].face != cell.face {
        on_edges.push(wall_line(maze, net, id, neighbor))
      } else if id < neighbor {
        inner.push(wall_line(maze, net, id, neighbor))
      }
    }
  }

  width = min(0.12 * net.cell_size(), 2.0)
  """
    <g id='walls' fill='none'>
    <path d='{svg.lines(inner)}' stroke='{color}' stroke-width='{svg.number(width)}'/>
    <path d='{svg.lines(on_edges)}' stroke='{color}'
      stroke-width='{svg.number(max(width, min_edge_wall_width))}'/>
    </g>
    """
}

// Returns where a cell's wall with a neighbor is on the page, whether it's open or closed.
pub fn wall_line(maze: Maze, net: Net, id: Int, neighbor: Int) -> Segment {
  cell = maze.cells[id]
  wall = cell.wall(neighbor)
  Segment { from: net.locate(cell.face, wall.from), to: net.locate(cell.face, wall.to) }
}

pub fn cell_center(maze: Maze, net: Net, id: Int) -> Point {
  net.locate(maze.cells[id].face, maze.cells[id].center())
}

pub fn cell_outline(maze: Maze, net: Net, id: Int) -> List<Point> {
  maze.cells[id].corners.map(corner => net.locate(maze.cells[id].face, corner))
}

pub fn picture_radius(maze: Maze, net: Net, id: Int) -> F64 {
  0.8 * maze.cells[id].room() * net.cell_size()
}

// Draws a picture of radius 1 upright in a cell, clear of its walls.
fn in_cell(picture: Html, maze: Maze, net: Net, id: Int) -> Html {
  svg.placed(picture, cell_center(maze, net, id), vec2(picture_radius(maze, net, id), 0.0))
}

// Returns the head of a snake whose body is 1 wide, looking along x.
pub fn snake_head() -> Html {
  """
    <path d='M1,0 H1.5 l.3,-.25 M1.5,0 l.3,.25' fill='none' stroke='#e03131' stroke-width='.16'/>
    <ellipse rx='1.1' ry='.85' fill='{snake_green}'/>
    <path d='M.25,-.4 h.01 M.25,.4 h.01' stroke='white' stroke-width='.6'/>
    <path d='M.35,-.4 h.01 M.35,.4 h.01' stroke='black' stroke-width='.3'/>
    """
}

pub fn coiled_snake(maze: Maze, net: Net) -> Html {
  picture: Html = """
    <path d='M-.65,.6 Q-.3,.8 .2,.72 C.85,.6 .75,.05 0,.08 C-.85,.1 -.8,-.55 .1,-.52'
      fill='none' stroke='{snake_green}' stroke-width='.32'/>
    {svg.placed(snake_head(), vec2(0.25, -0.52), vec2(0.36, 0.0))}
    """
  "<g id='start'>{in_cell(picture, maze, net, maze.passages.start)}</g>"
}

pub fn apple(maze: Maze, net: Net) -> Html {
  picture: Html = """
    <path d='M0,-.45 C1.1,-1 1.1,1.2 0,.85 C-1.1,1.2 -1.1,-1 0,-.45' fill='#e03131'/>
    <path d='M0,-.4 Q0,-.75 -.15,-.9' fill='none' stroke='#6b4226' stroke-width='.13'/>
    <path d='M.05,-.62 Q.15,-1.05 .6,-.92 Q.45,-.55 .05,-.62' fill='{snake_green}'/>
    <path d='M-.52,.1 Q-.55,-.2 -.35,-.28' fill='none' stroke='#ffc9c9' stroke-width='.12'/>
    """
  "<g id='finish'>{in_cell(picture, maze, net, maze.finish)}</g>"
}
