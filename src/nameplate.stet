// Writes a child's number and name across a face of their solid. Lengths are in millimeters.
import markup
import vectors { vec2 }
import ./geometry { Point }
import ./maze { Maze }
import ./net { Net }
import ./svg
import ./typeset

pub data Child { number: Int, name: Text }

pub fn Child.label(self) -> Text { "{@number}. {@name}" }

// In black and white, this is well darker than every face, and well lighter than a key's gray
// walls.
const violet = "#b49ae6"

// The writing takes at most this share of its face's width and height.
const fill = 0.9

// Returns nothing to draw if the maze is nobody's.
pub fn draw(maze: Maze, net: Net, owner: Child?) -> Html {
  child = owner else return ""
  panel = Panel.inside(net.outline(face_for(maze)), net.cell_size())
  turn = svg.number(panel.along.y.atan2(panel.along.x).to_degrees())
  """
    <g id='name' fill='{violet}' transform='translate({svg.pair(panel.center)}) rotate({turn})'>
    {panel.lines(child)}</g>
    """
}

// Returns the largest face, or of several, the one that's least hidden. The apple hides more than
// the snake does, and either can fill a face.
fn face_for(maze: Maze) -> Int {
  List
      .filled_by(maze.solid.face_count(), face => face)
      .min_by(
        face => (
          -(geometry.area(maze.solid.outline(face)) * 1e6).round(),
          face == maze.cells[maze.finish].face,
          face == maze.cells[maze.passages.start].face,
        )
      )
    else panic("a solid has no faces")
}

// A rectangle to write in. `along` is the direction of its longer side, which is `extent.x` long.
data Panel { center: Point, along: Point, extent: Point, cell_size: F64 }

fn Panel.inside(face: [Point], cell_size: F64) -> Panel {
  center = geometry.center(face)
  if face.size != 4 {
    // This rectangle's corners are on the circle that fits in a regular polygon.
    radius = geometry.side(face, 0).inset(center)
    return Panel { center, along: vec2(1.0, 0.0), extent: vec2(1.6, 1.2) * radius, cell_size }
  }

  // Of the longest sides, this one is the nearest to running from left to right.
  side = geometry.sides(face)
      .max_by(side => ((side.length() / cell_size).round(), side.direction().x))
    else panic("a face has no sides")
  Panel {
    center,
    along: side.direction(),
    extent: vec2(side.length(), 2.0 * side.inset(center)),
    cell_size,
  }
}

// The number goes above the name, where a long name can't shrink it, unless the panel is too
// narrow.
fn Panel.lines(self, child: Child) -> List<Html> {
  whole = @extent * fill
  half = vec2(whole.x, whole.y / 2.0)
  if typeset.size_to_fit(child.label(), whole) > typeset.size_to_fit(child.name, half) {
    return [@line(child.label(), 0.0, whole)]
  }

  [@line("{child.number}.", -half.y / 2.0, half), @line(child.name, half.y / 2.0, half)]
}

// Fills the room that's centered `offset` below the panel's center. A wall could strike out small
// letters, so a line uses any spare height to move toward the middle of a row of cells.
fn Panel.line(self, text: Str, offset: F64, room: Point) -> Html {
  size = typeset.size_to_fit(text, room)
  spare = max(room.y - typeset.height(text) * size, 0.0) / 2.0
  top = -@extent.y / 2.0
  row = ((offset - top) / @cell_size).floor()
  middle = (top + (row + 0.5) * @cell_size).clamp(offset - spare, offset + spare)
  svg.bold_line(text, vec2(-typeset.width(text) * size / 2.0, middle), size)
}
