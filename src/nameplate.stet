// Writes a child's number and name across a face of their solid. Lengths are in millimeters.
import markup
import vectors { vec2 }
import ./artwork
import ./geometry { Point }
import ./maze { Maze }
import ./net { Net }
import ./svg
import ./typeset

pub data Child { number: Int, name: Text }

pub fn Child.label(self) -> Text { "{@number}. {@name}" }

// In black and white, this is well darker than every face, and well lighter than a key's gray
// walls.
const violet = "#b49ae6"

// The writing takes at most this share of its face's width and height.
const fill = 0.9

// Returns nothing to draw if the maze is nobody's.
pub fn draw(maze: Maze, net: Net, child: Child?) -> Html {
  if child is some(named) { writing_for(maze, net, named) } else { "" }
}

fn writing_for(maze: Maze, net: Net, child: Child) -> Html {
  panel = panel_on(face_for(maze), maze, net)
  turn = svg.number(panel.along.y.atan2(panel.along.x).to_degrees())
  """
    <g id='name' fill='{violet}' transform='translate({svg.pair(panel.center)}) rotate({turn})'>
    {panel.lines(child)}</g>
    """
}

// Returns the largest face, or of several, the one that's least hidden. The apple hides more than
// the snake does, and either can fill a face.
fn face_for(maze: Maze) -> Int {
  List
      .filled_by(maze.solid.face_count(), face => face)
      .min_by(
        face => (
          -(geometry.area(maze.solid.outline(face)) * 1e6).round(),
          face == maze.cells[maze.finish].face,
          face == maze.cells[maze.passages.start].face,
        )
      )
    else panic("a solid has no faces")
}

// A rectangle to write in.
data Panel {
  center: Point,
  along: Point,  // the direction of the writing, and of `extent.x`
  extent: Point,
  gap: F64 = 0.0,  // how much has to stay clear above and below the center
  cell_size: F64,
}

fn panel_on(face: Int, maze: Maze, net: Net) -> Panel {
  outline = net.outline(face)
  if outline.size == 4 { return Panel.of_rectangle(outline, net.cell_size()) }

  // The cell in the middle of a prism's end can hold a snake that's large enough to hide a name.
  start = maze.passages.start
  offset = artwork.cell_center(maze, net, start) - geometry.center(outline)
  reach = 0.9 * artwork.picture_radius(maze, net, start)
  Panel.in_polygon(outline, if offset.length() < reach { reach } else { 0.0 }, net.cell_size())
}

// The panel's corners are on the circle that fits in a regular polygon.
fn Panel.in_polygon(face: [Point], gap: F64, cell_size: F64) -> Panel {
  center = geometry.center(face)
  radius = geometry.side(face, 0).inset(center)
  rise = gap + 0.6 * (radius - gap)
  extent = vec2((radius * radius - rise * rise).sqrt(), rise) * 2.0
  Panel { center, along: vec2(1.0, 0.0), extent, gap, cell_size }
}

fn Panel.of_rectangle(face: [Point], cell_size: F64) -> Panel {
  center = geometry.center(face)

  // Of the longest sides, this one is the nearest to running from left to right.
  side = geometry.sides(face)
      .max_by(side => ((side.length() / cell_size).round(), side.direction().x))
    else panic("a face has no sides")
  Panel {
    center,
    along: side.direction(),
    extent: vec2(side.length(), 2.0 * side.inset(center)),
    cell_size,
  }
}

// The number goes above the name, where a long name can't shrink it, unless the panel is too
// narrow.
fn Panel.lines(self, child: Child) -> List<Html> {
  whole = @extent * fill
  half = vec2(@extent.x, @extent.y / 2.0 - @gap) * fill
  is_narrow = typeset.size_to_fit(child.label(), whole) > typeset.size_to_fit(child.name, half)
  if is_narrow and @gap == 0.0 { return [@line(child.label(), 0.0, whole)] }

  offset = @gap + half.y / 2.0
  [@line("{child.number}.", -offset, half), @line(child.name, offset, half)]
}

// Fills the room that's centered `offset` below the panel's center. A wall could strike out small
// letters, so a line uses any spare height to move toward the middle of a row of cells.
fn Panel.line(self, text: Str, offset: F64, room: Point) -> Html {
  size = typeset.size_to_fit(text, room)
  spare = max(room.y - typeset.height(text) * size, 0.0) / 2.0
  top = -@extent.y / 2.0
  row = ((offset - top) / @cell_size).floor()
  middle = (top + (row + 0.5) * @cell_size).clamp(offset - spare, offset + spare)
  svg.bold_line(text, vec2(-typeset.width(text) * size / 2.0, middle), size)
}
