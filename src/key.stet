// Draws the answer key: the same net as the sheet, with the snake lying along the route.
import markup
import vectors { vec2 }
import ./artwork
import ./geometry { Point, Segment }
import ./layout { Layout }
import ./letters { Backdrop, Crossing, Label }
import ./maze { Maze }
import ./nameplate { Child }
import ./net { Net }
import ./svg

const instructions = [
  "Follow the snake from its tail, in the ring, to the apple.",
  "Where it leaves an edge, it comes back at the same letter. The letters are in the order that it meets them.",
]

const letter_colors = ["#1864ab", "#c2255c", "#d9480f", "#6741d9", "#0b7285", "#7a4b1e"]

pub data Key { page: Text, has_small_letters: Bool }

pub fn draw(maze: Maze, layout: Layout, title: Str, child: Child? = none) -> Key {
  proved require maze.solid == layout.net.solid

  net = layout.net
  outlines = net.outlines()
  edges = svg.lines(outlines.flat_map(outline => geometry.sides(outline)))
  steps = steps_along(maze, net)
  crossings = steps.filter(step => step.is_over_seam).map(step => step.doors)
  backdrop = Backdrop {
    area: layout.paper.drawing_area(),
    faces: outlines,
    route: maze.route.map(id => artwork.cell_outline(maze, net, id)),
  }

  labels = letters.place(crossings, backdrop)
  drawing: Html = """
    {artwork.faces(net)}{nameplate.draw(maze, net, child)}
    <path d='{edges}' fill='none' stroke='#aab4be' stroke-width='.15'/>
    {artwork.walls(maze, net, "#76838f")}
    {artwork.apple(maze, net)}
    {snake(steps)}
    {lettering(labels)}
    """
  Key {
    page: svg.page(layout.paper, "Key: {title}", child?.label(), instructions, drawing),
    has_small_letters: labels.any(label => label.is_small()),
  }
}

// A move along the route, from the center of one cell to the center of the next.
data Step { from: Point, to: Point, doors: Crossing, is_over_seam: Bool }

fn steps_along(maze: Maze, net: Net) -> List<Step> {
  List.filled_by(maze.route.size - 1, at => {
    here = maze.route[at]
    next = maze.route[at + 1]
    Step {
      from: artwork.cell_center(maze, net, here),
      to: artwork.cell_center(maze, net, next),
      doors: Crossing {
        exit: artwork.wall_line(maze, net, here, next),
        entrance: artwork.wall_line(maze, net, next, here),
      },
      is_over_seam: net.is_cut(maze.cells[here].face, maze.cells[next].face),
    }
  })
}

// The body runs from the first door to the last, with the tail before it and the head after it.
fn snake(steps: [Step]) -> Html {
  var width = max_snake_width
  for step in steps { width = min(width, 0.42 * step.doors.exit.length()) }

  spine = spine_path(steps)
  spots = "0 {svg.number(1.1 * width)}"
  """
    {tail(steps[0], width)}
    <path id='snake' d='{spine}' fill='none' stroke='{artwork.snake_green}'
      stroke-width='{svg.number(width)}' stroke-linecap='butt'/>
    <path d='{spine}' fill='none' stroke='#ffe066' stroke-width='{svg.number(0.35 * width)}'
      stroke-dasharray='{spots}'/>
    {head(steps[steps.size - 1], width)}
    """
}

// In millimeters. Only a solid with very few cells has room for more.
const max_snake_width = 7.0

// Each curve bends toward its cell's center. Cells are convex, so it can't stray through a wall.
fn spine_path(steps: [Step]) -> Text {
  var path = ""
  for at, step in steps {
    exit = svg.pair(step.doors.exit.middle())
    path.add(if at == 0 { "M{exit}" } else { " Q{svg.pair(step.from)} {exit}" })
    if step.is_over_seam { path.add(" M{svg.pair(step.doors.entrance.middle())}") }
  }

  path
}

fn tail(first: Step, width: F64) -> Html {
  base = first.doors.exit.middle()
  flank = Segment { from: first.from, to: base }.outward() * (width / 2.0)
  ring: Html = "<circle r='.65' fill='white' stroke='{artwork.snake_green}' stroke-width='.14'/>"
  """
    <g id='start'>{svg.placed(ring, first.from, vec2(width, 0.0))}</g>
    {svg.polygon([first.from, base + flank, base - flank], artwork.snake_green)}
    """
}

fn head(last: Step, width: F64) -> Html {
  gaze = Segment { from: last.doors.entrance.middle(), to: last.to }

  // On a seam, the head moves in to make way for the letter behind it.
  center = if last.is_over_seam { gaze.from.mix(gaze.to, 0.25) } else { gaze.from }
  svg.placed(artwork.snake_head(), center, gaze.direction() * (0.9 * width))
}

// The pointers go underneath, so that none of them strikes out a letter.
fn lettering(labels: [Label]) -> Html {
  var pointers = List<Html>(), disks = List<Html>()
  for label in labels {
    color = letter_colors[label.crossing % letter_colors.size]
    line = svg.lines([label.pointer()])
    width = svg.number(0.16 * label.radius)
    pointers.push("<path d='{line}' stroke='{color}' stroke-width='{width}'/>\n")

    name = letters.name(label.crossing)
    size = label.radius * (if name.size == 1 { 1.4 } else { 1.0 })
    x = svg.number(label.center.x)
    disks.push("""
      <circle cx='{x}' cy='{svg.number(label.center.y)}' r='{svg.number(label.radius)}' fill='{color}'/>
      <text x='{x}' y='{svg.number(label.center.y + 0.35 * size)}' font-size='{svg.number(size)}'>{name}</text>

      """)
  }

  """
    <g id='pointers'>
    {pointers}</g>
    <g id='letters' fill='white' font-weight='bold' text-anchor='middle'>
    {disks}</g>
    """
}
