// Draws the sheet that's cut out, folded and glued.
import markup
import ./artwork
import ./geometry { Segment }
import ./layout { Layout }
import ./maze { Maze }
import ./nameplate { Child }
import ./svg
import ./tabs { Tab }

const instructions = [
  "Cut along the red line. Fold back along the dotted lines, with the maze outside. Glue the gray tabs inside.",
  "Then lead the snake to the apple. The way goes over every face!",
]

pub fn draw(maze: Maze, layout: Layout, title: Str, child: Child? = none) -> Text {
  proved require maze.solid == layout.net.solid

  net = layout.net
  guides = guides_for(layout)

  // The guides go over the walls, which would hide them. They run across open passages too, so
  // they're far thinner than the walls beside them.
  drawing: Html = """
    {artwork.faces(net)}{nameplate.draw(maze, net, child)}
    <g id='tabs'>
    {layout.tabs.map(tab => svg.polygon(tab.outline, "#e2e5e8"))}</g>
    <g id='tab-labels' fill='#78828c' font-size='10' text-anchor='middle'>
    {layout.tabs.filter_map(tab => glue_label(tab))}</g>
    {artwork.walls(maze, net, svg.ink)}
    <path id='folds' d='{svg.lines(guides.folds)}' fill='none' stroke='#8794a1' stroke-width='.2'
      stroke-dasharray='.3 .9'/>
    <path id='cuts' d='{svg.lines(guides.cuts)}' fill='none' stroke='#e03131' stroke-width='.2'/>
    {artwork.coiled_snake(maze, net)}
    {artwork.apple(maze, net)}
    """
  svg.page(layout.paper, "Snake maze: {title}", child?.label(), instructions, drawing)
}

data Guides { cuts: List<Segment> = [], folds: List<Segment> = [] }

fn guides_for(layout: Layout) -> Guides {
  net = layout.net
  var guides = Guides {}
  for face in 0..net.solid.face_count() {
    for edge in net.solid.edges(face) {
      neighbor = net.solid.across(edge).face
      if layout.tabs.first_where(tab => tab.edge == edge) is some(tab) {
        guides.folds.push(net.line(edge))
        guides.cuts.extend(geometry.sides(tab.outline)[..3])
      } else if net.is_cut(face, neighbor) {
        guides.cuts.push(net.line(edge))
      } else if face < neighbor {
        guides.folds.push(net.line(edge))
      }
    }
  }

  guides
}

const min_label_size = 1.5

// Returns none if the tab is too small to write on.
fn glue_label(tab: Tab) -> Html? {
  tip = geometry.side(tab.outline, 1)
  depth = tip.inset(tab.outline[0])
  size = min(0.45 * depth, 0.6 * tip.length())
  if size < min_label_size { return none }

  middle = tip.middle() - tip.outward() * (depth / 2.0)
  svg.placed("<text y='2.5'>glue</text>", middle, tip.direction() * (size / 10.0))
}
