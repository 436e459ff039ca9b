// Writes the parts of SVG that the pages need. Lengths are in millimeters.
import markup
import vectors { vec2 }
import ./geometry { Point, Segment }
import ./layout { Paper }

pub const ink = "#22303c"

pub fn number(value: F64) -> Text { value.to_fixed(2) }
pub fn pair(point: Point) -> Text { "{number(point.x)},{number(point.y)}" }

pub fn polygon(corners: [Point], fill: Str) -> Html {
  points = corners.map(corner => pair(corner)).join(" ")
  "<polygon points='{points}' fill='{fill}'/>\n"
}

// Returns the `d` of a path that draws these lines.
pub fn lines(segments: [Segment]) -> Text {
  segments.map(line => "M{pair(line.from)} L{pair(line.to)}").join(" ")
}

// Draws a picture that was made around the origin, with its x axis turned and scaled to `x_axis`.
pub fn placed(picture: Html, origin: Point, x_axis: Point) -> Html {
  matrix = "matrix({pair(x_axis)} {pair(x_axis.perpendicular())} {pair(origin)})"
  "<g transform='{matrix}'>{picture}</g>\n"
}

// Returns a whole file, which prints at its true size.
pub fn page(paper: Paper, title: Str, captions: [Str], drawing: Html) -> Text {
  left = number(layout.margin)
  var heading: List<Html> = [
    "<text x='{left}' y='{number(layout.margin + 4.5)}' font-size='5' font-weight='bold'>{title}</text>\n",
  ]
  for row, caption in captions {
    baseline = number(layout.margin + 9.5 + 4.2 * F64(row))
    heading.push("<text x='{left}' y='{baseline}' font-size='3.2'>{caption}</text>\n")
  }

  width = "{paper.width}mm"
  height = "{paper.height}mm"
  view = "0,0 {pair(vec2(paper.width, paper.height))}"
  body: Html = """
    <rect width='100%' height='100%' fill='white'/>
    <g id='heading' fill='{ink}'>{heading}</g>
    {drawing}
    """

  // Without the style, a browser adds margins, and shrinks the page or splits it in two. An Html
  // can't have a style inside an svg, so this part is plain text, with only numbers put into it.
  """
    <svg xmlns='http://www.w3.org/2000/svg' width='{width}' height='{height}' viewBox='{view}'
      font-family='Helvetica, Arial, sans-serif' stroke-linecap='round' stroke-linejoin='round'>
    <style>@page \{ size: {width} {height}; margin: 0; }</style>
    {body.xml()}
    </svg>

    """
}
