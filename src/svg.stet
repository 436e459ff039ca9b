// Writes the parts of SVG that the pages need. Lengths are in millimeters.
import markup
import vectors { vec2 }
import ./geometry { Point, Segment }
import ./layout { Paper }
import ./typeset

pub const ink = "#22303c"

pub fn number(value: F64) -> Text { value.to_fixed(2) }
pub fn pair(point: Point) -> Text { "{number(point.x)},{number(point.y)}" }

pub fn polygon(corners: [Point], fill: Str) -> Html {
  points = corners.map(corner => pair(corner)).join(" ")
  "<polygon points='{points}' fill='{fill}'/>\n"
}

// Returns the `d` of a path that draws these lines.
pub fn lines(segments: [Segment]) -> Text {
  segments.map(line => "M{pair(line.from)} L{pair(line.to)}").join(" ")
}

// Draws a picture that was made around the origin, with its x axis turned and scaled to `x_axis`.
pub fn placed(picture: Html, origin: Point, x_axis: Point) -> Html {
  matrix = "matrix({pair(x_axis)} {pair(x_axis.perpendicular())} {pair(origin)})"
  "<g transform='{matrix}'>{picture}</g>\n"
}

// `start` is the middle of the line's left end. The browser stretches or squeezes the line to its
// estimated width, so no font or alphabet can make it run over.
pub fn bold_line(text: Str, start: Point, size: F64) -> Html {
  """
    <text x='{number(start.x)}' y='{number(start.y + typeset.baseline_drop * size)}'
      font-size='{number(size)}' font-weight='bold' xml:space='preserve'
      textLength='{number(typeset.width(text) * size)}' lengthAdjust='spacingAndGlyphs'>{text}</text>

    """
}

const title_height = 7.0

// A title alone is short enough for any paper, so it has a fixed size and the font's own spacing.
// A child's name can be long and in any alphabet, so a title with one is fitted to the page.
fn title_line(paper: Paper, title: Str, child_label: Text?) -> Html {
  // The name comes last, so that one that runs from right to left can't reorder the rest.
  match child_label {
    none => plain_title(title)
    some(label) => fitted_title(paper, "{title} – {label}")
  }
}

fn plain_title(text: Str) -> Html {
  margin = layout.margin
  "<text x='{number(margin)}' y='{number(margin + 4.5)}' font-size='5' font-weight='bold'>{text}</text>\n"
}

fn fitted_title(paper: Paper, text: Str) -> Html {
  margin = layout.margin

  // The last letter's ink may reach a little beyond the line.
  room = vec2(paper.width - 2.0 * margin - 1.0, title_height)
  bold_line(text, vec2(margin, margin + title_height / 2.0), typeset.size_to_fit(text, room))
}

// Returns a whole file, which prints at its true size.
pub fn page(paper: Paper, title: Str, child_label: Text?, captions: [Str], drawing: Html) -> Text {
  left = number(layout.margin)
  var heading: List<Html> = [title_line(paper, title, child_label)]
  for row, caption in captions {
    baseline = number(layout.margin + 9.5 + 4.2 * F64(row))
    heading.push("<text x='{left}' y='{baseline}' font-size='3.2'>{caption}</text>\n")
  }

  width = "{paper.width}mm"
  height = "{paper.height}mm"
  view = "0,0 {pair(vec2(paper.width, paper.height))}"
  body: Html = """
    <rect width='100%' height='100%' fill='white'/>
    <g id='heading' fill='{ink}'>{heading}</g>
    {drawing}
    """

  // Without the style, a browser adds margins, and shrinks the page or splits it in two. An Html
  // can't have a style inside an svg, so this part is plain text, with only numbers put into it.
  """
    <svg xmlns='http://www.w3.org/2000/svg' width='{width}' height='{height}' viewBox='{view}'
      font-family='Helvetica, Arial, sans-serif' stroke-linecap='round' stroke-linejoin='round'>
    <style>@page \{ size: {width} {height}; margin: 0; }</style>
    {body.xml()}
    </svg>

    """
}
