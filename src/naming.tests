// Checks a child's number and name on finished pages, with none of the program's code.
import codec
import vectors { vec2 }
import ./printout { Flat, between, depth_in, group, measure, polygons }

// Returns what a text element says. It's held to the width that it gives, whatever the font, and
// keeps all of its spaces.
fn words_in(element: Str) -> Text {
  (tag, some(words)) = element.cut('>') else panic("a tag isn't closed")
  expect printout.attribute(tag, "lengthAdjust") == "spacingAndGlyphs"
  expect printout.attribute(tag, "xml:space") == "preserve"
  expect not words.has('<')
  words.replace("&lt;", "<").replace("&gt;", ">").replace("&#39;", "'").replace("&amp;", "&")
}

// Returns a child's heading, which has to be inside the margins and above the instructions.
pub fn heading(page: Str) -> Text {
  [title, caption, ..] =
    between(group(page, "heading"), "<text", "</text>") else panic("there's no heading")
  size = measure(title, "font-size")
  expect size > 2.8 and measure(title, "x") >= 7.0
  expect measure(title, "x") + measure(title, "textLength") < printout.paper_size(page).x - 6.99
  expect measure(title, "y") - size >= 7.0
  expect measure(title, "y") + 0.25 * size
    < measure(caption, "y") - 0.8 * measure(caption, "font-size")
  words_in(title)
}

// A line of writing on a face. Its outline has room for accents and descenders.
pub data Writing { words: Text, size: F64, outline: List<Flat> }

pub fn on_face(page: Str) -> List<Writing> {
  plate = group(page, "name")
  origin = printout.points(between(plate, "translate(", ")")[0])[0]
  angle = printout.number(between(plate, "rotate(", ")")[0]).to_radians()
  between(plate, "<text", "</text>").map(line => {
    size = measure(line, "font-size")
    low = vec2(measure(line, "x"), measure(line, "y") - size)
    high = low + vec2(measure(line, "textLength"), 1.3 * size)
    outline = [low, vec2(high.x, low.y), high, vec2(low.x, high.y)].map(
      corner => origin + corner.rotate(vec2(angle.cos(), angle.sin()))
    )
    Writing { words: words_in(line), size, outline }
  })
}

// Returns the face that has all of the writing inside it.
pub fn named_face(page: Str) -> List<Flat> {
  corners = on_face(page).flat_map(line => line.outline)
  polygons(page, "faces").first_where(face => corners.all(corner => depth_in(face, corner) > 0.0))
    else panic("the name isn't inside a face")
}

fn area(face: [Flat]) -> F64 {
  printout.sides(face).sum(((from, to)) => from.cross(to)) / 2.0
}

pub fn check_face(page: Str, label: Str) {
  lines = on_face(page)
  expect lines.map(line => line.words).join(" ") == label
  if lines is [upper, lower] {
    (from, to) = printout.sides(lower.outline)[0]
    expect upper.outline.all(corner => (to - from).cross(corner - from) < 0.0)
  }

  // Rounding moves each side by up to a hundredth of a millimeter.
  face = named_face(page)
  slack = 0.01 * printout.sides(face).sum(((from, to)) => (to - from).length())
  expect polygons(page, "faces").all(other => area(other) < area(face) + slack)

  (below, some(above)) = page.cut_text("<g id='name'") else panic("there's no name")
  expect between(below, " id='", "'") == ["heading", "faces"]
  expect ["walls", "start", "finish"].all(id => above.contains(" id='{id}'"))
}

// Returns how light each color prints in black and white, from 0 to 255.
fn grays(part: Str, attribute: Str) -> List<F64> {
  between(part, " {attribute}='#", "'").map(color => {
    some([red, green, blue]) = codec.from_hex(color) else panic("that isn't a color")
    0.299 * F64(red) + 0.587 * F64(green) + 0.114 * F64(blue)
  })
}

pub fn check_shade(page: Str) {
  [name] = grays(group(page, "name"), "fill") else panic("a name has one color")
  darkest_face = grays(group(page, "faces"), "fill").min() else panic("there are no faces")
  lightest_wall = grays(group(page, "walls"), "stroke").max() else panic("there are no walls")
  expect lightest_wall + 40.0 < name < darkest_face - 60.0
}
