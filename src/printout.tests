// Reads a finished page back from its SVG. This knows only what's printed, and calls none of the
// program's code.
import codec
import vectors { Vec2, vec2 }

pub type Flat = Vec2<F64>

// Coordinates are printed to a hundredth of a millimeter.
pub const flat_slack = 0.03

pub fn touches(one: Flat, other: Flat) -> Bool { (one - other).length() < flat_slack }

// Returns each piece of the text that lies between these two marks.
pub fn between(text: Str, open: Str, close: Str) -> List<Text> {
  var pieces = List<Text>()
  for piece in text.split_text(open).list()[1..] { pieces.push(piece.cut_text(close).0) }
  pieces
}

pub fn group(page: Str, id: Str) -> Text { between(page, "<g id='{id}'", "</g>")[0] }

pub fn number(text: Str) -> F64 { text.to_float() else panic("that isn't a number") }

pub fn points(text: Str) -> List<Flat> {
  text.replace("M", "").replace("L", "").replace("Q", "").words().map(pair => {
    (x, some(y)) = pair.cut(',') else panic("that isn't a point")
    vec2(number(x), number(y))
  })
}

pub fn polygons(page: Str, id: Str) -> List<List<Flat>> {
  between(group(page, id), "points='", "'").map(text => points(text))
}

// Returns the points of each unbroken stroke in a path.
pub fn strokes(page: Str, id: Str) -> List<List<Flat>> {
  between(page, "<path id='{id}' d='M", "'")[0].split('M').map(text => points(text))
}

// Returns the two ends of each wall, on a sheet or a key.
pub fn walls(page: Str) -> List<List<Flat>> {
  between(group(page, "walls"), " d='M", "'")
    .flat_map(path => path.split('M').map(text => points(text)))
}

pub type Line = (Flat, Flat)
pub type Pen = red | dotted | dark

pub fn is_same_line(one: Line, other: Line) -> Bool {
  (touches(one.0, other.0) and touches(one.1, other.1))
    or (touches(one.0, other.1) and touches(one.1, other.0))
}

pub fn distance_to(line: Line, point: Flat) -> F64 {
  (from, to) = line
  share = (point - from).dot(to - from) / (to - from).dot(to - from)
  (from.mix(to, share.clamp(0.0, 1.0)) - point).length()
}

pub fn attribute(tag: Str, name: Str) -> Text? {
  rest = try tag.cut_text(" {name}='").1
  rest.cut('\'').0
}

// Returns how a path looks on paper, or none if it's unlike every pen or too faint to follow.
fn pen_of(tag: Str) -> Pen? {
  if number(try attribute(tag, "stroke-width")) < 0.1 { return none }
  color = try codec.from_hex((try attribute(tag, "stroke")).trim_prefix("#"))
  [red, green, blue] = color else return none
  if attribute(tag, "stroke-dasharray") is some(pattern) {
    has_dots = pattern.words().all(length => 0.2 <= number(length) <= 2.0)
    return if has_dots and color.all(level => level < 180) { :dotted } else { none }
  }

  if green > 90 or blue > 90 { return none }
  if red > 180 { :red } else if red <= 90 { :dark } else { none }
}

// Straight lines that are painted together.
pub data Layer { pen: Pen, width: F64, lines: List<Line> }

// Returns a sheet's layers, from the bottom up. They're told apart by their looks and not by their
// ids, and one that's drawn before a face or a tab doesn't count, since that may paint over it.
pub fn layers(sheet: Str) -> List<Layer> {
  pieces = sheet.split_text("<polygon").list()
  between(pieces[pieces.size - 1], "<path", ">").filter_map(tag => layer_of(tag))
}

fn layer_of(tag: Str) -> Layer? {
  path = attribute(tag, "d") else panic("a path has no shape")
  pen = try pen_of(tag)
  if not path.contains(" L") { return none }
  var found = List<Line>()
  for stroke in path.trim_prefix("M").split('M') {
    [from, to] = points(stroke) else panic("a line isn't straight")
    found.push((from, to))
  }

  Layer { pen, width: measure(tag, "stroke-width"), lines: found }
}

// A guide line under the walls doesn't count, since any edge may have a wall that hides it.
pub fn lines(sheet: Str, pen: Pen) -> List<Line> {
  var found = List<Line>()
  for layer in layers(sheet) {
    if layer.pen == pen { found.extend(layer.lines) } else if layer.pen == :dark { found.clear() }
  }

  found
}

// Returns the paper's size in millimeters, which have to be the drawing's unit too.
pub fn paper_size(page: Str) -> Flat {
  tag = page.cut('>').0
  [width, height, view] = ["width", "height", "viewBox"].filter_map(name => attribute(tag, name))
    else panic("the page has no size")
  expect width.ends_with("mm") and height.ends_with("mm")
  size = vec2(number(width.trim_suffix("mm")), number(height.trim_suffix("mm")))
  expect points(view) == [vec2(0.0, 0.0), size]
  size
}

// Returns the paper that a browser is told to fill, with no margins of its own.
pub fn page_setup(page: Str) -> Flat? {
  rule = try between(page, "<style>@page \{", "}</style>").first()
  if not rule.contains("margin: 0;") { return none }
  [width, height] = between(rule, "size: ", ";")[0].words().list() else return none
  vec2(number(try width.strip_suffix("mm")), number(try height.strip_suffix("mm")))
}

pub data Disk { center: Flat, radius: F64, letter: Text }

// Returns a key's disks, each with the letter that's written on it.
pub fn disks(key: Str) -> List<Disk> {
  lettering = group(key, "letters")
  expect lettering.count("<text") == lettering.count("<circle")
  between(lettering, "<circle", "</text>").map(tags => {
    center = vec2(measure(tags, "cx"), measure(tags, "cy"))
    radius = measure(tags, "r")
    expect (vec2(measure(tags, "x"), measure(tags, "y")) - center).length() < 0.6 * radius
    expect 0.9 * radius < measure(tags, "font-size") < 1.5 * radius
    Disk { center, radius, letter: tags.cut_last('>').1 else panic("a disk has no letter") }
  })
}

// Returns a key's pointers, each from its door to its disk.
pub fn pointers(key: Str) -> List<Line> {
  between(group(key, "pointers"), " d='", "'").map(path => {
    [from, to] = points(path) else panic("a pointer isn't straight")
    (from, to)
  })
}

pub fn measure(tag: Str, name: Str) -> F64 {
  number(attribute(tag, name) else panic("a measure is missing"))
}

pub fn picture_position(page: Str, id: Str) -> Flat {
  points(between(group(page, id), "matrix(", ")")[0])[2]
}

pub fn sides(polygon: [Flat]) -> List<Line> {
  List.filled_by(polygon.size, at => (polygon[at], polygon[(at + 1) % polygon.size]))
}

// Returns how far inside a convex polygon a point is.
pub fn depth_in(polygon: [Flat], point: Flat) -> F64 {
  var depth = F64.infinity()
  for (from, to) in sides(polygon) {
    depth = min(depth, (to - from).cross(point - from) / (to - from).length())
  }

  depth
}

pub fn middle_of(polygon: [Flat]) -> Flat {
  vec2(polygon.sum(corner => corner.x), polygon.sum(corner => corner.y)) / F64(polygon.size)
}

// Returns the lowest and highest corners of an upright rectangle around the points.
pub fn bounds(corners: [Flat]) -> (Flat, Flat) {
  var low = corners[0], high = corners[0]
  for corner in corners {
    low = low.min(corner)
    high = high.max(corner)
  }

  (low, high)
}

// Returns a coordinate's row or column in a coarse grid, for finding what's nearby.
pub fn slot(coordinate: F64) -> Int {
  (coordinate / 8.0).floor().to_int() else panic("a coordinate isn't finite")
}
