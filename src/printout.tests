// Reads a finished page back from its SVG, and folds it up in three dimensions. This knows only
// what's printed, and calls none of the program's code.
import codec
import math { tau }
import vectors { Vec2, Vec3, vec2, vec3 }

pub type Flat = Vec2<F64>
pub type Spot = Vec3<F64>

// Coordinates are printed to a hundredth of a millimeter, and each fold magnifies their rounding.
const flat_slack = 0.03
const folded_slack = 0.3

pub fn touches(one: Flat, other: Flat) -> Bool { (one - other).length() < flat_slack }
pub fn meets(one: Spot, other: Spot) -> Bool { (one - other).length() < folded_slack }

// Returns each piece of the text that lies between these two marks.
pub fn between(text: Str, open: Str, close: Str) -> List<Text> {
  var pieces = List<Text>()
  for piece in text.split_text(open).list()[1..] { pieces.push(piece.cut_text(close).0) }
  pieces
}

pub fn group(page: Str, id: Str) -> Text { between(page, "<g id='{id}'", "</g>")[0] }

pub fn number(text: Str) -> F64 { text.to_float() else panic("that isn't a number") }

pub fn points(text: Str) -> List<Flat> {
  text.replace("M", "").replace("L", "").replace("Q", "").words().map(pair => {
    (x, some(y)) = pair.cut(',') else panic("that isn't a point")
    vec2(number(x), number(y))
  })
}

pub fn polygons(page: Str, id: Str) -> List<List<Flat>> {
  between(group(page, id), "points='", "'").map(text => points(text))
}

// Returns the points of each unbroken stroke in a path.
pub fn strokes(page: Str, id: Str) -> List<List<Flat>> {
  between(page, "<path id='{id}' d='M", "'")[0].split('M').map(text => points(text))
}

pub type Line = (Flat, Flat)
pub type Pen = red | dotted | dark

pub fn is_same_line(one: Line, other: Line) -> Bool {
  (touches(one.0, other.0) and touches(one.1, other.1))
    or (touches(one.0, other.1) and touches(one.1, other.0))
}

pub fn attribute(tag: Str, name: Str) -> Text? {
  rest = try tag.cut_text(" {name}='").1
  rest.cut('\'').0
}

// Returns how a path looks on paper, or none if it's unlike every pen or too faint to follow.
fn pen_of(tag: Str) -> Pen? {
  if number(try attribute(tag, "stroke-width")) < 0.1 { return none }
  color = try codec.from_hex((try attribute(tag, "stroke")).trim_prefix("#"))
  [red, green, blue] = color else return none
  if attribute(tag, "stroke-dasharray") is some(pattern) {
    has_dots = pattern.words().all(length => 0.2 <= number(length) <= 2.0)
    return if has_dots and color.all(level => level < 180) { :dotted } else { none }
  }

  if green > 90 or blue > 90 { return none }
  if red > 180 { :red } else if red <= 90 { :dark } else { none }
}

// Returns a sheet's straight lines in one pen. They're told apart by their looks and not by their
// ids, and one that's drawn before a face or a tab doesn't count, since that may paint over it.
pub fn lines(sheet: Str, pen: Pen) -> List<Line> {
  layers = sheet.split_text("<polygon").list()
  var found = List<Line>()
  for tag in between(layers[layers.size - 1], "<path", ">") {
    path = attribute(tag, "d") else panic("a path has no shape")
    if pen_of(tag) != pen or not path.contains(" L") { continue }
    for stroke in path.trim_prefix("M").split('M') {
      [from, to] = points(stroke) else panic("a line isn't straight")
      found.push((from, to))
    }
  }

  found
}

// Returns the paper's size in millimeters, which have to be the drawing's unit too.
pub fn paper_size(page: Str) -> Flat {
  tag = page.cut('>').0
  [width, height, view] = ["width", "height", "viewBox"].filter_map(name => attribute(tag, name))
    else panic("the page has no size")
  expect width.ends_with("mm") and height.ends_with("mm")
  size = vec2(number(width.trim_suffix("mm")), number(height.trim_suffix("mm")))
  expect points(view) == [vec2(0.0, 0.0), size]
  size
}

pub fn picture_position(page: Str, id: Str) -> Flat {
  points(between(group(page, id), "matrix(", ")")[0])[2]
}

pub fn sides(polygon: [Flat]) -> List<Line> {
  List.filled_by(polygon.size, at => (polygon[at], polygon[(at + 1) % polygon.size]))
}

// Returns how far inside a convex polygon a point is.
pub fn depth_in(polygon: [Flat], point: Flat) -> F64 {
  var depth = F64.infinity()
  for (from, to) in sides(polygon) {
    depth = min(depth, (to - from).cross(point - from) / (to - from).length())
  }

  depth
}

// A turn around a line of the flat page.
data Crease { from: Flat, to: Flat, angle: F64 }

// This is Rodrigues' formula.
fn Crease.turn(self, spot: Spot) -> Spot {
  origin = Vec3.of(@from, 0.0)
  axis = Vec3.of(@to - @from, 0.0).normalize_or_zero()
  arm = spot - origin
  cos = @angle.cos()
  origin + arm * cos + axis.cross(arm) * @angle.sin() + axis * (axis.dot(arm) * (1.0 - cos))
}

// `creases` has the folds between each face and the first, nearest first.
pub type Model { pub readonly faces: List<List<Flat>>, creases: Map<Int, List<Crease>> }

// Folds the page along each dotted line that lies between two faces.
pub fn fold(page: Str) -> Model {
  faces = polygons(page, "faces")
  dotted = lines(page, :dotted)
  var creases = Map<Int, List<Crease>>(), waiting: List<(Int, List<Crease>)> = [(0, [])]
  while waiting.pop() is some((face, earlier)) {
    creases[face] = earlier
    for (from, to) in sides(faces[face]) {
      if not dotted.any(line => is_same_line(line, (from, to))) { continue }
      next = faces.find_where(
        other => sides(other).any(((a, b)) => touches(a, to) and touches(b, from))
      ) else continue
      are_sides = faces[face].size == 4 and faces[next].size == 4
      angle = tau / (if are_sides { F64(faces.size - 2) } else { 4.0 })
      if not creases.has(next) { waiting.push((next, [Crease { from, to, angle }] + earlier)) }
    }
  }

  Model { faces, creases }
}

pub fn Model.faces_at(self, point: Flat) -> List<Int> {
  List
    .filled_by(@faces.size, face => face)
    .filter(face => depth_in(@faces[face], point) > -flat_slack)
}

// Returns where a point of the page ends up on the solid.
pub fn Model.lift(self, point: Flat) -> Spot {
  creases = @creases.get(@faces_at(point)[0]) else panic("the net isn't in one piece")
  var spot = vec3(point.x, point.y, 0.0)
  for crease in creases { spot = crease.turn(spot) }
  spot
}
