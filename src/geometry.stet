// Points and convex polygons in the plane. A polygon is a list of its corners, counterclockwise
// when y points up.
import vectors { Vec2, vec2 }

pub type Point = Vec2<F64>

// Lengths below this are rounding errors.
pub const tolerance = 1e-7

// Returns the unit vector at this angle from the x axis.
pub fn heading(radians: F64) -> Point { vec2(radians.cos(), radians.sin()) }

pub data Segment { from: Point, to: Point }

pub fn Segment.length(self) -> F64 { (@to - @from).length() }
pub fn Segment.middle(self) -> Point { (@from + @to) / 2 }
pub fn Segment.direction(self) -> Point { (@to - @from) / @length() }

// For a polygon's side, returns the unit vector that points straight out of the polygon.
pub fn Segment.outward(self) -> Point { -@direction().perpendicular() }

// For a polygon's side, returns how far inside it the point is. That's negative if it's outside.
pub fn Segment.inset(self, point: Point) -> F64 { (@from - point).dot(@outward()) }

// Returns the side that runs from this corner to the next.
pub fn side(polygon: [Point], corner: Int) -> Segment {
  Segment { from: polygon[corner], to: polygon[(corner + 1) % polygon.size] }
}

pub fn sides(polygon: [Point]) -> List<Segment> {
  List.filled_by(polygon.size, corner => side(polygon, corner))
}

pub fn center(polygon: [Point]) -> Point {
  var total = vec2(0.0, 0.0)
  for corner in polygon { total += corner }
  total / F64(polygon.size)
}

pub fn area(polygon: [Point]) -> F64 { sides(polygon).sum(each => each.from.cross(each.to)) / 2.0 }
