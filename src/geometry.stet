// Points and convex polygons in the plane. A polygon is a list of its corners, counterclockwise
// when y points up.
import vectors { Vec2, vec2 }

pub type Point = Vec2<F64>

// Lengths below this are rounding errors.
pub const tolerance = 1e-7

// Returns the unit vector at this angle from the x axis.
pub fn heading(radians: F64) -> Point { vec2(radians.cos(), radians.sin()) }

pub data Segment { from: Point, to: Point }

pub fn Segment.length(self) -> F64 { (@to - @from).length() }
pub fn Segment.middle(self) -> Point { (@from + @to) / 2 }
pub fn Segment.direction(self) -> Point { (@to - @from) / @length() }

pub fn Segment.distance_to(self, point: Point) -> F64 {
  along = (point - @from).dot(@direction()).clamp(0.0, @length())
  (@from + @direction() * along - point).length()
}

// For a polygon's side, returns the unit vector that points straight out of the polygon.
pub fn Segment.outward(self) -> Point { -@direction().perpendicular() }

// For a polygon's side, returns how far inside it the point is. That's negative if it's outside.
pub fn Segment.inset(self, point: Point) -> F64 { (@from - point).dot(@outward()) }

// Segments that only touch don't cross.
pub fn Segment.crosses(self, other: Segment) -> Bool { @splits(other) and other.splits(self) }

// Returns whether the other segment has an end on each side of the line through this one.
fn Segment.splits(self, other: Segment) -> Bool {
  back = Segment { from: @to, to: @from }
  max(@inset(other.from), @inset(other.to)) >= tolerance
    and max(back.inset(other.from), back.inset(other.to)) >= tolerance
}

// Returns the side that runs from this corner to the next.
pub fn side(polygon: [Point], corner: Int) -> Segment {
  Segment { from: polygon[corner], to: polygon[(corner + 1) % polygon.size] }
}

pub fn sides(polygon: [Point]) -> List<Segment> {
  List.filled_by(polygon.size, corner => side(polygon, corner))
}

pub fn center(polygon: [Point]) -> Point {
  var total = vec2(0.0, 0.0)
  for corner in polygon { total += corner }
  total / F64(polygon.size)
}

pub fn area(polygon: [Point]) -> F64 { sides(polygon).sum(each => each.from.cross(each.to)) / 2.0 }

// Polygons that only touch don't overlap.
pub fn overlap(one: [Point], other: [Point]) -> Bool {
  not has_separating_side(one, other) and not has_separating_side(other, one)
}

fn has_separating_side(polygon: [Point], other: [Point]) -> Bool {
  sides(polygon).any(each => other.all(corner => each.inset(corner) < tolerance))
}

// An upright rectangle.
pub data Bounds { low: Point, high: Point }

pub fn Bounds.around(points: [Point]) -> Bounds {
  var low = points[0], high = points[0]
  for point in points {
    low = low.min(point)
    high = high.max(point)
  }

  Bounds { low, high }
}

pub fn Bounds.extent(self) -> Point { @high - @low }
pub fn Bounds.center(self) -> Point { (@low + @high) / 2 }

pub fn Bounds.shrunk(self, border: F64) -> Bounds {
  Bounds { low: @low + vec2(border, border), high: @high - vec2(border, border) }
}

pub fn Bounds.contains(self, point: Point) -> Bool {
  @low.x - tolerance <= point.x <= @high.x + tolerance
    and @low.y - tolerance <= point.y <= @high.y + tolerance
}

// Turns, scales and moves a shape. It can't mirror one.
pub data Placement { origin: Point = vec2(0.0, 0.0), x_axis: Point = vec2(1.0, 0.0) }

pub fn Placement.apply(self, point: Point) -> Point {
  @origin + @x_axis * point.x + @x_axis.perpendicular() * point.y
}

pub fn Placement.then(self, next: Placement) -> Placement {
  Placement { origin: next.apply(@origin), x_axis: next.apply(@x_axis) - next.origin }
}

// Returns the placement that lays a segment on another of the same length.
pub fn Placement.aligning(segment: Segment, target: Segment) -> Placement {
  from = segment.direction()
  to = target.direction()
  x_axis = vec2(from.dot(to), from.cross(to))
  Placement { origin: target.from - segment.from.rotate(x_axis), x_axis }
}
