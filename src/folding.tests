// Folds a finished sheet up in three dimensions, with none of the program's code.
import math { tau }
import vectors { Vec3, vec3 }
import ./printout { Flat, depth_in, flat_slack, is_same_line, middle_of, sides, slot, touches }

pub type Spot = Vec3<F64>

// Each fold magnifies the rounding of the printed coordinates.
const folded_slack = 0.3

pub fn meets(one: Spot, other: Spot) -> Bool { (one - other).length() < folded_slack }

// Where the page's origin and axes end up, for one face.
data Pose {
  origin: Spot = vec3(0.0, 0.0, 0.0),
  x_axis: Spot = vec3(1.0, 0.0, 0.0),
  y_axis: Spot = vec3(0.0, 1.0, 0.0),
}

fn Pose.lift(self, point: Flat) -> Spot { @origin + @x_axis * point.x + @y_axis * point.y }

// Returns the pose of the paper that's beyond a crease.
fn Pose.creased(self, through: Flat, direction: Flat, angle: F64) -> Pose {
  pivot = @lift(through)
  axis = (@lift(direction) - @origin).normalize_or_zero()
  Pose {
    origin: pivot + turn(@origin - pivot, axis, angle),
    x_axis: turn(@x_axis, axis, angle),
    y_axis: turn(@y_axis, axis, angle),
  }
}

// This is Rodrigues' formula.
fn turn(arm: Spot, axis: Spot, angle: F64) -> Spot {
  cos = angle.cos()
  arm * cos + axis.cross(arm) * angle.sin() + axis * (axis.dot(arm) * (1.0 - cos))
}

// `low` and `high` are the corners of a rectangle around the face, which speeds up a search.
data Panel { low: Flat, high: Flat, pose: Pose }

pub type Model { pub readonly faces: List<List<Flat>>, panels: List<Panel> }

// Folds the sheet along each dotted line that lies between two faces.
pub fn fold(sheet: Str) -> Model {
  faces = printout.polygons(sheet, "faces")
  dotted = printout.lines(sheet, :dotted)
  var poses = Map<Int, Pose>(), waiting: List<(Int, Pose)> = [(0, Pose {})]
  while waiting.pop() is some((face, pose)) {
    poses[face] = pose
    for (from, to) in sides(faces[face]) {
      if not dotted.any(line => is_same_line(line, (from, to))) { continue }
      next = faces.find_where(
        other => sides(other).any(((a, b)) => touches(a, to) and touches(b, from))
      ) else continue
      if poses.has(next) { continue }
      are_sides = faces[face].size == 4 and faces[next].size == 4
      angle = tau / (if are_sides { F64(faces.size - 2) } else { 4.0 })
      direction = crease_direction(to - from, faces[face], faces[next])
      waiting.push((next, pose.creased((from + to) / 2, direction, angle)))
    }
  }

  panels = List.filled_by(faces.size, face => {
    (low, high) = printout.bounds(faces[face])
    Panel { low, high, pose: poses.get(face) else panic("the net isn't in one piece") }
  })

  Model { faces, panels }
}

// A crease is square to the line between its faces' middles. Rounding tilts the longer of the two
// less, which matters when a face that's nearly a meter long hangs on a crease of 2 mm.
fn crease_direction(crease: Flat, face: [Flat], next: [Flat]) -> Flat {
  other = (middle_of(next) - middle_of(face)).perpendicular()
  if other.length() > crease.length() { other } else { crease }
}

// Returns a face that has all of these points, if there is one.
pub fn Model.face_under(self, points: [Flat]) -> Int? {
  for face, panel in @panels {
    has_all = points.all(point => {
      panel.low.x - flat_slack < point.x < panel.high.x + flat_slack
        and panel.low.y - flat_slack < point.y < panel.high.y + flat_slack
        and depth_in(@faces[face], point) > -flat_slack
    })

    if has_all { return face }
  }

  none
}

fn Model.face_at(self, point: Flat) -> Int {
  @face_under([point]) else panic("a point is on no face")
}

pub fn Model.is_on_edge(self, point: Flat) -> Bool {
  depth_in(@faces[@face_at(point)], point) < flat_slack
}

// Returns where a point of the page ends up on the solid.
pub fn Model.lift(self, point: Flat) -> Spot { @panels[@face_at(point)].pose.lift(point) }

// Numbers the places on a solid. They're filed by the cubes of a grid, since a large maze has too
// many to compare them all.
pub type Places { pub readonly count: Int, by_cube: Map<(Int, Int, Int), List<(Spot, Int)>> }

pub fn Places.new() -> Places { Places { count: 0, by_cube: Map() } }

// Returns the number of the place that this spot meets, and adds one if it's new.
pub fn Places.number(edit self, spot: Spot) -> Int {
  for x in slot(spot.x - folded_slack)..=slot(spot.x + folded_slack) {
    for y in slot(spot.y - folded_slack)..=slot(spot.y + folded_slack) {
      for z in slot(spot.z - folded_slack)..=slot(spot.z + folded_slack) {
        nearby = @by_cube.get((x, y, z)) else continue
        if nearby.first_where(place => meets(place.0, spot)) is some(known) { return known.1 }
      }
    }
  }

  @by_cube.get_or_insert((slot(spot.x), slot(spot.y), slot(spot.z)), []).push((spot, @count))
  @count += 1
  @count - 1
}
