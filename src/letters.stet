// Finds room on the key for the letters that match up the two sides of a seam. Lengths are in
// millimeters.
import math { tau }
import ./geometry { Bounds, Point, Segment }

// Each letter is printed on a disk, which is this large if there's room.
const full_radius = 2.8

// An open wall on a seam, where the route leaves the net and where it comes back.
pub data Crossing { exit: Segment, entrance: Segment }

// `crossing` counts along the route from 0, and `door` is the point that the label is for.
pub data Label { crossing: Int, door: Point, center: Point, radius: F64 }

// Returns A to Z, and then AA, AB and so on.
pub fn name(crossing: Int) -> Text {
  last = "{Char(u8(Int('A') + crossing % 26))}"
  if crossing < 26 { last } else { name(crossing / 26 - 1) + last }
}

// The labels come in pairs, for the exit and the entrance of each crossing in turn.
pub spec fn mark_in_order(labels: [Label], crossings: [Crossing]) -> Bool {
  labels.size == 2 * crossings.size and every at, doors in crossings {
    marks(labels[2 * at], at, doors.exit) and marks(labels[2 * at + 1], at, doors.entrance)
  }
}

spec fn marks(label: Label, crossing: Int, door: Segment) -> Bool {
  label.crossing == crossing and identical(label.door, door.middle())
}

// Returns two labels for each crossing. They're inside `area`, off the faces and off each other.
pub fn place(crossings: [Crossing], faces: [List<Point>], area: Bounds) -> List<Label> {
  claim mark_in_order(result, crossings)

  var radius = full_radius
  loop {
    if place_at_size(crossings, faces, area, radius) is some(labels) { return labels }
    radius *= 0.8
  }
}

fn place_at_size(
  crossings: [Crossing],
  faces: [List<Point>],
  area: Bounds,
  radius: F64,
) -> List<Label>? {
  claim if result is some(labels) { mark_in_order(labels, crossings) }

  var space = Space {
    radius,
    centers: area.shrunk(radius),
    faces: faces.map(face => geometry.sides(face)),
  }

  for crossing, doors in crossings {
    space.labels.push(try space.label_for(crossing, doors.exit))
    space.labels.push(try space.label_for(crossing, doors.entrance))
  }

  space.labels
}

type Space { radius: F64, centers: Bounds, faces: List<List<Segment>>, labels: List<Label> = [] }

fn Space.label_for(self, crossing: Int, door: Segment) -> Label? {
  Label { crossing, door: door.middle(), center: try @nearest_spot(door), radius: @radius }
}

fn Space.is_free(self, center: Point) -> Bool {
  gap = 0.3 * @radius
  @centers.contains(center)
    and @faces.all(sides => sides.any(side => side.inset(center) < -(@radius + gap)))
    and @labels.all(label => (label.center - center).length() > 2.0 * @radius + gap)
}

// Searches widening half circles outside the door, each from straight ahead out to both sides.
fn Space.nearest_spot(self, door: Segment) -> Point? {
  stride = @radius / 3.0
  var distance = @radius + 2.0 * stride
  while distance < @centers.extent().length() {
    var angle = 0.0
    while angle < tau / 4.0 {
      for turn in [angle, -angle] {
        center = door.middle() + door.outward().rotate(geometry.heading(turn)) * distance
        if @is_free(center) { return center }
      }

      angle += stride / distance
    }

    distance += stride
  }

  none
}
