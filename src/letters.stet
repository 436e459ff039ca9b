// Finds room on the key for the letters that match up the two sides of a seam. Lengths are in
// millimeters.
import math { tau }
import ./geometry { Bounds, Point, Segment }

// Each letter is printed on a disk, which is this large if there's room.
const full_radius = 2.8

// An open wall on a seam, where the route leaves the net and where it comes back.
pub data Crossing { exit: Segment, entrance: Segment }

// `crossing` counts along the route from 0, and `door` is the point that the label is for.
pub data Label { crossing: Int, door: Point, center: Point, radius: F64 }

pub fn Label.pointer(self) -> Segment { Segment { from: @door, to: @center } }

// On a disk under 2.5 mm wide, a letter is hard to read.
pub fn Label.is_small(self) -> Bool { 2.0 * @radius < 2.5 }

// Returns A to Z, and then AA, AB and so on.
pub fn name(crossing: Int) -> Text {
  last = "{Char(u8(Int('A') + crossing % 26))}"
  if crossing < 26 { last } else { name(crossing / 26 - 1) + last }
}

// The labels come in pairs, for the exit and the entrance of each crossing in turn.
pub spec fn mark_in_order(labels: [Label], crossings: [Crossing]) -> Bool {
  labels.size == 2 * crossings.size and every at, doors in crossings {
    marks(labels[2 * at], at, doors.exit) and marks(labels[2 * at + 1], at, doors.entrance)
  }
}

spec fn marks(label: Label, crossing: Int, door: Segment) -> Bool {
  label.crossing == crossing and identical(label.door, door.middle())
}

spec fn none_is_smaller(labels: [Label], before: [Label]) -> Bool {
  labels.size == before.size
    and every at, label in labels { not (label.radius < before[at].radius) }
}

// What's on the page already: the outlines of the faces, and of the cells that the route takes.
pub data Backdrop { area: Bounds, faces: List<List<Point>>, route: List<List<Point>> }

// Returns two labels for each crossing. They're near their doors, and off the route and each other.
// No pointer touches another letter's disk or pointer. Only those that lack room are shrunk.
pub fn place(crossings: [Crossing], backdrop: Backdrop) -> List<Label> {
  claim mark_in_order(result, crossings)

  // They start at the largest size at which all fit. This ends, since a disk that's small enough
  // fits just outside its door.
  var radius = full_radius, too_large = List<F64>()
  loop {
    if place_at_size(crossings, backdrop, radius) is some(labels) {
      return grown(labels, too_large.reversed(), crossings, backdrop)
    }

    too_large.push(radius)
    radius *= 0.8
  }
}

// Gives each label the largest of these radii that it has room for. They all try one size before
// any tries the next, so that a large disk doesn't take the room that a small one needs.
fn grown(placed: [Label], radii: [F64], crossings: [Crossing], backdrop: Backdrop) -> List<Label> {
  proved require mark_in_order(placed, crossings)
  claim mark_in_order(result, crossings)
  claim none_is_smaller(result, placed)

  // A label that moves may leave room for one that has had its turn.
  var labels = copy placed, has_moved = true
  while has_moved {
    has_moved = false
    for radius in radii {
      for at in 0..labels.size {
        if not (labels[at].radius < radius) { continue }
        others = labels[..at] + labels[at + 1..]
        space = Space { radius, centers: backdrop.area.shrunk(radius), crossings, labels: others }
        doors = crossings[at / 2]
        door = if at % 2 == 0 { doors.exit } else { doors.entrance }
        labels[at] = space.label_for(at / 2, door, backdrop) else continue
        has_moved = true
      }
    }
  }

  labels
}

fn place_at_size(crossings: [Crossing], backdrop: Backdrop, radius: F64) -> List<Label>? {
  claim if result is some(labels) { mark_in_order(labels, crossings) }

  var space = Space { radius, centers: backdrop.area.shrunk(radius), crossings }
  for crossing, doors in crossings {
    space.labels.push(try space.label_for(crossing, doors.exit, backdrop))
    space.labels.push(try space.label_for(crossing, doors.entrance, backdrop))
  }

  space.labels
}

type Space { radius: F64, centers: Bounds, crossings: [Crossing], labels: List<Label> = [] }

// Returns how far things have to stay from a label of this radius.
fn gap_for(radius: F64) -> F64 { 0.3 * radius }

// How far to look from a door, and how far to turn from straight ahead.
data Search { max_distance: F64, max_turn: F64 }

// A label goes in front of its door and off the net. If the door opens on too narrow a gap for
// that, it goes on a face, where it only hides dead ends.
fn Space.label_for(self, crossing: Int, door: Segment, backdrop: Backdrop) -> Label? {
  in_front = Search { max_distance: door.length() + 4.0 * @radius, max_turn: tau / 4.0 }
  all_around = Search { max_distance: 2.0 * door.length() + 20.0 * @radius, max_turn: tau / 2.0 }
  center = @nearest_spot(crossing, door, backdrop.faces, in_front)
    else @nearest_spot(crossing, door, backdrop.route, all_around)
  Label { crossing, door: door.middle(), center: try center, radius: @radius }
}

// Searches widening arcs around the door, each from straight ahead out to both sides.
fn Space.nearest_spot(
  self,
  crossing: Int,
  door: Segment,
  obstacles: [List<Point>],
  search: Search,
) -> Point? {
  Search { max_distance, max_turn } = search
  clearance = @radius + gap_for(@radius)
  nearby = obstacles.filter(each => is_near(each, door.middle(), max_distance + clearance))

  // Only labels within reach can be in the way. The nearest are the likeliest, so they come first.
  reach = max_distance + 2.0 * full_radius + gap_for(full_radius)
  neighbors = @labels
    .filter(label => label.pointer().distance_to(door.middle()) < reach)
    .sorted_by(label => label.pointer().distance_to(door.middle()))
  stride = @radius / 3.0
  var distance = @radius + 2.0 * stride
  while distance < max_distance {
    var angle = 0.0
    while angle < max_turn {
      for turn in [angle, -angle] {
        center = door.middle() + door.outward().rotate(geometry.heading(turn)) * distance
        pointer = Segment { from: door.middle(), to: center }
        is_free = @centers.contains(center)
          and neighbors.all(label => @stands_apart(crossing, pointer, label))
          and not nearby.any(each => is_near(each, center, clearance))
          and @misses_other_doors(crossing, pointer)
        if is_free { return center }
      }

      angle += stride / distance
    }

    distance += stride
  }

  none
}

// Beyond a corner, this may also be true of a point that's a little further away.
fn is_near(polygon: [Point], point: Point, distance: F64) -> Bool {
  for corner in 0..polygon.size {
    if geometry.side(polygon, corner).inset(point) < -distance { return false }
  }

  true
}

fn Space.misses_other_doors(self, crossing: Int, pointer: Segment) -> Bool {
  for other, doors in @crossings {
    nearest =
      min(pointer.distance_to(doors.exit.middle()), pointer.distance_to(doors.entrance.middle()))
    if other != crossing and nearest < gap_for(@radius) { return false }
  }

  true
}

// Returns whether a label with this pointer keeps away from another. Within one crossing, only the
// disks have to be apart.
fn Space.stands_apart(self, crossing: Int, pointer: Segment, label: Label) -> Bool {
  gap = gap_for(max(@radius, label.radius))
  other = label.pointer()
  if (other.to - pointer.to).length() <= @radius + label.radius + gap { return false }
  if label.crossing == crossing { return true }

  pointer.distance_to(other.to) >= label.radius + gap
    and other.distance_to(pointer.to) >= @radius + gap
    and min(pointer.distance_to(other.from), other.distance_to(pointer.from)) >= gap
    and not geometry.overlap([pointer.from, pointer.to], [other.from, other.to])
}
