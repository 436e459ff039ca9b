// Finds room on the key for the letters that match up the two sides of a seam. Lengths are in
// millimeters.
import math { tau }
import ./geometry { Bounds, Point, Segment }

// Each letter is printed on a disk, which is this large if there's room.
const full_radius = 2.8

// An open wall on a seam, where the route leaves the net and where it comes back.
pub data Crossing { exit: Segment, entrance: Segment }

// `crossing` counts along the route from 0, and `door` is its exit or its entrance.
pub data Label { crossing: Int, door: Segment, center: Point, radius: F64 }

pub fn Label.pointer(self) -> Segment { Segment { from: @door.middle(), to: @center } }

// On a disk under 2.5 mm wide, a letter is hard to read.
pub fn Label.is_small(self) -> Bool { 2.0 * @radius < 2.5 }

// Returns A to Z, and then AA, AB and so on.
pub fn name(crossing: Int) -> Text {
  last = "{Char(u8(Int('A') + crossing % 26))}"
  if crossing < 26 { last } else { name(crossing / 26 - 1) + last }
}

// The labels come in pairs, for the exit and the entrance of each crossing in turn.
pub spec fn mark_in_order(labels: [Label], crossings: [Crossing]) -> Bool {
  labels.size == 2 * crossings.size and every at, doors in crossings {
    marks(labels[2 * at], at, doors.exit) and marks(labels[2 * at + 1], at, doors.entrance)
  }
}

spec fn marks(label: Label, crossing: Int, door: Segment) -> Bool {
  label.crossing == crossing
    and identical(label.door, door)
    and identical(label.pointer().from, door.middle())
}

spec fn none_is_smaller(labels: [Label], before: [Label]) -> Bool {
  labels.size == before.size
    and every at, label in labels { not (label.radius < before[at].radius) }
}

// What's on the page already: the outlines of the faces, and of the cells that the route takes.
pub data Backdrop { area: Bounds, faces: List<List<Point>>, route: List<List<Point>> }

// Returns two labels for each crossing. They're near their doors, and off the route and each other.
// No pointer touches another letter's disk or pointer. Only those that lack room are shrunk.
pub fn place(crossings: [Crossing], backdrop: Backdrop) -> List<Label> {
  claim mark_in_order(result, crossings)

  (radius, labels) = place_at_largest_size(crossings, backdrop)
  grown(labels, radii_above(radius), crossings, backdrop)
}

fn next_smaller(radius: F64) -> F64 { 0.8 * radius }

// Returns the sizes that a label of this one could grow to, from the smallest up.
fn radii_above(radius: F64) -> List<F64> {
  var radii = List<F64>(), larger = full_radius
  while larger > radius {
    radii.push(larger)
    larger = next_smaller(larger)
  }

  radii.reversed()
}

// Returns the largest radius at which all of the labels fit, and the labels at that size.
fn place_at_largest_size(crossings: [Crossing], backdrop: Backdrop) -> (F64, List<Label>) {
  claim mark_in_order(result.1, crossings)

  // This ends, since a disk that's small enough fits just outside its door.
  var radius = full_radius
  loop {
    if place_at_size(crossings, backdrop, radius) is some(labels) { return (radius, labels) }
    radius = next_smaller(radius)
  }
}

fn place_at_size(crossings: [Crossing], backdrop: Backdrop, radius: F64) -> List<Label>? {
  claim if result is some(labels) { mark_in_order(labels, crossings) }

  var labels = List<Label>()
  for crossing, doors in crossings {
    exit = Request { crossing, door: doors.exit, radius }
    entrance = Request { crossing, door: doors.entrance, radius }
    labels.push(try find_room(exit, labels, crossings, backdrop))
    labels.push(try find_room(entrance, labels, crossings, backdrop))
  }

  labels
}

// Gives each label the largest of these radii that it has room for. They all try one size before
// any tries the next, so that a large disk doesn't take the room that a small one needs.
fn grown(placed: [Label], radii: [F64], crossings: [Crossing], backdrop: Backdrop) -> List<Label> {
  proved require mark_in_order(placed, crossings)
  claim mark_in_order(result, crossings)
  claim none_is_smaller(result, placed)

  // A label that moves may leave room for one that has had its turn.
  var labels = copy placed, has_moved = true
  while has_moved {
    has_moved = false
    for radius in radii {
      for at in 0..labels.size {
        label = labels[at]
        if not (label.radius < radius) { continue }
        larger = Request { crossing: label.crossing, door: label.door, radius }
        others = labels[..at] + labels[at + 1..]
        labels[at] = find_room(larger, others, crossings, backdrop) else continue
        has_moved = true
      }
    }
  }

  labels
}

// A label that has no place yet.
data Request { crossing: Int, door: Segment, radius: F64 }

// What a disk has to stay off, how far to look from its door, and how far to turn from straight
// ahead.
data Search { obstacles: [List<Point>], max_distance: F64, max_turn: F64 }

// A label goes in front of its door and off the net. If the door opens on too narrow a gap for
// that, it goes on a face, where it only hides dead ends.
fn find_room(
  request: Request,
  others: [Label],
  crossings: [Crossing],
  backdrop: Backdrop,
) -> Label? {
  Request { crossing, door, radius } = request
  in_front = Search {
    obstacles: backdrop.faces,
    max_distance: door.length() + 4.0 * radius,
    max_turn: tau / 4.0,
  }

  all_around = Search {
    obstacles: backdrop.route,
    max_distance: 2.0 * door.length() + 20.0 * radius,
    max_turn: tau / 2.0,
  }

  for search in [in_front, all_around] {
    space = Space(request, search, others, crossings, backdrop.area)
    center = space.nearest_spot(search) else continue
    return Label { crossing, door, center, radius }
  }

  none
}

// Returns how far things have to stay from a label of this radius.
fn gap_for(radius: F64) -> F64 { 0.3 * radius }

// Returns how far an obstacle has to stay from the center of a label of this radius.
fn clearance_for(radius: F64) -> F64 { radius + gap_for(radius) }

// All that could be in one label's way.
type Space {
  request: Request,
  centers: Bounds,
  obstacles: List<List<Point>>,
  neighbors: List<Label>,
  crossings: [Crossing],
}

// Leaves out what the search can't reach. The nearest labels are the likeliest to be in the way, so
// they come first.
fn Space.new(
  request: Request,
  search: Search,
  others: [Label],
  crossings: [Crossing],
  area: Bounds,
) -> Space {
  start = request.door.middle()
  obstacle_reach = search.max_distance + clearance_for(request.radius)
  label_reach = search.max_distance + 2.0 * full_radius + gap_for(full_radius)
  Space {
    request,
    centers: area.shrunk(request.radius),
    obstacles: search.obstacles.filter(each => is_near(each, start, obstacle_reach)),
    neighbors: others
      .filter(label => label.pointer().distance_to(start) < label_reach)
      .sorted_by(label => label.pointer().distance_to(start)),
    crossings,
  }
}

// Searches widening arcs around the door, a stride apart.
fn Space.nearest_spot(self, search: Search) -> Point? {
  stride = @request.radius / 3.0
  var distance = @request.radius + 2.0 * stride
  while distance < search.max_distance {
    if @spot_on_arc(distance, stride, search.max_turn) is some(center) { return center }
    distance += stride
  }

  none
}

// Walks the arc at this distance from the door, from straight ahead out to both sides.
fn Space.spot_on_arc(self, distance: F64, stride: F64, max_turn: F64) -> Point? {
  start = @request.door.middle()
  ahead = @request.door.outward()
  var angle = 0.0
  while angle < max_turn {
    for turn in [angle, -angle] {
      center = start + ahead.rotate(geometry.heading(turn)) * distance
      if @is_free(center) { return center }
    }

    angle += stride / distance
  }

  none
}

fn Space.is_free(self, center: Point) -> Bool {
  Request { crossing, door, radius } = @request
  label = Label { crossing, door, center, radius }
  @centers.contains(center)
    and @neighbors.all(other => label.stands_apart(other))
    and not @obstacles.any(each => is_near(each, center, clearance_for(radius)))
    and label.misses_other_doors(@crossings)
}

// Beyond a corner, this may also be true of a point that's a little further away.
fn is_near(polygon: [Point], point: Point, distance: F64) -> Bool {
  for corner in 0..polygon.size {
    if geometry.side(polygon, corner).inset(point) < -distance { return false }
  }

  true
}

fn Label.misses_other_doors(self, crossings: [Crossing]) -> Bool {
  pointer = @pointer()
  for other, doors in crossings {
    nearest =
      min(pointer.distance_to(doors.exit.middle()), pointer.distance_to(doors.entrance.middle()))
    if other != @crossing and nearest < gap_for(@radius) { return false }
  }

  true
}

// Within one crossing, only the disks have to be apart.
fn Label.stands_apart(self, other: Label) -> Bool {
  gap = gap_for(max(@radius, other.radius))
  if (other.center - @center).length() <= @radius + other.radius + gap { return false }
  if other.crossing == @crossing { return true }

  // Two pointers can cross even if all four of their ends are clear.
  ours = @pointer()
  theirs = other.pointer()
  ours.distance_to(other.center) >= other.radius + gap
    and theirs.distance_to(@center) >= @radius + gap
    and min(ours.distance_to(theirs.from), theirs.distance_to(ours.from)) >= gap
    and not ours.crosses(theirs)
}
