// Compares routes as two children would, by turning their built solids until they match. Like
// folding, this calls none of the program's code.
import vectors { vec3 }
import ./folding { Spot, meets }
import ./printout { sides }

// A built solid that's held one way: its corners, and where its route crosses each edge in turn.
data Hold { corners: List<Spot>, crossings: List<Spot> }

// There's a way to hold it for each edge of each face.
pub type Built { holds: List<Hold> }

pub fn build(sheet: Str, key: Str) -> Built {
  model = folding.fold(sheet)
  corners = model.faces.flat_map(face => face.map(corner => model.lift(corner)))

  // After a seam, a stroke begins where the last one ended.
  var crossings = List<Spot>()
  for at, stroke in printout.strokes(key, "snake") {
    for point in stroke[min(at, 1)..] {
      if model.is_on_edge(point) { crossings.push(model.lift(point)) }
    }
  }

  var holds = List<Hold>()
  for face in model.faces {
    for (from, to) in sides(face) {
      frame = [from, to, printout.middle_of(face)].map(point => model.lift(point))
      holds.push(Hold { corners: seen_in(frame, corners), crossings: seen_in(frame, crossings) })
    }
  }

  Built { holds }
}

// The frame's spots are the origin, one on the x axis, and one toward y. It's always right-handed,
// so nothing is mirrored.
fn seen_in(frame: [Spot], spots: [Spot]) -> List<Spot> {
  x = (frame[1] - frame[0]).normalize_or_zero()
  z = x.cross(frame[2] - frame[0]).normalize_or_zero()
  y = z.cross(x)
  spots.map(spot => spot - frame[0]).map(arm => vec3(arm.dot(x), arm.dot(y), arm.dot(z)))
}

pub fn are_alike(one: Built, other: Built) -> Bool {
  still = one.holds[0]
  other.holds.any(turned => {
    meet_in_order(still.crossings, turned.crossings)
      and still.corners.all(corner => turned.corners.any(spot => meets(corner, spot)))
  })
}

fn meet_in_order(one: [Spot], other: [Spot]) -> Bool {
  if one.size != other.size { return false }
  for at, spot in one {
    if not meets(spot, other[at]) { return false }
  }

  true
}
