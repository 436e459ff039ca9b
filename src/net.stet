// Unfolds a solid into a net: one flat piece, whose faces are joined by folds.
import vectors { vec2 }
import ./geometry { Bounds, Placement, Point, Segment }
import ./solid { Edge, Solid, meet }

// Two edges that are apart on the net, and are glued together.
pub data Seam { one: Edge, other: Edge }

pub type Net {
  pub readonly solid: Solid,
  placements: List<Placement>,  // from each face's own coordinates to the net's
  folds: Set<(Int, Int)>,       // the pairs of faces that stay joined, in both orders
}
  claim every face: Int, other: Int { @folds.has((face, other)) == @folds.has((other, face)) }

// Returns the nets that are worth trying on a page. Strips suit tall solids and flowers flat ones.
pub fn unfoldings(solid: Solid) -> List<Net> {
  claim every net in result { net.solid == solid }

  // With four sides, the solid can stand on any of its three kinds of face.
  bases: List<Int> = if solid.side_count() == 4 { [solid.bottom(), 0, 1] } else { [solid.bottom()] }
  var nets = List<Net>()
  for base in bases {
    ring = solid.edges(base).map(edge => solid.across(edge))
    for first in 0..2 {
      feet = ring[first..] + ring[..first]
      nets.push(strip(solid, feet))
      nets.push(flower(solid, feet))
    }
  }

  nets
}

// Lays the faces around the base in a row, with the base and the lid on the middle one. `feet` has
// the edge by which each of those faces stands on the base.
fn strip(solid: Solid, feet: [Edge]) -> Net {
  claim result.solid == solid

  var net = Net(solid)
  for foot in feet[..feet.size - 1] { net.unfold(turned(foot, 3)) }
  middle = feet[feet.size / 2]
  net.unfold(middle)
  net.unfold(turned(middle, 2))
  net
}

// Spreads those faces around the base like petals, with the lid on the tip of the first.
fn flower(solid: Solid, feet: [Edge]) -> Net {
  claim result.solid == solid

  var net = Net(solid)
  net.unfold(feet[0])
  net.unfold(turned(feet[0], 2))
  for foot in feet[1..] { net.unfold(solid.across(foot)) }
  net
}

// Returns a later edge of the same rectangle.
fn turned(edge: Edge, corners: Int) -> Edge { Edge { ..edge, index: (edge.index + corners) % 4 } }

// Every face starts at the origin, where the first one stays.
fn Net.new(solid: Solid) -> Net {
  Net { solid, placements: List.filled(solid.face_count(), Placement {}), folds: Set() }
}

// Lays down the face that's beyond an edge of a face that's already in place.
fn Net.unfold(edit self, fold: Edge) {
  other = @solid.across(fold)
  line = @line(fold)
  own_line = geometry.side(@solid.outline(other.face), other.index)
  @placements[other.face] = Placement.aligning(own_line, Segment { from: line.to, to: line.from })
  @folds.add((fold.face, other.face))
  @folds.add((other.face, fold.face))
}

// Returns where a point of a face is on the net.
pub fn Net.locate(self, face: Int, point: Point) -> Point { @placements[face].apply(point) }

pub fn Net.outline(self, face: Int) -> List<Point> {
  @solid.outline(face).map(corner => @locate(face, corner))
}

pub fn Net.outlines(self) -> List<List<Point>> {
  List.filled_by(@solid.face_count(), face => @outline(face))
}

pub fn Net.line(self, edge: Edge) -> Segment { geometry.side(@outline(edge.face), edge.index) }

// Returns the length on the net of one cell along an edge.
pub fn Net.cell_size(self) -> F64 { @placements[0].x_axis.length() }

// For two faces that touch on the solid, returns whether they're cut apart.
pub fn Net.is_cut(self, face: Int, other: Int) -> Bool {
  face != other and not @folds.has((face, other))
}

// The two edges meet on the solid, and are cut apart on the net. The one on the earlier face comes
// first, so there's just one way to name each seam.
pub spec fn is_seam(net: Net, one: Edge, other: Edge) -> Bool {
  meet(net.solid, one, other) and one.face < other.face and not is_folded(net, one.face, other.face)
}

pub spec fn is_folded(net: Net, face: Int, other: Int) -> Bool { net.folds.has((face, other)) }

spec fn comes_before(edge: Edge, face: Int, index: Int) -> Bool {
  edge.face < face or (edge.face == face and edge.index < index)
}

// The list has each of the net's seams once, and nothing else.
pub spec fn lists_seams(net: Net, seams: [Seam]) -> Bool {
  every seam: Seam {
    seams.count_of(seam) == if is_seam(net, seam.one, seam.other) { 1 } else { 0 }
  }
}

spec fn lists_seams_before(net: Net, seams: [Seam], face: Int, index: Int) -> Bool {
  every seam: Seam {
    seams.count_of(seam)
      == if is_seam(net, seam.one, seam.other) and comes_before(seam.one, face, index) {
        1
      } else {
        0
      }
  }
}

pub fn Net.seams(self) -> List<Seam> {
  claim lists_seams(self, result)

  var seams = List<Seam>()
  for face in 0..@solid.face_count() {
    invariant lists_seams_before(self, seams, face, 0)

    for index, one in @solid.edges(face) {
      invariant lists_seams_before(self, seams, face, index)

      other = @solid.across(one)
      if face < other.face and @is_cut(face, other.face) { seams.push(Seam { one, other }) }
    }
  }

  seams
}

pub fn Net.quarter_turned(self) -> Net { @moved(Placement { x_axis: vec2(0.0, 1.0) }) }

// Returns the net in the middle of a frame, as large as fits.
pub fn Net.fitted(self, frame: Bounds) -> Net {
  claim result.solid == @solid

  bounds = Bounds.around(@outlines().flat_map(outline => outline))
  scales = frame.extent() / bounds.extent()
  scale = min(scales.x, scales.y)
  @moved(Placement { origin: frame.center() - bounds.center() * scale, x_axis: vec2(scale, 0.0) })
}

fn Net.moved(self, move: Placement) -> Net {
  Net { ..self, placements: @placements.map(placement => placement.then(move)) }
}
