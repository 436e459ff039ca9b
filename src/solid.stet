// The faces of a box or a prism, and which of their edges meet. Lengths are in cells.
//
// A solid with n sides has the faces 0..n around it, then its top, and then its bottom. Each face
// is seen from outside, so two edges that meet run in opposite directions.
import cli
import math { pi, tau }
import vectors { vec2 }
import ./geometry { Point }

pub type Length = Int where it >= 1, "must be at least 1"
pub type SideCount = Int where it >= 3, "must be at least 3"

pub type Solid =
  | box(width: Length, depth: Length, height: Length)       // a box, measured in cells
  | prism(sides: SideCount, width: Length, height: Length)  // a prism with equal sides, in cells

pub Solid is cli.Cli

// One face's edge, from its corner `index` to the next.
pub data Edge { face: Int, index: Int }

// The edges of each face around the solid.
const lower_edge = 0
const right_edge = 1
const upper_edge = 2
const left_edge = 3

pub fn Solid.side_count(self) -> SideCount {
  match self {
    :box(_, _, _) => 4
    :prism(sides, _, _) => sides
  }
}

pub fn Solid.top(self) -> Int { @side_count() }
pub fn Solid.bottom(self) -> Int { @side_count() + 1 }
pub fn Solid.face_count(self) -> Int { @side_count() + 2 }

pub fn Solid.edge_count(self, face: Int) -> Int {
  if face < @top() { 4 } else { @side_count() }
}

pub fn Solid.edges(self, face: Int) -> List<Edge> {
  List.filled_by(@edge_count(face), index => Edge { face, index })
}

pub fn Solid.length(self, edge: Edge) -> Length {
  is_side = edge.face < @top()
  is_upright = is_side and (edge.index == left_edge or edge.index == right_edge)
  position_around = if is_side { edge.face } else { edge.index }
  match self {
    :box(_, _, height) | :prism(_, _, height) if is_upright => height
    :box(width, depth, _) => if position_around % 2 == 0 { width } else { depth }
    :prism(_, width, _) => width
  }
}

// Returns the edge that this one meets on the folded solid.
pub fn Solid.across(self, edge: Edge) -> Edge {
  claim if has_edge(self, edge) {
    every other: Edge { meet(self, edge, other) == (other == result) }
  }

  sides = @side_count()
  if edge.face == @top() { return Edge { face: edge.index, index: upper_edge } }
  if edge.face == @bottom() {
    return Edge { face: from_below(edge.index, sides), index: lower_edge }
  }

  match edge.index {
    solid.lower_edge => Edge { face: @bottom(), index: from_below(edge.face, sides) }
    solid.upper_edge => Edge { face: @top(), index: edge.face }
    solid.right_edge => Edge { face: (edge.face + 1) % sides, index: left_edge }
    else => Edge { face: (edge.face - 1).floor_mod(sides), index: right_edge }
  }
}

// Seen from below, the sides go around in the opposite order.
fn from_below(position: Int, sides: Int) -> Int {
  if position == 0 { 0 } else { sides - position }
}

pub spec fn has_edge(solid: Solid, edge: Edge) -> Bool {
  0 <= edge.face < solid.side_count() + 2 and 0 <= edge.index < solid.edge_count(edge.face)
}

// The two edges come together when the solid is folded.
pub spec fn meet(solid: Solid, one: Edge, other: Edge) -> Bool {
  side_meets(solid.side_count(), one, other) or side_meets(solid.side_count(), other, one)
}

// A side meets the top above it, the bottom below it, and the next side on its right.
spec fn side_meets(sides: Int, side: Edge, other: Edge) -> Bool {
  0 <= side.face < sides and match side.index {
    solid.upper_edge => other.face == sides and other.index == side.face
    solid.lower_edge => other.face == sides + 1
      and other.index == (if side.face == 0 { 0 } else { sides - side.face })
    solid.right_edge => other.index == left_edge
      and other.face == (if side.face == sides - 1 { 0 } else { side.face + 1 })
    else => false
  }
}

// Every edge meets just one other, which is on another face and has as many cells along it.
pub proof fn edges_pair_up(solid: Solid, edge: Edge) {
  require has_edge(solid, edge)

  claim has_edge(solid, solid.across(edge))
  claim solid.across(edge).face != edge.face
  claim solid.across(solid.across(edge)) == edge
  claim solid.length(solid.across(edge)) == solid.length(edge)
}

// Returns a face's corners in its own coordinates, where edge 0 runs along x from the origin.
pub fn Solid.outline(self, face: Int) -> List<Point> {
  turn = tau / F64(@edge_count(face))
  var corners = List<Point>(), corner = vec2(0.0, 0.0)
  for edge in @edges(face) {
    corners.push(corner)
    corner += geometry.heading(turn * F64(edge.index)) * F64(@length(edge))
  }

  corners
}

// This builds nothing, so it can measure a solid that's far too large to make.
pub fn Solid.surface_area(self) -> F64 {
  match self {
    :box(width, depth, height) =>
      2.0 * (F64(width) * F64(depth) + (F64(width) + F64(depth)) * F64(height))
    :prism(sides, width, height) => {
      apothem = F64(width) / 2.0 / (pi / F64(sides)).tan()
      F64(sides) * F64(width) * (apothem + F64(height))
    }
  }
}
