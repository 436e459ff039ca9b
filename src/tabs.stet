// Gives each seam of a net one glue tab. Lengths are in millimeters.
import math { pi }
import ./geometry { Point, Segment }
import ./net { Net, Seam, is_folded }
import ./solid { Edge, has_edge, meet }

// The outline starts at the start of the edge, and goes around the outside to the edge's end.
pub data Tab { edge: Edge, outline: List<Point> }

// A seam has no room for a tab that scissors could cut.
pub type NoRoom {}

pub const min_depth = 1.0

// The fractions of its full slope that each end of a tab may have, to fit in a narrow gap.
const tapers = [1.0, 0.8, 0.6, 0.45, 0.3, 0.2, 0.1]

// A tab needs room for one that's this much steeper and deeper, so that scissors can get around it.
const clearance = 1.15

// Wherever two edges meet, they have one tab between them if they're cut apart, and none if not.
pub spec fn glue_each_seam_once(tabs: [Tab], net: Net) -> Bool {
  every one: Edge, other: Edge {
    if meet(net.solid, one, other) {
      count_on(tabs, one, other) == if is_folded(net, one.face, other.face) { 0 } else { 1 }
    }
  }
}

spec fn count_on(tabs: [Tab], one: Edge, other: Edge) -> Int {
  tabs.count(tab => tab.edge == one or tab.edge == other)
}

// The tab's base is one of the solid's edges, just where this net has it.
pub spec fn is_attached(tab: Tab, net: Net) -> Bool {
  has_edge(net.solid, tab.edge)
    and tab.outline.size == 4
    and net.line(tab.edge) returns _
    and identical(net.line(tab.edge), Segment { from: tab.outline[0], to: tab.outline[3] })
}

pub fn place(net: Net, max_depth: F64) -> List<Tab> {
  claim if succeeds { glue_each_seam_once(result, net) }
  claim if succeeds {
    every tab in result { is_attached(tab, net) }
  }

  seams = net.seams()
  var tabs = List<Tab>(), taken = net.outlines()
  for at, seam in seams {
    // Two edges that meet have a tab for each time that they've been listed, in either order.
    invariant every one: Edge, other: Edge {
      if meet(net.solid, one, other) {
        count_on(tabs, one, other)
          == seams[..at].count_of(Seam { one, other })
            + seams[..at].count_of(Seam { one: other, other: one })
      }
    }

    prove meet(net.solid, seam.one, seam.other)
    tab = best_tab(net, seam, max_depth, taken) else fail NoRoom {}
    taken.push(tab.outline)
    tabs.push(tab)
  }

  tabs
}

// A seam's first edge is on one of the solid's sides. It gets the tab unless the other has far more
// room, since the ends are easiest to glue on if they have no tabs of their own.
fn best_tab(net: Net, seam: Seam, max_depth: F64, taken: [List<Point>]) -> Tab? {
  proved require has_edge(net.solid, seam.one) and has_edge(net.solid, seam.other)
  claim if result is some(tab) {
    (tab.edge == seam.one or tab.edge == seam.other) and is_attached(tab, net)
  }

  fallback = largest_tab(net, seam.other, max_depth, taken)
  preferred = largest_tab(net, seam.one, max_depth, taken) else return fallback
  is_cramped = fallback is some(other)
    and geometry.area(other.outline) > 1.5 * geometry.area(preferred.outline)
  if is_cramped { fallback } else { preferred }
}

fn largest_tab(net: Net, edge: Edge, max_depth: F64, taken: [List<Point>]) -> Tab? {
  proved require has_edge(net.solid, edge)
  claim if result is some(tab) { tab.edge == edge and is_attached(tab, net) }

  base = net.line(edge)
  shapes = shapes_behind(net, net.solid.across(edge), max_depth)
    .sorted_by(shape => -geometry.area(shape.outline(base)))
  shape = try shapes.first_where(shape => {
    needed = shape.with_clearance().outline(base)
    not taken.any(other => geometry.overlap(needed, other))
  })

  Tab { edge, outline: shape.outline(base) }
}

// A trapezoid. Each of its ends takes a `run` along the base to reach the full depth.
data Shape { depth: F64, start_run: F64, end_run: F64 }

fn Shape.with_clearance(self) -> Shape { Shape { ..self, depth: @depth * clearance } }

fn Shape.outline(self, base: Segment) -> List<Point> {
  rise = base.outward() * @depth
  along = base.direction()
  [base.from, base.from + along * @start_run + rise, base.to - along * @end_run + rise, base.to]
}

// Returns the shapes that can be glued behind this edge. They stop at the middle of its face, and
// take at most half of each corner, so tabs don't run into each other inside the solid.
fn shapes_behind(net: Net, edge: Edge, max_depth: F64) -> List<Shape> {
  face = net.outline(edge.face)
  base = net.line(edge)
  full_depth = min(max_depth, base.inset(geometry.center(face)))
  half_corner = pi / 2.0 - pi / F64(face.size)
  full_slope = min(half_corner, pi / 3.0).tan()
  var shapes = List<Shape>()
  for start_taper in tapers {
    for end_taper in tapers {
      start_slope = full_slope * start_taper
      end_slope = full_slope * end_taper

      // At this depth, the two ends would meet in a point.
      peak = base.length() / (1.0 / start_slope + 1.0 / end_slope)
      depth = min(full_depth, 0.8 * peak)
      if depth >= min_depth {
        shapes.push(Shape { depth, start_run: depth / start_slope, end_run: depth / end_slope })
      }
    }
  }

  shapes
}
