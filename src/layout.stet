// Chooses the net that makes the largest solid from one page. Lengths are in millimeters, from the
// page's top left corner.
import vectors { vec2 }
import ./geometry { Bounds }
import ./net { Net }
import ./solid { Solid }
import ./tabs { Tab }

pub table Paper | width: F64 | height: F64 | tab_depth: F64 {
  a4            | 210.0      | 297.0       | 8.0
  a3            | 297.0      | 420.0       | 10.0
  a2            | 420.0      | 594.0       | 12.0
  a1            | 594.0      | 841.0       | 16.0
  a0            | 841.0      | 1189.0      | 20.0
  letter        | 215.9      | 279.4       | 8.0
  tabloid       | 279.4      | 431.8       | 10.0
}

// Printers can't reach the edge of the paper.
pub const margin = 7.0
const heading_height = 16.0

// Below this, the walls would print too close together to follow.
const min_cell_size = 2.0

// With more, the gaps in a net are too sharp for any tab, however large the paper is.
const max_sides = 54

// Returns the part of the page that's inside the margins and below the heading.
pub fn Paper.drawing_area(self) -> Bounds {
  Bounds {
    low: vec2(margin, margin + heading_height),
    high: vec2(@width - margin, @height - margin),
  }
}

pub type Layout { pub readonly paper: Paper, pub readonly net: Net, pub readonly tabs: List<Tab> }
  claim tabs.glue_each_seam_once(@tabs, @net)
  claim every tab in @tabs { tabs.is_attached(tab, @net) }

pub type Misfit = tiny_cells | thin_tabs | too_many_sides

// Returns why this solid was refused, and what to choose instead.
pub fn Misfit.advice(self, solid: Solid) -> LogLine {
  match self {
    :tiny_cells => {
      remedy = with_larger_paper("fewer cells", solid)
      "the cells would be under {min_cell_size} mm wide, so choose {remedy}"
    }
    :thin_tabs => {
      remedy = with_larger_paper("a simpler solid", solid)
      "the glue tabs would be under {tabs.min_depth} mm deep, so choose {remedy}"
    }
    :too_many_sides =>
      "a prism can have at most {max_sides} sides, or its glue tabs would be too slender"
  }
}

// Adds larger paper as another thing to choose, but only if the largest would take the solid.
fn with_larger_paper(choice: LogLine, solid: Solid) -> LogLine {
  _ = arrange(solid, :a0) catch Misfit(_) { return choice }
  "{choice} or larger paper"
}

pub fn arrange(solid: Solid, paper: Paper) -> Layout {
  claim if succeeds { result.net.solid == solid and result.paper == paper }

  if solid.side_count() > max_sides { fail Misfit.too_many_sides }

  frame = paper.drawing_area().shrunk(paper.tab_depth)

  // This refuses a huge solid before any time or memory goes into it.
  if solid.surface_area() * min_cell_size * min_cell_size > frame.extent().x * frame.extent().y {
    fail Misfit.tiny_cells
  }

  // Sizes are compared in hundredths, so that rounding errors don't choose between equal nets.
  nets = net.unfoldings(solid)
    .flat_map(each => [each.fitted(frame), each.quarter_turned().fitted(frame)])
    .filter(each => each.cell_size() >= min_cell_size)
    .sorted_by(each => -(each.cell_size() * 100.0).round())
  if nets.is_empty() { fail Misfit.tiny_cells }

  for each in nets {
    placed = tabs.place(each, paper.tab_depth) catch tabs.NoRoom(_) { continue }
    return Layout { paper, net: each, tabs: placed }
  }

  fail Misfit.thin_tabs
}
