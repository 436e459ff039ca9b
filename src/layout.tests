import ./samples { Sample }

// Returns a layout on A4 whose net is stretched to within `border` of the margins.
pub fn cramped(solid: Solid, border: F64) -> Layout {
  stretched = arrange(solid, :a4).net.fitted(Paper.a4.drawing_area().shrunk(border))
  Layout { paper: :a4, net: stretched, tabs: tabs.place(stretched, border) }
}

test "a cube on A4 is 6 cm wide" {
  expect (arrange(:box(6, 6, 6), :a4).net.cell_size() - 10.0).abs() < 1e-9
}

test "a box is as large whichever way round it's given" {
  size = arrange(:box(2, 5, 11), :a4).net.cell_size()
  other = each(Solid.box(5, 2, 11), Solid.box(11, 5, 2), Solid.box(2, 11, 5))
  expect (arrange(other, :a4).net.cell_size() - size).abs() < 1e-9
}

test "faces and tabs keep clear of the margins and the heading" (sample: Sample, paper: Paper) {
  layout = arrange(sample.solid(), paper)
  for outline in layout.net.outlines() + layout.tabs.map(tab => tab.outline) {
    expect outline.all(corner => paper.drawing_area().contains(corner))
  }
}

test "nothing overlaps on a prism with very many sides" {
  layout = arrange(:prism(each(13..=50), 2, each(1, 60)), :a0)
  pieces = layout.net.outlines() + layout.tabs.map(tab => tab.outline)
  for at, piece in pieces {
    expect not pieces[..at].any(other => geometry.overlap(piece, other))
  }
}

test "what can't be printed or cut is refused" {
  huge = Int.max_value()
  expect arrange(:box(huge, huge, huge), :a0) fails :tiny_cells
  expect arrange(:prism(huge, 1, 1), :a0) fails :tiny_cells
  expect arrange(:box(1, 1, 200), :a4) fails :tiny_cells
  expect arrange(:box(31, 31, 31), :a4) fails :tiny_cells
  expect arrange(:box(31, 31, 31), :a3).tabs.size == 7
  expect arrange(:prism(60, 1, 1), :a4) fails :thin_tabs
}
