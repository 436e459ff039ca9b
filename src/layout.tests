import ./samples { Sample }

// Returns a layout on A4 whose net is stretched to within `border` of the margins.
pub fn cramped(solid: Solid, border: F64) -> Layout {
  stretched = arrange(solid, :a4).net.fitted(Paper.a4.drawing_area().shrunk(border))
  Layout { paper: :a4, net: stretched, tabs: tabs.place(stretched, border) }
}

test "a cube on A4 is 6 cm wide" {
  expect (arrange(:box(6, 6, 6), :a4).net.cell_size() - 10.0).abs() < 1e-9
}

test "a box is as large whichever way round it's given" {
  size = arrange(:box(2, 5, 11), :a4).net.cell_size()
  other = each(Solid.box(5, 2, 11), Solid.box(11, 5, 2), Solid.box(2, 11, 5))
  expect (arrange(other, :a4).net.cell_size() - size).abs() < 1e-9
}

test "faces and tabs keep clear of the margins and the heading" (sample: Sample, paper: Paper) {
  layout = arrange(sample.solid(), paper)
  for outline in layout.net.outlines() + layout.tabs.map(tab => tab.outline) {
    expect outline.all(corner => paper.drawing_area().contains(corner))
  }
}

test "nothing overlaps on a prism with very many sides" {
  layout = arrange(:prism(each(13..=50), 2, each(1, 60)), :a0)
  pieces = layout.net.outlines() + layout.tabs.map(tab => tab.outline)
  for at, piece in pieces {
    expect not pieces[..at].any(other => geometry.overlap(piece, other))
  }
}

test "what can't be printed or cut is refused" {
  huge = Int.max_value()
  expect arrange(:box(huge, huge, huge), :a0) fails :tiny_cells
  expect arrange(:prism(huge, 1, 1), :a0) fails :too_many_sides
  expect arrange(:prism(54, huge, 1), :a0) fails :tiny_cells
  expect arrange(:box(1, 1, 200), :a4) fails :tiny_cells
  expect arrange(:box(31, 31, 31), :a4) fails :tiny_cells
  expect arrange(:box(31, 31, 31), :a3).tabs.size == 7
  expect arrange(:prism(60, 1, 1), :a4) fails :too_many_sides
  for solid in [Solid.prism(32, 1, 1), :prism(10, 12, 1), :prism(24, 1, 60), :box(1, 99, 1)] {
    expect arrange(solid, :a4) fails :thin_tabs
  }
}

// This goes by the tabs themselves, and not by the limit that's given for sides.
test "54 is the most sides whose seams all have room for tabs" {
  set_time_limit(120s)
  expect arrange(:prism(54, 4, 6), :a0).tabs.size == 107
  solid = Solid.prism(each(55, 56, 80), each(1, 4), each(1, 6, 60))
  for unfolded in net.unfoldings(solid) {
    fitted = unfolded.fitted(Paper.a0.drawing_area())
    expect tabs.place(fitted, Paper.a0.tab_depth) fails tabs.NoRoom {}
  }
}
