import ./samples { Sample }

test "the scissors go around once, and every face and tab hangs on a fold" (sample: Sample) {
  sides = sample.solid().side_count()
  guides = guides_for(layout.arrange(sample.solid(), :a4))
  expect guides.folds.size == (sides + 1) + (2 * sides - 1)

  var left = copy guides.cuts, scissors = guides.cuts[0].from
  while left.find_where(cut => (cut.from - scissors).length() < 1e-6) is some(next) {
    scissors = left.swap_remove(next).to
  }

  expect left.is_empty()
  expect (scissors - guides.cuts[0].from).length() < 1e-6
}
