import ./samples { Sample }

test "a tour steps from face to face, misses none and crosses a seam" (sample: Sample, seed: u32) {
  solid = sample.solid()
  var rng = random.new(seed)
  for unfolded in net.unfoldings(solid) {
    tour = plan(unfolded, edit rng)
    expect tour.sorted() == List.filled_by(solid.face_count(), face => face)
    expect seams_crossed(unfolded, tour) > 0
    for at in 1..tour.size {
      expect solid.edges(tour[at - 1]).any(edge => solid.across(edge).face == tour[at])
    }
  }
}
