import random
import ./inspection
import ./tour

// This page has a border narrower than a disk. The seed has to be one whose route leaves the net at
// its far left or right.
test "letters with no room in the border move and stay full size, and still match in order" {
  set_time_limit(120s)
  border = each(2.5, 1.5)
  cramped = layout.cramped(:box(6, 6, 6), border)
  var rng = random.new(1)
  faces = tour.plan(cramped.net, edit rng)
  carved = maze.carve(cramped.net.solid, faces, edit rng)
  drawn = draw(carved, cramped, "cramped").page
  inspection.check_letters(drawn)
  inspection.check_pointers(drawn)
  inspection.check_full_size_letters(drawn)
}
