import random
import ./inspection
import ./tour

// No recipe is known whose key is too crowded, so this page has a border narrower than a disk. The
// seed has to be one whose route leaves the net at its far left or right.
test "letters that have to shrink still match, and come in order" {
  set_time_limit(120s)
  (border, radius) = each((2.5, 2.24), (1.5, 1.43))
  page = layout.cramped(:box(6, 6, 6), border)
  var rng = random.new(1)
  faces = tour.plan(page.net, edit rng)
  carved = maze.carve(page.net.solid, faces, edit rng)
  inspection.check_letters(draw(carved, page, "cramped"), radius)
}
