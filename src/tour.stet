// Chooses the order in which the route first reaches each face.
import random { Rng }
import ./net { Net }
import ./solid { Solid }

const candidates = 6

// Returns every face once, each next to the one before. Of a few such tours, this is the one that
// crosses the most seams, so that the maze is hard to solve until it's folded.
pub fn plan(net: Net, edit rng: Rng) -> List<Int> {
  claim every face in 0..net.solid.side_count() + 2 { result.has(face) }

  var best = random_tour(net.solid, edit rng)
  for _ in 1..candidates {
    tour = random_tour(net.solid, edit rng)
    if seams_crossed(net, tour) > seams_crossed(net, best) { best = tour }
  }

  best
}

// Goes around the sides. The top and the bottom touch them all, so they fit in any two gaps.
fn random_tour(solid: Solid, edit rng: Rng) -> List<Int> {
  claim every face in 0..solid.side_count() + 2 { result.has(face) }

  sides = solid.side_count()
  first = rng.below(sides)
  var tour = List.filled_by(sides, step => (first + step) % sides)

  // Each side is at its distance around from the first.
  prove every face in 0..sides { tour.has(face) } by {
    prove tour[if face >= first { face - first } else { face - first + sides }] == face
  }

  if rng.chance(0.5) { tour.reverse() }

  var ends = [solid.top(), solid.bottom()]
  rng.shuffle(edit ends)
  gaps = rng.sample(List.filled_by(sides + 1, gap => gap), 2).sorted()
  tour.insert(gaps[1], ends[1])
  prove tour.has(ends[1]) and every face in 0..sides { tour.has(face) }
  tour.insert(gaps[0], ends[0])
  tour
}

fn seams_crossed(net: Net, tour: [Int]) -> Int {
  var count = 0
  for at in 1..tour.size {
    if net.is_cut(tour[at - 1], tour[at]) { count += 1 }
  }

  count
}
