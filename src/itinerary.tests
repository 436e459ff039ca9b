import ./kit { Recipe }
import ./layout
import ./turning

fn itinerary_for(solid: Solid, seed: Int) -> Itinerary {
  describe(solid, doors_of(kit.maze_for(layout.arrange(solid, :a4).net, u64(seed))))
}

test "a cube of six cells has ten routes, if mirror images count as two" {
  expect Set.of(List.filled_by(200, seed => itinerary_for(:box(1, 1, 1), seed))).size == 10
}

// These are small enough that some of their routes are alike. A prism with four sides turns as a
// box does.
test "itineraries are equal just when the built solids can be turned to match" {
  set_time_limit(120s)
  solid = each(
    Solid.box(1, 1, 1),
    :box(2, 2, 2),
    :box(3, 3, 3),
    :box(1, 1, 2),
    :box(1, 2, 1),
    :box(2, 1, 1),
    :box(2, 1, 2),
    :box(1, 2, 3),
    :prism(3, 1, 1),
    :prism(3, 2, 2),
    :prism(4, 1, 1),
    :prism(4, 2, 1),
    :prism(5, 1, 2),
    :prism(6, 1, 1),
    :prism(8, 1, 1),
  )
  itineraries = List.filled_by(60, seed => itinerary_for(solid, seed))
  built = List.filled_by(60, seed => {
    pages = kit.make(Recipe { solid, paper: :a4, seed: u64(seed) })
    turning.build(pages.sheet, pages.key)
  })

  expect 1 < Set.of(itineraries).size < 60
  for seed in 0..60 {
    for other in 0..seed {
      expect (itineraries[seed] == itineraries[other])
        == turning.are_alike(built[seed], built[other])
    }
  }
}
