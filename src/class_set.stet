// Makes a kit for each child in a class, with no two routes alike.
import ./itinerary { Itinerary }
import ./kit { Kit, Recipe }
import ./layout
import ./nameplate { Child }

const max_seeds = 1000

pub data Handout { child: Child, seed: u64, kit: Kit }

pub data OutOfSeeds { routes: Int, children: Int }

pub fn OutOfSeeds.message(self) -> LogLine {
  "found only {@routes} different routes for {@children} children, so choose more cells"
}

// Seeds are tried in order from the recipe's, so a child's maze doesn't depend on later names.
pub fn make(first: Recipe, names: [Text]) -> List<Handout> {
  page = layout.arrange(first.solid, first.paper)
  var handouts = List<Handout>(), taken = List<Itinerary>()
  for tried in 0..max_seeds {
    if handouts.size == names.size { break }

    seed = first.seed +% u64(tried)
    carved = kit.maze_for(page.net, seed)
    route = itinerary.describe(first.solid, itinerary.doors_of(carved))
    if taken.has(route) { continue }

    child = Child { number: handouts.size + 1, name: names[handouts.size] }
    pages = kit.draw(Recipe { ..first, seed }, page, carved, child)
    taken.push(route)
    handouts.push(Handout { child, seed, kit: pages })
  }

  if handouts.size < names.size {
    fail OutOfSeeds { routes: handouts.size, children: names.size }
  }

  handouts
}
