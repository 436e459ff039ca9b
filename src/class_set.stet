// Makes a kit for each child in a class, with no two routes alike.
import ./itinerary { Door, Itinerary, is_trail, turns_into }
import ./kit { Kit, Recipe }
import ./layout { Layout }
import ./nameplate { Child }
import ./solid { Edge, Solid }

const max_seeds = 1000

pub data Handout { child: Child, seed: u64, doors: List<Door>, kit: Kit }

pub data OutOfSeeds { routes: Int, children: Int }

pub fn OutOfSeeds.message(self) -> LogLine {
  "found only {@routes} different routes for {@children} children, so choose more cells"
}

pub fn make(first: Recipe, names: [Text]) -> List<Handout> {
  hand_out(first, layout.arrange(first.solid, first.paper), names)
}

// Seeds are tried in order from the recipe's, so a child's maze doesn't depend on later names.
fn hand_out(first: Recipe, page: Layout, names: [Text]) -> List<Handout> {
  proved require page.net.solid == first.solid and page.paper == first.paper
  claim if succeeds { result.size == names.size and follows_list(result, names) }
  claim if succeeds {
    every own in result { shows_its_seed(own, first, page) }
  }

  claim if succeeds { are_unalike(first.solid, result) }

  var handouts = List<Handout>(), taken = List<Itinerary>()
  for tried in 0..max_seeds {
    // The itineraries all differ, and no turn changes one, so no two routes are alike.
    invariant has_each_route_once(taken, first.solid, handouts)

    if handouts.size == names.size { break }

    seed = first.seed +% u64(tried)
    carved = kit.maze_for(page.net, seed)
    doors = itinerary.doors_of(carved)
    route = itinerary.describe(first.solid, doors)
    if taken.has(route) { continue }

    child = Child { number: handouts.size + 1, name: names[handouts.size] }
    pages = kit.draw(Recipe { ..first, seed }, page, carved, child)
    taken.push(route)
    handouts.push(Handout { child, seed, doors, kit: pages })
  }

  if handouts.size < names.size {
    fail OutOfSeeds { routes: handouts.size, children: names.size }
  }

  proof no_turn_matches(taken, first.solid, handouts)
  handouts
}

spec fn follows_list(handouts: [Handout], names: [Text]) -> Bool {
  handouts.size <= names.size
    and every at, own in handouts { own.child.number == at + 1 and own.child.name == names[at] }
}

// The pages and the doors are those of the maze that a single run with this seed carves.
spec fn shows_its_seed(own: Handout, first: Recipe, page: Layout) -> Bool {
  if not (kit.maze_for(page.net, own.seed) returns _) { return false }
  carved = kit.maze_for(page.net, own.seed)
  recipe = Recipe { ..first, seed: own.seed }
  itinerary.doors_of(carved) returns _
    and own.doors == itinerary.doors_of(carved)
    and kit.draw(recipe, page, carved, own.child) returns _
    and identical(own.kit, kit.draw(recipe, page, carved, own.child))
}

// No child can turn their solid so that its route is another's.
spec fn are_unalike(solid: Solid, handouts: [Handout]) -> Bool {
  every one: Int, other: Int, turn: List<Edge> {
    if 0 <= one < handouts.size and 0 <= other < handouts.size and one != other {
      not turns_into(solid, turn, handouts[one].doors, handouts[other].doors)
    }
  }
}

spec fn has_each_route_once(taken: [Itinerary], solid: Solid, handouts: [Handout]) -> Bool {
  taken.size == handouts.size and every at, own in handouts {
    is_trail(solid, own.doors)
      and itinerary.describe(solid, own.doors) returns _
      and taken[at] == itinerary.describe(solid, own.doors)
      and every earlier in 0..at { taken[earlier] != taken[at] }
  }
}

proof fn no_turn_matches(taken: [Itinerary], solid: Solid, handouts: [Handout]) {
  require has_each_route_once(taken, solid, handouts)
  claim are_unalike(solid, handouts)

  prove every one: Int, other: Int, turn: List<Edge> {
    if 0 <= one < handouts.size
        and 0 <= other < handouts.size
        and turns_into(solid, turn, handouts[one].doors, handouts[other].doors) {
      taken[one] == taken[other]
    }
  } by {
    itinerary.turning_keeps_itinerary(solid, turn, handouts[one].doors, handouts[other].doors)
  }
}
