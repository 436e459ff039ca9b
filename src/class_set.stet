// Makes a kit for each child in a class, with no two routes alike.
import ./itinerary { Door, Itinerary, is_trail, turns_into }
import ./kit { Kit, Recipe }
import ./layout { Layout }
import ./nameplate { Child }
import ./roster { Entry }
import ./solid { Edge, Solid }

const max_seeds = 1000

pub data Handout { child: Child, seed: u64, doors: List<Door>, kit: Kit }

pub data OutOfSeeds { routes: Int, children: Int }

pub fn OutOfSeeds.message(self) -> LogLine {
  "found only {@routes} different routes for {@children} children, so choose more cells"
}

// Two lines of the list keep seeds whose routes are alike, and neither child may have another maze.
pub data AlikeSeeds { line: Int, earlier_line: Int }

pub fn AlikeSeeds.message(self) -> LogLine {
  "line {@line}: the seed's route is like line {@earlier_line}'s, so take the seed off one of them"
}

// A set that's being made. It has a place for each child on the list, and knows whose each route
// is.
type Draft { places: List<Handout?>, owners: Map<Itinerary, Int> }

pub fn make(first: Recipe, entries: [Entry]) -> List<Handout> {
  hand_out(first, layout.arrange(first.solid, first.paper), entries)
}

fn hand_out(first: Recipe, page: Layout, entries: [Entry]) -> List<Handout> {
  proved require page.net.solid == first.solid and page.paper == first.paper
  claim if succeeds {
    result.size == entries.size and follows_list(result, entries)
  }

  claim if succeeds {
    every own in result { shows_its_seed(own, first, page) }
  }

  claim if succeeds { are_unalike(first.solid, result) }

  var draft = Draft { places: List.filled(entries.size, none), owners: Map() }

  // Kept seeds go first, so that nobody is dealt a route that a later child already has.
  for at, entry in entries {
    seed = entry.seed else continue
    if draft.offer(Recipe { ..first, seed }, page, at, entry.name) is some(owner) {
      fail AlikeSeeds { line: entry.line, earlier_line: entries[owner].line }
    }
  }

  // Seeds are tried in order from the recipe's, so a name that's added at the end changes no maze.
  var tried = 0
  for at, entry in entries {
    while draft.places[at] is none {
      if tried == max_seeds {
        fail OutOfSeeds { routes: draft.owners.size, children: entries.size }
      }

      _ = draft.offer(Recipe { ..first, seed: first.seed +% u64(tried) }, page, at, entry.name)
      tried += 1
    }
  }

  var handouts = List<Handout>()
  for place in take draft.places { handouts.push(place else panic("a child has no maze")) }
  handouts
}

// Gives the child at this place the recipe's maze, unless its route is like another child's. Then
// it returns that child's place.
fn Draft.offer(edit self, recipe: Recipe, page: Layout, at: Int, name: Str) -> Int? {
  carved = kit.maze_for(page.net, recipe.seed)
  doors = itinerary.doors_of(carved)
  route = itinerary.describe(recipe.solid, doors)
  if @owners.get(route) is some(owner) { return owner }

  child = Child { number: at + 1, name }
  pages = kit.draw(recipe, page, carved, child)
  @owners[route] = at
  @places[at] = Handout { child, seed: recipe.seed, doors, kit: pages }
  none
}

spec fn follows_list(handouts: [Handout], entries: [Entry]) -> Bool {
  handouts.size <= entries.size and every at, own in handouts {
    own.child.number == at + 1 and own.child.name == entries[at].name
  }
}

// The pages and the doors are those of the maze that a single run with this seed carves.
spec fn shows_its_seed(own: Handout, first: Recipe, page: Layout) -> Bool {
  if not (kit.maze_for(page.net, own.seed) returns _) { return false }
  carved = kit.maze_for(page.net, own.seed)
  recipe = Recipe { ..first, seed: own.seed }
  itinerary.doors_of(carved) returns _
    and own.doors == itinerary.doors_of(carved)
    and kit.draw(recipe, page, carved, own.child) returns _
    and identical(own.kit, kit.draw(recipe, page, carved, own.child))
}

// No child can turn their solid so that its route is another's.
spec fn are_unalike(solid: Solid, handouts: [Handout]) -> Bool {
  every one: Int, other: Int, turn: List<Edge> {
    if 0 <= one < handouts.size and 0 <= other < handouts.size and one != other {
      not turns_into(solid, turn, handouts[one].doors, handouts[other].doors)
    }
  }
}

spec fn has_each_route_once(taken: [Itinerary], solid: Solid, handouts: [Handout]) -> Bool {
  taken.size == handouts.size and every at, own in handouts {
    is_trail(solid, own.doors)
      and itinerary.describe(solid, own.doors) returns _
      and taken[at] == itinerary.describe(solid, own.doors)
      and every earlier in 0..at { taken[earlier] != taken[at] }
  }
}

proof fn no_turn_matches(taken: [Itinerary], solid: Solid, handouts: [Handout]) {
  require has_each_route_once(taken, solid, handouts)
  claim are_unalike(solid, handouts)

  prove every one: Int, other: Int, turn: List<Edge> {
    if 0 <= one < handouts.size
        and 0 <= other < handouts.size
        and turns_into(solid, turn, handouts[one].doors, handouts[other].doors) {
      taken[one] == taken[other]
    }
  } by {
    itinerary.turning_keeps_itinerary(solid, turn, handouts[one].doors, handouts[other].doors)
  }
}
