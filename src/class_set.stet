// Makes a kit for each child in a class, with no two routes alike.
import ./itinerary { Door, Itinerary, is_trail, turns_into }
import ./kit { Kit, Recipe }
import ./layout { Layout }
import ./nameplate { Child }
import ./roster { Entry }
import ./solid { Edge, Solid }

const max_seeds = 1000

// `doors` are where the route crosses the solid's edges. They're only kept for the claims, which
// use them to say that no two routes are alike.
pub data Handout { child: Child, seed: u64, doors: List<Door>, kit: Kit }

pub data OutOfSeeds { routes: Int, children: Int }

pub fn OutOfSeeds.message(self) -> LogLine {
  "found only {@routes} different routes for {@children} children, so choose more cells"
}

// Two lines of the list keep seeds whose routes are alike, and neither child may have another maze.
pub data AlikeSeeds { line: Int, earlier_line: Int }

pub fn AlikeSeeds.message(self) -> LogLine {
  "line {@line}: the seed's route is like line {@earlier_line}'s, so take the seed off one of them"
}

// A set that's being made, with a place for each child, and the place that has each route.
type Draft { places: List<Handout?>, owners: Map<Itinerary, Int> }

pub fn make(first: Recipe, entries: [Entry]) -> List<Handout> {
  hand_out(first, layout.arrange(first.solid, first.paper), entries)
}

fn hand_out(first: Recipe, layout: Layout, entries: [Entry]) -> List<Handout> {
  proved require layout.net.solid == first.solid and layout.paper == first.paper
  claim if succeeds {
    result.size == entries.size and follows_list(result, entries)
  }

  claim if succeeds {
    every own in result { shows_its_seed(own, first, layout) }
  }

  claim if succeeds { keeps_seeds(result, entries) }
  claim if succeeds { are_unalike(first.solid, result) }

  var draft = Draft { places: List.filled(entries.size, none), owners: Map() }

  // Kept seeds go first, so that nobody is dealt a route that a later child already has.
  for at, entry in entries {
    invariant is_sound(draft, first, layout, entries)
    invariant every done in 0..at { entries[done].seed is none or draft.places[done] is not none }

    seed = entry.seed else continue
    if draft.offer(first, layout, entries, at, seed) is some(owner) {
      fail AlikeSeeds { line: entry.line, earlier_line: entries[owner].line }
    }
  }

  // Seeds are tried in order from the recipe's, so a name that's added at the end changes no maze.
  var tried = 0
  for at in 0..entries.size {
    invariant is_sound(draft, first, layout, entries) and has_every_kept_seed(draft, entries)

    while draft.places[at] is none {
      if tried == max_seeds {
        fail OutOfSeeds { routes: draft.owners.size, children: entries.size }
      }

      _ = draft.offer(first, layout, entries, at, first.seed +% u64(tried))
      tried += 1
    }
  }

  var handouts = List<Handout>()
  spec full = draft
  for at, place in take draft.places {
    invariant handouts.size == at
      and every done in 0..at { identical(full.places[done], some(handouts[done])) }

    handouts.push(place else panic("a child has no maze"))
  }

  proof no_turn_matches(full.owners, first.solid, handouts)
  handouts
}

// Gives the child at this place this seed's maze, unless its route is like another child's. Then
// it returns that child's place.
fn Draft.offer(
  edit self,
  first: Recipe,
  layout: Layout,
  entries: [Entry],
  at: Int,
  seed: u64,
) -> Int? {
  proved require layout.net.solid == first.solid and is_sound(self, first, layout, entries)
  proved require 0 <= at < entries.size and (entries[at].seed is none or entries[at].seed == seed)
  claim is_sound(self, first, layout, entries)
  claim if result is none { @places[at] is not none }
  claim every other in 0..entries.size {
    (old @places)[other] is none or @places[other] is not none
  }

  carved = kit.maze_for(layout.net, seed)
  doors = itinerary.doors_of(carved)
  route = itinerary.describe(first.solid, doors)
  if @owners.get(route) is some(owner) { return owner }

  child = Child { number: at + 1, name: entries[at].name }
  pages = kit.draw(Recipe { ..first, seed }, layout, carved, child)
  @owners[route] = at
  @places[at] = Handout { child, seed, doors, kit: pages }
  none
}

spec fn follows_list(handouts: [Handout], entries: [Entry]) -> Bool {
  handouts.size <= entries.size and every at, own in handouts {
    own.child.number == at + 1 and own.child.name == entries[at].name
  }
}

// A child with a seed on their line has that seed.
spec fn keeps_seeds(handouts: [Handout], entries: [Entry]) -> Bool {
  handouts.size == entries.size and every at, entry in entries {
    if entry.seed is some(seed) { handouts[at].seed == seed }
  }
}

// The pages and the doors are those of the maze that a single run with this seed carves.
spec fn shows_its_seed(own: Handout, first: Recipe, layout: Layout) -> Bool {
  if not (kit.maze_for(layout.net, own.seed) returns _) { return false }
  carved = kit.maze_for(layout.net, own.seed)
  recipe = Recipe { ..first, seed: own.seed }
  itinerary.doors_of(carved) returns _
    and own.doors == itinerary.doors_of(carved)
    and kit.draw(recipe, layout, carved, own.child) returns _
    and identical(own.kit, kit.draw(recipe, layout, carved, own.child))
}

// No child can turn their solid so that its route is another's.
spec fn are_unalike(solid: Solid, handouts: [Handout]) -> Bool {
  every one: Int, other: Int, turn: List<Edge> {
    if 0 <= one < handouts.size and 0 <= other < handouts.size and one != other {
      not turns_into(solid, turn, handouts[one].doors, handouts[other].doors)
    }
  }
}

// Each place that's been filled has the right child, their maze, and a route of their own.
spec fn is_sound(draft: Draft, first: Recipe, layout: Layout, entries: [Entry]) -> Bool {
  draft.places.size == entries.size and every at, place in draft.places {
    if place is some(own) {
      own.child.number == at + 1
        and own.child.name == entries[at].name
        and (entries[at].seed is none or entries[at].seed == own.seed)
        and shows_its_seed(own, first, layout)
        and owns_route(draft.owners, first.solid, at, own)
    }
  }
}

spec fn has_every_kept_seed(draft: Draft, entries: [Entry]) -> Bool {
  draft.places.size == entries.size
    and every at, entry in entries { entry.seed is none or draft.places[at] is not none }
}

spec fn owns_route(owners: Map<Itinerary, Int>, solid: Solid, at: Int, own: Handout) -> Bool {
  is_trail(solid, own.doors)
    and itinerary.describe(solid, own.doors) returns _
    and owners.get(itinerary.describe(solid, own.doors)) == at
}

// An itinerary has one owner, and no turn changes it, so no two routes are alike.
proof fn no_turn_matches(owners: Map<Itinerary, Int>, solid: Solid, handouts: [Handout]) {
  require every at, own in handouts { owns_route(owners, solid, at, own) }
  claim are_unalike(solid, handouts)

  prove every one: Int, other: Int, turn: List<Edge> {
    if 0 <= one < handouts.size
        and 0 <= other < handouts.size
        and turns_into(solid, turn, handouts[one].doors, handouts[other].doors) {
      one == other
    }
  } by {
    itinerary.turning_keeps_itinerary(solid, turn, handouts[one].doors, handouts[other].doors)
  }
}
