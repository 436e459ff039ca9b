import ./layout { Paper }
import ./naming
import ./samples { Sample }
import ./solid { Solid }
import ./turning

// Returns a list with a child for each of these, and a blank line after each child.
fn keeping(seeds: [u64?]) -> List<Entry> {
  List.filled_by(seeds.size, at => Entry {
    line: 2 * at + 1,
    name: ["Sam", "Zoë", "Sam"][at % 3],
    seed: seeds[at],
  })
}

fn seeds_for(kept: [u64?], solid: Solid, seed: u64) -> List<u64> {
  make(Recipe { solid, paper: :a4, seed }, keeping(kept)).map(handout => handout.seed)
}

test "skips each seed whose route is like an earlier child's" {
  expect seeds_for(List.filled(4, none), :box(3, 3, 3), 1) == [1, 2, 5, 6]
  expect seeds_for(List.filled(10, none), :box(1, 1, 1), 1) == [1, 2, 6, 7, 8, 12, 13, 21, 22, 37]
}

test "seed 0 follows the largest" {
  expect seeds_for(List.filled(7, none), :prism(3, 1, 1), u64.max_value())
    == [u64.max_value(), 0, 1, 2, 4, 6, 7]
}

test "says how many routes it found when the seeds run out" {
  expect seeds_for(List.filled(11, none), :box(1, 1, 1), 1) fails OutOfSeeds {
    routes: 10,
    children: 11,
  }
}

test "a latecomer changes nobody else's pages" (seed: u64) {
  first = Recipe { solid: :box(2, 2, 2), paper: :a4, seed }
  entries = keeping([none, none, none, none])
  expect make(first, entries)[..3] == make(first, entries[..3])
}

test "a kept seed doesn't use up a turn" {
  expect seeds_for([none, 500, none], :box(6, 6, 6), 1) == [1, 500, 2]
  expect seeds_for([500, 0], :box(6, 6, 6), 1) == [500, 0]
}

// On `box 3 3 3`, the routes of seeds 1, 3 and 4 are alike, and so are those of seeds 2 and 500.
test "nobody is dealt a route that another child keeps, before or after them" {
  expect seeds_for([1, none, none], :box(3, 3, 3), 1) == [1, 2, 5]
  expect seeds_for([none, none, 1], :box(3, 3, 3), 1) == [2, 5, 1]
  expect seeds_for([none, none, 3], :box(3, 3, 3), 1) == [2, 5, 3]
  expect seeds_for([none, 500, none], :box(3, 3, 3), 1) == [1, 500, 5]
}

test "refuses two kept seeds whose routes are alike, and gives their lines" {
  expect seeds_for([1, none, 2, each(1, 3)], :box(3, 3, 3), 1) fails AlikeSeeds {
    line: 7,
    earlier_line: 1,
  }
}

test "the routes that were found include one that's kept after the seeds run out" {
  expect seeds_for(List<u64?>.filled(11, none) + [2], :box(1, 1, 1), 1) fails OutOfSeeds {
    routes: 10,
    children: 12,
  }
}

test "kept seeds leave all 1,000 tries for the others" {
  // Seed 3832 is the first from 2832 whose route is like none of these children's.
  kept = seeds_for(List.filled(21, none), :box(2, 2, 2), 2833)
  list = kept.map(seed => some(seed)) + [none]
  expect seeds_for(list, :box(2, 2, 2), 2833) == kept + [3832]
  expect seeds_for(list, :box(2, 2, 2), 2832) fails OutOfSeeds { routes: 21, children: 22 }
}

test "children who keep their seeds keep their mazes, whoever leaves or moves" (seed: u64) {
  first = Recipe { solid: :box(2, 2, 2), paper: :a4, seed }
  before = make(first, keeping([none, none, none]))
  after = make(first, keeping([none, before[2].seed, before[0].seed]))
  for (was, now) in [(before[2], after[1]), (before[0], after[2])] {
    expect unnamed(now.kit.sheet) == unnamed(was.kit.sheet)
    expect unnamed(now.kit.key) == unnamed(was.kit.key)
  }
}

// Returns a page without its title and the writing on its face.
fn unnamed(page: Str) -> Text {
  without(without(page, "<text", "</text>"), "<g id='name'", "</g>")
}

fn without(page: Str, open: Str, close: Str) -> Text {
  (before, some(rest)) = page.cut_text(open) else return page
  before + (rest.cut_text(close).1 else panic("a tag isn't closed"))
}

test "each child's pages are a single run's, with their number and name" (
  sample: Sample,
  paper: Paper,
  seed: u64,
  kept: u64?,
) {
  first = Recipe { solid: sample.solid(), paper, seed }
  handouts = make(first, keeping([none, kept, none]))
  expect handouts.size == 3
  expect kept is none or handouts[1].seed == kept
  for at, label in ["1. Sam", "2. Zoë", "3. Sam"] {
    own = handouts[at]
    single = kit.make(Recipe { ..first, seed: own.seed })
    for (page, plain) in [(own.kit.sheet, single.sheet), (own.kit.key, single.key)] {
      expect unnamed(page) == unnamed(plain)
      expect naming.heading(page).ends_with("seed {own.seed} – {label}")
      naming.check_face(page, label)
    }
  }
}

test "no two children's built solids can be turned to show the same route" {
  solid = each(Solid.box(2, 2, 2), :box(1, 1, 2), :prism(4, 2, 2), :prism(5, 1, 1))
  handouts = make(Recipe { solid, paper: :a4, seed: 500 }, keeping(List.filled(16, none)))
  built = handouts.map(own => turning.build(own.kit.sheet, own.kit.key))
  for at, one in built {
    expect not built[..at].any(other => turning.are_alike(one, other))
  }
}

// With so few seeds, kept and dealt routes are often alike.
type LowSeed = u64 where it <= 12

fn built_from(recipe: Recipe) -> turning.Built {
  single = kit.make(recipe)
  turning.build(single.sheet, single.key)
}

// Chooses seeds as a teacher would, by building single runs and turning them. Returns none if two
// kept routes are alike.
fn seeds_by_hand(first: Recipe, kept: [u64?]) -> List<u64>? {
  var given = List<turning.Built>()
  for seed in kept.filter_map(each => each) {
    built = built_from(Recipe { ..first, seed })
    if given.any(other => turning.are_alike(built, other)) { return none }
    given.push(built)
  }

  var dealt = List<u64>(), next = first.seed
  while given.size < kept.size {
    built = built_from(Recipe { ..first, seed: next })
    if not given.any(other => turning.are_alike(built, other)) {
      given.push(built)
      dealt.push(next)
    }

    next += 1
  }

  var seeds = List<u64>()
  for seed in kept { seeds.push(seed else dealt.remove(0)) }
  seeds
}

test "chooses the same seeds as a teacher would by hand" (lines: [LowSeed?; 4], seed: LowSeed) {
  first = Recipe { solid: :box(1, 1, 1), paper: :a4, seed }
  kept = lines.map(line => line.map(low => u64(low)))
  if seeds_by_hand(first, kept) is some(seeds) {
    expect seeds_for(kept, first.solid, seed) == seeds
  } else {
    expect seeds_for(kept, first.solid, seed) fails AlikeSeeds { .. }
  }
}
