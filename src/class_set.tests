import ./layout { Paper }
import ./naming
import ./samples { Sample }
import ./solid { Solid }
import ./turning

fn names_of(children: Int) -> List<Text> {
  List.filled_by(children, at => ["Sam", "Zoë", "Sam"][at % 3])
}

fn class_of(children: Int, solid: Solid, seed: u64) -> List<Handout> {
  make(Recipe { solid, paper: :a4, seed }, names_of(children))
}

fn seeds_of(children: Int, solid: Solid, seed: u64) -> List<u64> {
  class_of(children, solid, seed).map(handout => handout.seed)
}

test "skips each seed whose route is like an earlier child's" {
  expect seeds_of(4, :box(3, 3, 3), 1) == [1, 2, 5, 6]
  expect seeds_of(10, :box(1, 1, 1), 1) == [1, 2, 6, 7, 8, 12, 13, 21, 22, 37]
}

test "seed 0 follows the largest" {
  expect seeds_of(7, :prism(3, 1, 1), u64.max_value()) == [u64.max_value(), 0, 1, 2, 4, 6, 7]
}

test "says how many routes it found when the seeds run out" {
  expect seeds_of(11, :box(1, 1, 1), 1) fails OutOfSeeds { routes: 10, children: 11 }
}

test "a latecomer changes nobody else's pages" (seed: u64) {
  expect class_of(4, :box(2, 2, 2), seed)[..3] == class_of(3, :box(2, 2, 2), seed)
}

// Returns a page without its title and the writing on its face.
fn unnamed(page: Str) -> Text {
  without(without(page, "<text", "</text>"), "<g id='name'", "</g>")
}

fn without(page: Str, open: Str, close: Str) -> Text {
  (before, some(rest)) = page.cut_text(open) else return page
  before + (rest.cut_text(close).1 else panic("a tag isn't closed"))
}

test "each child's pages are a single run's, with their number and name" (
  sample: Sample,
  paper: Paper,
  seed: u64,
) {
  first = Recipe { solid: sample.solid(), paper, seed }
  handouts = make(first, names_of(3))
  expect handouts.size == 3
  for at, label in ["1. Sam", "2. Zoë", "3. Sam"] {
    own = handouts[at]
    single = kit.make(Recipe { ..first, seed: own.seed })
    for (page, plain) in [(own.kit.sheet, single.sheet), (own.kit.key, single.key)] {
      expect unnamed(page) == unnamed(plain)
      expect naming.heading(page).ends_with("seed {own.seed} – {label}")
      naming.check_face(page, label)
    }
  }
}

test "no two children's built solids can be turned to show the same route" {
  solid = each(Solid.box(2, 2, 2), :box(1, 1, 2), :prism(4, 2, 2), :prism(5, 1, 1))
  built = class_of(16, solid, 500).map(own => turning.build(own.kit.sheet, own.kit.key))
  for at, one in built {
    expect not built[..at].any(other => turning.are_alike(one, other))
  }
}
