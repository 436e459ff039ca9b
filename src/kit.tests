// These check the rules in NOTES.md on the finished pages.
import codec
import sha256
import vectors { vec2 }
import ./inspection { full_radius }
import ./printout { Flat }
import ./samples { Crowded, LargeSample, Sample, SmallLength }

fn kit_for(sample: Sample, paper: Paper, seed: u64) -> Kit {
  make(Recipe { solid: sample.solid(), paper, seed })
}

// Returns a recipe's pages, once they've passed every check.
fn inspected(recipe: Recipe) -> Kit {
  pages = make(recipe)
  inspection.check_all(pages.sheet, pages.key)
  pages
}

// --- Printing, cutting and folding ---

// These come from the papers' standards, and not from the program's table.
fn size_of(paper: Paper) -> Flat {
  inch = 25.4
  match paper {
    :a4 => vec2(210.0, 297.0)
    :a3 => vec2(297.0, 420.0)
    :a2 => vec2(420.0, 594.0)
    :a1 => vec2(594.0, 841.0)
    :a0 => vec2(841.0, 1189.0)
    :letter => vec2(8.5, 11.0) * inch
    :tabloid => vec2(11.0, 17.0) * inch
  }
}

test "both pages print at their true size on every paper" {
  paper = each(Paper.all)
  pages = kit_for(:box(2, 3, 4), paper, 0)
  for page in [pages.sheet, pages.key] {
    expect printout.touches(printout.paper_size(page), size_of(paper))
    expect printout.page_setup(page) == printout.paper_size(page)
  }
}

test "the red line goes around the outside, and every hinge is dotted" (
  sample: Sample,
  paper: Paper,
) {
  inspection.check_guide_lines(kit_for(sample, paper, 0).sheet)
}

test "the sheet folds shut, with one tab on each seam and none on a fold" (
  sample: Sample,
  paper: Paper,
) {
  inspection.check_seams(kit_for(sample, paper, 0).sheet)
}

test "no outline enters another face or tab, or leaves the page" (sample: Sample, paper: Paper) {
  inspection.check_overlaps(kit_for(sample, paper, 0).sheet)
}

test "tabs can be glued, and passages can be seen" (sample: Sample, paper: Paper, seed: u64) {
  page = kit_for(sample, paper, seed).sheet
  inspection.check_tab_shapes(page)
  inspection.check_widths(page)
}

test "a wall shows beside the red line when the cells are 2 mm wide" {
  layers = printout.layers(make(Recipe { solid: :box(30, 30, 30), paper: :a4, seed: 4 }).sheet)
  red = layers.first_where(layer => layer.pen == :red) else panic("there's no red line")

  // The net's left edge is cut, and lies 15 mm from the paper's.
  walls = layers.first_where(layer => {
    layer.pen == :dark and layer.lines.any(((from, to)) => from.x == 15.0 and to.x == 15.0)
  }) else panic("the left edge has no walls")

  expect walls.width - red.width >= 0.4
}

test "a hinge that's walled from end to end is still dotted" {
  sheet = make(Recipe { solid: :box(6, 6, 6), paper: :a4, seed: 4 }).sheet
  on_hinge = vec2(100.0, 96.5)
  top = printout.layers(sheet).last_where(layer => {
    layer.lines.any(line => printout.distance_to(line, on_hinge) < printout.flat_slack)
  })

  expect top?.pen == :dotted
}

// --- The maze ---

test "a wall on an edge meets a wall, so a passage meets a passage" (
  sample: Sample,
  paper: Paper,
  seed: u64,
) {
  inspection.check_walls_at_edges(kit_for(sample, paper, seed).sheet)
}

test "the folded walls have no ring and no island" (sample: Sample, paper: Paper, seed: u64) {
  inspection.check_one_route(kit_for(sample, paper, seed).sheet)
}

test "the key's snake solves the sheet, and goes over every face" (
  sample: Sample,
  paper: Paper,
  seed: u64,
) {
  pages = kit_for(sample, paper, seed)
  inspection.check_snake(pages.sheet, pages.key)
}

test "a route that could reach every face by folds alone still crosses a seam" {
  key = make(Recipe { solid: :prism(3, 4, 4), paper: :a4, seed: 32056 }).key
  expect printout.strokes(key, "snake").size > 1
}

// --- The key's letters ---

test "both ends of each break in the snake have the same letter" (
  sample: Sample,
  paper: Paper,
  seed: u64,
) {
  inspection.check_letters(kit_for(sample, paper, seed).key)
}

test "a pointer only leads to its own letter" (sample: Sample, paper: Paper, seed: u64) {
  inspection.check_pointers(kit_for(sample, paper, seed).key)
}

test "a pointer doesn't run into the wrong letter" {
  (solid, seed) = each((Solid.box(10, 8, 9), u64(7)), (Solid.prism(48, 2, 22), u64(4)))
  key = make(Recipe { solid, paper: :a4, seed }).key
  disks = printout.disks(key)
  for pointer in printout.pointers(key) {
    met = disks.filter(disk => printout.distance_to(pointer, disk.center) < disk.radius)
    expect Set.of(met.map(disk => disk.letter)).size == 1
  }
}

test "a small box has its letters at full size, and off the net" (
  width: SmallLength,
  depth: SmallLength,
  height: SmallLength,
  paper: Paper,
  seed: u64,
) {
  key = kit_for(:box(width, depth, height), paper, seed).key
  inspection.check_full_size_letters(key)
  inspection.check_letters_off_net(key)
}

type UpToSixSides = Int where 3 <= it <= 6

test "a small prism of up to six sides has its letters at full size" (
  sides: UpToSixSides,
  width: SmallLength,
  height: SmallLength,
  paper: Paper,
  seed: u64,
) {
  inspection.check_full_size_letters(kit_for(:prism(sides, width, height), paper, seed).key)
}

test "an ordinary prism has its letters at full size on every paper" {
  prism = each(Sample.prism(6, 4, 5), :prism(8, 3, 4), :prism(10, 2, 6), :prism(12, 2, 5))
  inspection.check_full_size_letters(kit_for(prism, each(Paper.all), u64(each(0..10))).key)
}

test "a letter with open paper beside it is full size, though others lack room" {
  key = make(Recipe { solid: :prism(12, 8, 8), paper: :a4, seed: 421 }).key
  expect printout.disks(key).filter(disk => disk.letter == "I").map(disk => disk.radius)
    == [full_radius, full_radius]
}

test "on a crowded key, only the letters that lack room shrink" (prism: Crowded, seed: u64) {
  set_time_limit(120s)
  key = make(Recipe { solid: prism.solid(), paper: :a4, seed }).key
  inspection.check_letters(key)
  inspection.check_pointers(key)
  inspection.check_shrunk_letters(key)
}

test "every rule holds on a key so crowded that its letters shrink" {
  set_time_limit(120s)
  pages = inspected(Recipe { solid: :prism(48, 2, 22), paper: :a4, seed: 4 })
  radii = printout.disks(pages.key).map(disk => disk.radius)
  expect radii.min() == 1.79 and radii.count(radius => radius < full_radius) == 12
}

test "every rule holds on README.md's example of small letters" {
  set_time_limit(120s)
  pages = inspected(Recipe { solid: :prism(48, 2, 20), paper: :letter, seed: 554467 })
  expect pages.has_small_letters
  expect printout.disks(pages.key).map(disk => disk.radius).min() == 0.92
}

// --- Large and extreme solids ---

test "every rule holds on prisms of 13 to 54 sides" {
  set_time_limit(120s)
  sides = each(13..=54)
  _ = inspected(Recipe {
    solid: :prism(sides, 2, each(sides / 6, 20)),
    paper: Paper.all[sides % 7],
    seed: u64(sides),
  })
}

test "every rule holds on a larger solid, unless it's refused" (
  sample: LargeSample,
  paper: Paper,
  seed: u64,
) {
  set_time_limit(120s)
  _ = inspected(Recipe { solid: sample.solid(), paper, seed }) catch layout.Misfit(_) { return }
}

test "every rule holds on the largest, longest and flattest solids" {
  set_time_limit(10m)
  (solid, paper) = each(
    (Solid.box(131, 131, 131), Paper.a0),
    (Solid.box(30, 30, 30), Paper.a4),
    (Solid.box(1, 1, 445), Paper.a0),
    (Solid.box(445, 1, 1), Paper.a0),
    (Solid.box(50, 1, 50), Paper.tabloid),
    (Solid.prism(3, 130, 334), Paper.a0),
    (Solid.prism(5, 15, 30), Paper.letter),
    (Solid.prism(6, 30, 1), Paper.a2),
    (Solid.prism(7, 20, 9), Paper.a3),
    (Solid.prism(30, 3, 300), Paper.a0),
    (Solid.prism(50, 3, 150), Paper.a0),
    (Solid.prism(54, 4, 6), Paper.a1),
  )
  _ = inspected(Recipe { solid, paper, seed: 1 })
}

// --- Seeds ---

test "another seed gives another maze" {
  expect printout.walls(kit_for(:box(4, 4, 4), :a4, 1).sheet)
    != printout.walls(kit_for(:box(4, 4, 4), :a4, 2).sheet)
}

fn fingerprint(page: Str) -> Text { codec.hex(sha256.sha256(page)[..8]) }

// Children already have these pages, so the fingerprints must never be brought up to date.
test "a recipe gives the pages that it always has, if its letters were full size" {
  (solid, paper, seed, sheet, key) = each(
    (Solid.box(6, 6, 6), Paper.a4, u64(1), "57ed56b64c6a00bb", "81a03407dd879ec5"),
    (Solid.box(10, 8, 9), Paper.a4, u64(7), "f2cc76b04bb09e01", "28a151a6aac78a18"),
    (Solid.prism(6, 4, 5), Paper.letter, u64(12), "d1a724d8ed9156f1", "5f49084d821faf2f"),
    (Solid.prism(12, 8, 8), Paper.a4, u64(420), "68497c80b6aec471", "fce5f1bb7aae9c0a"),
  )
  pages = make(Recipe { solid, paper, seed })
  expect (fingerprint(pages.sheet), fingerprint(pages.key)) == (sheet, key)
}

test "a crowded recipe gives the sheet and route that it always has, and no smaller letters" {
  set_time_limit(120s)
  (solid, seed, sheet, route, radius) = each(
    (Solid.prism(12, 8, 8), u64(421), "a8b46425ed82bd47", "b0febef68b739b67", 0.92),
    (Solid.prism(18, 7, 8), u64(1595), "fcf8caa0ea70e734", "cbf277826ceb06a1", 0.59),
    (Solid.prism(30, 3, 12), u64(2), "7c715bfc09ca3e3e", "e76fd1f56d9f2e9e", 2.24),
    (Solid.prism(45, 2, 18), u64(201922), "e9e4f9c01147310a", "3ac27aa0bb587d4d", 1.15),
  )
  pages = inspected(Recipe { solid, paper: :a4, seed })
  expect fingerprint(pages.sheet) == sheet
  expect fingerprint(pages.key.cut_text("<g id='pointers'>").0) == route
  expect printout.disks(pages.key).all(disk => disk.radius >= radius)
}
