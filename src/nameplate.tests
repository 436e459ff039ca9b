import ./kit { Kit, Recipe }
import ./layout { Paper }
import ./naming
import ./printout
import ./samples { Sample }
import ./solid { Solid }

const names: List<Text> = [
  "I",
  "Ada",
  "Kit &lt; <Bo>",
  "Zoë  O'Neil",
  "Marie-Thérèse Núñez-Ångströmen",
  "W".repeat(30),
  "龍".repeat(30),
]

type Number = Int where 1 <= it <= 40

fn child_for(number: Number) -> Child { Child { number, name: names[number % names.size] } }

fn kit_for(recipe: Recipe, child: Child) -> Kit {
  arranged = layout.arrange(recipe.solid, recipe.paper)
  kit.draw(recipe, arranged, kit.maze_for(arranged.net, recipe.seed), child)
}

test "both headings have the seed, the number and the name, inside the margins" (
  sample: Sample,
  paper: Paper,
  seed: u64,
  number: Number,
) {
  child = child_for(number)
  pages = kit_for(Recipe { solid: sample.solid(), paper, seed }, child)
  for page in [pages.sheet, pages.key] {
    expect naming.heading(page).ends_with(", {paper.name}, seed {seed} – {number}. {child.name}")
  }
}

test "the longest heading fits on the narrowest paper" {
  child = Child { number: 40, name: "龍".repeat(30) }
  pages = kit_for(Recipe { solid: :prism(10, 10, 10), paper: :a4, seed: u64.max_value() }, child)
  expect naming.heading(pages.sheet)
    == "Snake maze: prism 10 10 10, a4, seed 18446744073709551615 – 40. {child.name}"
}

fn check_faces(recipe: Recipe, child: Child) {
  pages = kit_for(recipe, child)
  expect printout.group(pages.sheet, "name") == printout.group(pages.key, "name")
  for page in [pages.sheet, pages.key] {
    naming.check_face(page, "{child.number}. {child.name}")
    naming.check_shade(page)
  }
}

test "the number and name are inside a largest face, and under the maze" (
  sample: Sample,
  paper: Paper,
  seed: u64,
  number: Number,
) {
  check_faces(Recipe { solid: sample.solid(), paper, seed }, child_for(number))
}

test "every name fits on long, slanted and many-sided faces" {
  solid = each(
    Solid.box(1, 1, 100),
    :prism(3, 7, 1),
    :prism(5, 2, 4),
    :prism(20, 1, 40),
    :prism(30, 2, 5),
  )
  check_faces(Recipe { solid, paper: :a3, seed: 1 }, child_for(each(34..=40)))
}

test "a long name shrinks, and its number stays large" {
  recipe = Recipe { solid: :box(6, 6, 6), paper: :a4, seed: 1 }
  (name, size) = each(("Ada", 19.29), ("Marie-Thérèse Núñez-Ångströmen", 3.25))
  lines = naming.on_face(kit_for(recipe, Child { number: 25, name }).sheet)
  expect lines.map(line => line.size) == [19.29, size]
}

test "a name keeps off the faces that the snake and the apple fill" (seed: u64) {
  sheet = kit_for(Recipe { solid: :prism(3, 1, 1), paper: :a4, seed }, child_for(1)).sheet
  for id in ["start", "finish"] {
    expect printout.depth_in(naming.named_face(sheet), printout.picture_position(sheet, id)) < 0.0
  }
}

test "a name makes way for a snake in the middle of its face" {
  solid = each(Solid.prism(5, 1, 1), :prism(10, 1, 1), :prism(8, 2, 3))
  child = child_for(each(34..=40))
  sheet = List
      .filled_by(40, seed => kit_for(Recipe { solid, paper: :a4, seed: u64(seed) }, child).sheet)
      .first_where(
        page => printout.touches(
          printout.middle_of(naming.named_face(page)),
          printout.picture_position(page, "start"),
        )
      )
    else panic("no route runs from end to end")
  naming.check_face(sheet, "{child.number}. {child.name}")

  // The snake's ink reaches 0.88 of its picture's radius up and down.
  [scale, _, snake] = printout.points(
    printout.between(printout.group(sheet, "start"), "matrix(", ")")[0]
  ) else panic("the snake has no place")
  for line in naming.on_face(sheet) {
    (low, high) = printout.bounds(line.outline)
    expect max(low.y - snake.y, snake.y - high.y) > 0.88 * scale.x
  }
}
