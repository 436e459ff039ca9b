import ./kit { Kit, Recipe }
import ./layout { Paper }
import ./naming
import ./samples { Sample }

const names: List<Text> = [
  "I",
  "Ada",
  "Kit &lt; <Bo>",
  "Zoë  O'Neil",
  "Marie-Thérèse Núñez-Ångströmen",
  "W".repeat(30),
  "龍".repeat(30),
]

type Number = Int where 1 <= it <= 40

fn child_for(number: Number) -> Child { Child { number, name: names[number % names.size] } }

fn kit_for(recipe: Recipe, child: Child) -> Kit {
  page = layout.arrange(recipe.solid, recipe.paper)
  kit.draw(recipe, page, kit.maze_for(page.net, recipe.seed), child)
}

test "both headings have the seed, the number and the name, inside the margins" (
  sample: Sample,
  paper: Paper,
  seed: u64,
  number: Number,
) {
  child = child_for(number)
  pages = kit_for(Recipe { solid: sample.solid(), paper, seed }, child)
  for page in [pages.sheet, pages.key] {
    expect naming.heading(page).ends_with(", {paper.name}, seed {seed} – {number}. {child.name}")
  }
}

test "the longest heading fits on the narrowest paper" {
  child = Child { number: 40, name: "龍".repeat(30) }
  pages = kit_for(Recipe { solid: :prism(10, 10, 10), paper: :a4, seed: u64.max_value() }, child)
  expect naming.heading(pages.sheet)
    == "Snake maze: prism 10 10 10, a4, seed 18446744073709551615 – 40. {child.name}"
}
