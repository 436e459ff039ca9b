// Makes everything that's printed for one maze.
import random
import ./key
import ./layout { Layout, Paper }
import ./maze { Maze }
import ./nameplate { Child }
import ./net { Net }
import ./sheet
import ./solid { Solid }
import ./tour

// The same recipe always gives the same maze.
pub data Recipe { solid: Solid, paper: Paper, seed: u64 }

// The two SVG files, and what the command says about them.
pub data Kit { sheet: Text, key: Text, cell_size: F64, route_cells: Int, has_small_letters: Bool }

pub fn make(recipe: Recipe) -> Kit {
  arranged = layout.arrange(recipe.solid, recipe.paper)
  draw(recipe, arranged, maze_for(arranged.net, recipe.seed), none)
}

pub fn draw(recipe: Recipe, layout: Layout, carved: Maze, child: Child?) -> Kit {
  proved require carved.solid == layout.net.solid

  answer = key.draw(carved, layout, recipe.title(), child)
  Kit {
    sheet: sheet.draw(carved, layout, recipe.title(), child),
    key: answer.page,
    cell_size: layout.net.cell_size(),
    route_cells: carved.route.size,
    has_small_letters: answer.has_small_letters,
  }
}

pub fn maze_for(net: Net, seed: u64) -> Maze {
  claim result.solid == net.solid and crosses_a_seam(result, net)

  var rng = random.new(seed)
  loop {
    faces = tour.plan(net, edit rng)
    carved = maze.carve(net.solid, faces, edit rng)

    // Very rarely, a route gets around all of its tour's seams by going back over earlier faces.
    if crosses_a_seam(carved, net) { return carved }
  }
}

// If it doesn't, the maze can be solved without folding it.
fn crosses_a_seam(carved: Maze, net: Net) -> Bool {
  for at in 1..carved.route.size {
    from = carved.cells[carved.route[at - 1]]
    to = carved.cells[carved.route[at]]
    if net.is_cut(from.face, to.face) { return true }
  }

  false
}

fn Recipe.title(self) -> Text { "{solid_words(@solid)}, {@paper.name}, seed {@seed}" }

// This has the whole recipe, so that one maze's files never replace or pair up with another's.
pub fn Recipe.file_stem(self) -> Text {
  "{solid_words(@solid).replace(" ", "-")}-{@paper.name}-seed{@seed}"
}

// Returns the solid as it's written on the command line.
fn solid_words(solid: Solid) -> Text {
  match solid {
    :box(width, depth, height) => "box {width} {depth} {height}"
    :prism(sides, width, height) => "prism {sides} {width} {height}"
  }
}
