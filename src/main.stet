// The command line. This is the only module that touches the outside world.
import cli
import io
import ./kit { Recipe }
import ./layout { Paper }
import ./solid { Solid }

// Makes a maze that wraps around a folded paper solid, and saves its cutting sheet and key as SVG.
data Options {
  solid: Solid,
  paper: Paper = :a4,  // the solid is made as large as this paper allows
  seed: u64?,          // make the same maze again (default: a new maze)
  out: cli.File?,      // where to save (default: this folder)
}

Options is cli.Cli {
  solid as "COMMAND", paper as "--paper", out as "-o --out FOLDER"
}

// A seed that the program picks is short enough to copy from a printed sheet.
const fresh_seeds = 1_000_000

fn run(recipe: Recipe, folder: Path) {
  // A print ends the program if the pipe is closed, so it has to wait until everything's saved.
  claim before io.save { Console.print never called }

  made = kit.make(recipe)
  sheet_path: Path = "{folder}/{recipe.file_stem()}-sheet.svg"
  key_path: Path = "{folder}/{recipe.file_stem()}-key.svg"
  io.make_folders(folder)

  // The key goes first, so that a run that's cut short can't leave a maze with no answer.
  io.save(key_path, made.key)
  io.save(sheet_path, made.sheet)

  Console.print("Saved {sheet_path}")
  Console.print("Saved {key_path}")
  Console.print(
    "The cells are {made.cell_size.to_fixed(1)} mm wide, and the route takes {made.route_cells} of them."
  )
}

fn main() -> u8 {
  options = cli.read<Options>("mazebox") catch e { return cli.report(e) }
  seed = options.seed else u64(Random.below(fresh_seeds))
  folder: Path = if options.out is some(out) { out.path() } else { "." }
  run(Recipe { solid: options.solid, paper: options.paper, seed }, folder) catch e {
    return match e {
      layout.Misfit(misfit) => io.report(2, "mazebox: {misfit.message}")
      io.Error(reason) => io.report(1, "mazebox: {reason}")
    }
  }

  0
}
