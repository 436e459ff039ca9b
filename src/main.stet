// The command line. Only this module and saving touch the outside world.
import cli
import file_changes { PendingFile }
import io
import ./booklet
import ./class_set { Handout }
import ./kit { Recipe }
import ./layout { Paper }
import ./roster
import ./saving { Document, Files }
import ./solid { Solid }

// Makes a maze that wraps around a folded paper solid, and saves its cutting sheet and key as SVG.
data Options {
  solid: Solid,
  paper: Paper = :a4,  // the solid is made as large as this paper allows
  seed: u64?,          // make the same maze again (default: a new maze)
  out: cli.File?,      // where to save (default: this folder)
  class: cli.File?,    // make a different maze for each name in this list, and save them as HTML
}

Options is cli.Cli {
  solid as "COMMAND", paper as "--paper", out as "-o --out FOLDER", class as "--class FILE"
}

// Only these two change any file, and their claims say that the keys go first.
claim never uses files except [files.read, saving.save_single, saving.save_class]

// A seed that the program picks is short enough to copy from a printed sheet.
const fresh_seeds = 1_000_000

fn warn_of_small_letters(seed: u64) {
  Log.line("mazebox: the key for seed {seed} has small letters, which may be hard to read")
}

fn print_saved(files: Files) {
  Console.print("Saved {files.sheets_path()}")
  Console.print("Saved {files.keys_path()}")
}

fn run(recipe: Recipe, folder: Path) {
  // A print ends the program if the pipe is closed, so it has to wait until everything's saved.
  claim before io.save { Console.print never called }

  // The warning comes first, since the run may end at any time once the key is saved.
  claim before io.save {
    any kit.make(_) returned pages {
      not pages.has_small_letters or warn_of_small_letters(recipe.seed) returned _
    }
  }

  made = kit.make(recipe)
  if made.has_small_letters { warn_of_small_letters(recipe.seed) }

  files = Files {
    folder,
    sheets: Document { name: "{recipe.file_stem()}-sheet.svg", contents: made.sheet },
    keys: Document { name: "{recipe.file_stem()}-key.svg", contents: made.key },
  }

  saving.save_single(files)

  print_saved(files)
  Console.print(
    "The cells are {made.cell_size.to_fixed(1)} mm wide, and the route takes {made.route_cells} of them."
  )
}

type RefusedList { message: LogLine }

fn read_entries(list: Path) -> List<roster.Entry> {
  contents = io.read(list) catch e { fail RefusedList { message: "{e}" } }
  roster.parse(contents) catch e { fail RefusedList { message: "{list}: {e.message()}" } }
}

spec fn are_warned_of(handouts: [Handout]) -> Bool {
  every own in handouts {
    not own.kit.has_small_letters or warn_of_small_letters(own.seed) returned _
  }
}

fn warn_class(handouts: [Handout]) {
  claim are_warned_of(handouts)

  for each in handouts {
    if each.kit.has_small_letters { warn_of_small_letters(each.seed) }
  }
}

fn run_class(first: Recipe, list: Path, folder: Path) {
  // So nothing here can get around the order that save_class keeps.
  claim never uses files except [files.read, saving.save_class]

  claim before io.save { Console.print never called }
  claim before PendingFile.commit { Console.print never called }

  // A refused class saves and removes nothing.
  claim before io.save { class_set.make returned _ }
  claim before PendingFile.commit { class_set.make returned _ }
  claim before io.remove { class_set.make returned _ }

  claim before io.save {
    any class_set.make(_, _) returned set { are_warned_of(set) }
  }

  handouts = class_set.make(first, read_entries(list))
  warn_class(handouts)

  files = class_files(first, roster.class_name(list.display()), handouts, folder)
  saving.save_class(files)

  print_saved(files)
  Console.print("The cells are {handouts[0].kit.cell_size.to_fixed(1)} mm wide.")
  for each in handouts {
    Console.print("{each.child.label()}: seed {each.seed}, route {each.kit.route_cells}")
  }
}

// Binds the children's sheets into one file, and their keys into another.
fn class_files(first: Recipe, class_name: Str, handouts: [Handout], folder: Path) -> Files {
  stem = "{first.file_stem()}-{class_name}"
  sheets = booklet.bind(first.paper, "{stem}-sheets", handouts.map(each => each.kit.sheet))
  keys = booklet.bind(first.paper, "{stem}-keys", handouts.map(each => each.kit.key))
  Files {
    folder,
    sheets: Document { name: "{stem}-sheets.html", contents: sheets },
    keys: Document { name: "{stem}-keys.html", contents: keys },
  }
}

fn carry_out(options: Options) {
  seed = options.seed else u64(Random.below(fresh_seeds))
  folder: Path = if options.out is some(out) { out.path() } else { "." }
  recipe = Recipe { solid: options.solid, paper: options.paper, seed }
  if options.class is some(list) {
    run_class(recipe, list.path(), folder)
  } else {
    run(recipe, folder)
  }
}

fn main() -> u8 {
  options = cli.read<Options>("mazebox") catch e { return cli.report(e) }
  carry_out(options) catch e {
    return match e {
      layout.Misfit(misfit) => io.report(2, "mazebox: {misfit.advice(options.solid)}")
      RefusedList(refusal) => io.report(2, "mazebox: {refusal.message}")
      class_set.AlikeSeeds(clash) => io.report(2, "mazebox: {clash.message()}")
      class_set.OutOfSeeds(shortage) => io.report(2, "mazebox: {shortage.message()}")
      saving.LostSheets(loss) => io.report(1, "mazebox: {loss.message}")
      io.Error(reason) => io.report(1, "mazebox: {reason}")
    }
  }

  0
}
