// The command line. This is the only module that touches the outside world.
import cli
import file_changes { PendingFile, SaveOptions }
import io
import ./booklet
import ./class_set
import ./kit { Recipe }
import ./layout { Paper }
import ./roster
import ./solid { Solid }

// Makes a maze that wraps around a folded paper solid, and saves its cutting sheet and key as SVG.
data Options {
  solid: Solid,
  paper: Paper = :a4,  // the solid is made as large as this paper allows
  seed: u64?,          // make the same maze again (default: a new maze)
  out: cli.File?,      // where to save (default: this folder)
  class: cli.File?,    // make a different maze for each name in this list, and save them as HTML
}

Options is cli.Cli {
  solid as "COMMAND", paper as "--paper", out as "-o --out FOLDER", class as "--class FILE"
}

// A seed that the program picks is short enough to copy from a printed sheet.
const fresh_seeds = 1_000_000

fn warn_of_small_letters(seed: u64) {
  Log.line("mazebox: the key for seed {seed} has small letters, which may be hard to read")
}

fn run(recipe: Recipe, folder: Path) {
  // A print ends the program if the pipe is closed, so it has to wait until everything's saved.
  claim before io.save { Console.print never called }

  // The warning comes first, since the run may end at any time once the key is saved.
  claim before io.save {
    any kit.make(_) returned pages {
      not pages.has_small_letters or warn_of_small_letters(recipe.seed) returned _
    }
  }

  made = kit.make(recipe)
  if made.has_small_letters { warn_of_small_letters(recipe.seed) }

  sheet_path: Path = "{folder}/{recipe.file_stem()}-sheet.svg"
  key_path: Path = "{folder}/{recipe.file_stem()}-key.svg"
  io.make_folders(folder)

  // The key goes first, so that a run that's cut short can't leave a maze with no answer.
  io.save(key_path, made.key)
  io.save(sheet_path, made.sheet)

  Console.print("Saved {sheet_path}")
  Console.print("Saved {key_path}")
  Console.print(
    "The cells are {made.cell_size.to_fixed(1)} mm wide, and the route takes {made.route_cells} of them."
  )
}

type RefusedList { message: LogLine }

fn read_entries(list: Path) -> List<roster.Entry> {
  contents = io.read(list) catch e { fail RefusedList { message: "{e}" } }
  roster.parse(contents) catch e { fail RefusedList { message: "{list}: {e.message()}" } }
}

spec fn are_warned_of(handouts: [class_set.Handout]) -> Bool {
  every own in handouts {
    not own.kit.has_small_letters or warn_of_small_letters(own.seed) returned _
  }
}

fn run_class(first: Recipe, list: Path, folder: Path) {
  claim before io.save { Console.print never called }
  claim before PendingFile.commit { Console.print never called }

  // A refused class saves and removes nothing.
  claim before io.save { class_set.make returned _ }
  claim before PendingFile.commit { class_set.make returned _ }
  claim before io.remove { class_set.make returned _ }

  claim before io.save {
    any class_set.make(_, _) returned set { are_warned_of(set) }
  }

  handouts = class_set.make(first, read_entries(list))
  for at, each in handouts {
    invariant are_warned_of(handouts[..at])

    if each.kit.has_small_letters { warn_of_small_letters(each.seed) }
  }

  stem = "{first.file_stem()}-{roster.class_name(list.display())}"
  sheets = booklet.bind(first.paper, "{stem}-sheets", handouts.map(each => each.kit.sheet))
  keys = booklet.bind(first.paper, "{stem}-keys", handouts.map(each => each.kit.key))
  sheets_name = "{stem}-sheets.html"
  sheets_path: Path = "{folder}/{sheets_name}"
  keys_path: Path = "{folder}/{stem}-keys.html"
  io.make_folders(folder)

  // Two runs at once could leave one's sheets with the other's keys.
  _lock = io.lock("{folder}/")
  with_draft(
    folder,
    sheets_name,
    draft => replace_both(sheets_path, draft, sheets, keys_path, keys),
  )

  Console.print("Saved {sheets_path}")
  Console.print("Saved {keys_path}")
  Console.print("The cells are {handouts[0].kit.cell_size.to_fixed(1)} mm wide.")
  for each in handouts {
    Console.print("{each.child.label()}: seed {each.seed}, route {each.kit.route_cells}")
  }
}

// Begins a hidden file that can take this name. It gets the permissions of the file that has the
// name now, so they aren't lost if that one is then removed.
fn with_draft<E>(folder: Path, name: Str, fill: fn(PendingFile) fails E | io.Error) {
  // A draft can only replace a file or a link.
  path: Path = "{folder}/{name}"
  if io.stat_no_follow(path)?.kind is not none | some(:file | :link) { io.remove(path) }

  options = SaveOptions { mode: 0o666, overwrite: :link }
  file_changes.with_uncommitted_file_in(io.Folder.open_to_edit(folder), name, options, fill)
}

// A save failed after the last run's sheets were removed.
type LostSheets { message: LogLine }

// The list may have changed since the last run, so that run's sheets have to go before its keys do.
fn replace_both(sheets_path: Path, draft: PendingFile, sheets: [u8], keys_path: Path, keys: [u8]) {
  claim before io.save {
    after io.remove(_, _) returned _ { io.sync_parent(sheets_path) returned _ }
  }

  claim before io.save { io.remove(sheets_path, _) returned _ }
  claim before PendingFile.commit { io.save(keys_path, keys, _) returned _ }

  // The removal is synced separately, since the sheets are gone even if that fails.
  io.remove(sheets_path, durable: false)
  {
    io.sync_parent(sheets_path)
    io.save(keys_path, keys)
    draft.file.write_at(0, sheets) catch reason { fail io.error(sheets_path, reason) }
    draft.commit()
  } catch e {
    if draft.replaces is none { fail e }
    fail LostSheets { message: "{e}, and the old sheets in {sheets_path} were already removed" }
  }
}

fn carry_out(options: Options) {
  seed = options.seed else u64(Random.below(fresh_seeds))
  folder: Path = if options.out is some(out) { out.path() } else { "." }
  recipe = Recipe { solid: options.solid, paper: options.paper, seed }
  if options.class is some(list) {
    run_class(recipe, list.path(), folder)
  } else {
    run(recipe, folder)
  }
}

fn main() -> u8 {
  options = cli.read<Options>("mazebox") catch e { return cli.report(e) }
  carry_out(options) catch e {
    return match e {
      layout.Misfit(misfit) => io.report(2, "mazebox: {misfit.advice(options.solid)}")
      RefusedList(refusal) => io.report(2, "mazebox: {refusal.message}")
      class_set.AlikeSeeds(clash) => io.report(2, "mazebox: {clash.message()}")
      class_set.OutOfSeeds(shortage) => io.report(2, "mazebox: {shortage.message()}")
      LostSheets(loss) => io.report(1, "mazebox: {loss.message}")
      io.Error(reason) => io.report(1, "mazebox: {reason}")
    }
  }

  0
}
