// These tests run the real main on a simulated machine, and look at what it leaves on the disk.
import file_details
import server/scenarios { CommandResult, read_file, run_command, start_command, write_file }
import ./main { make_owls, owls_command, owls_keys, owls_sheets, titles_in, saved, with_tool }

// --- Runs that are cut short, or overlap ---

test "both pages are saved even if nobody reads the output" with scenarios {
  with_tool(() => {
    command = start_command("box 2 2 2 --seed 1")
    command.close_output()
    expect command.wait_for_exit(10s) == 141
    expect read_file("box-2-2-2-a4-seed1-sheet.svg") is not none
    expect read_file("box-2-2-2-a4-seed1-key.svg") is not none
  })
}

test "a class's files are saved even if nobody reads the output" with scenarios {
  with_tool(() => {
    write_file("owls.txt", "Ada\nBen")
    command = start_command(owls_command)
    command.close_output()
    expect command.wait_for_exit(10s) == 141
    expect titles_in(owls_sheets) == titles_in(owls_keys)
  })
}

test "whatever stops a run, a sheet is never left without its key" with scenarios {
  with_tool(() => {
    _ = simulate(() => run_command("box 1 1 1 --seed 1"))
    if read_file("box-1-1-1-a4-seed1-sheet.svg") is some(sheet) {
      expect sheet.ends_with("</svg>\n")
      expect saved("box-1-1-1-a4-seed1-key.svg").ends_with("</svg>\n")
    }
  })
}

test "whatever stops a run with a changed list, every sheet has its key" with scenarios {
  with_tool(() => {
    make_owls("Ada\nBen\nCleo")
    write_file("owls.txt", "Ben")
    result = simulate(() => run_command(owls_command))
    if result.exit_code == 0 {
      expect titles_in(owls_sheets) == ["box 1 1 1, a4, seed 1 – 1. Ben"]
    }

    if read_file(owls_sheets) is not none { expect titles_in(owls_sheets) == titles_in(owls_keys) }
  })
}

test "two lists of the same name, run at once, leave sheets and keys that match" with scenarios {
  with_tool(() => {
    write_file("owls.txt", "Ada\nBen")
    write_file("other/owls.txt", "Cleo")
    scenarios.check_concurrent(owls_command, "box 1 1 1 --seed 1 --class other/owls.txt")
  })
}

// --- Saves that fail ---

test "a run fails if its folder is a file" with scenarios {
  with_tool(() => {
    expect run_command(each("box 3 3 3 --out notes", "box 3 3 3 --seed 1 --out notes"))
      == CommandResult { exit_code: 1, stderr: "mazebox: \"notes\": it isn't a folder\n" }
  })
}

test "if the keys can't be saved, it says so when old sheets were removed" with scenarios {
  has_old_sheets = each(true, false)
  sheets = "box-6-6-6-a4-seed1-owls-sheets.html"
  keys = "box-6-6-6-a4-seed1-owls-keys.html"
  loss = if has_old_sheets { ", and the old sheets in ./{sheets} were already removed" } else { "" }

  with_tool(() => {
    write_file("owls.txt", "Ada\nBen\n")
    write_file("{keys}/note.txt", "in the way\n")
    if has_old_sheets { write_file(sheets, "old sheets\n") }
    expect run_command("box 6 6 6 --seed 1 --class owls.txt")
      == CommandResult { exit_code: 1, stderr: "mazebox: \"./{keys}\": it's a folder{loss}\n" }
    expect read_file(sheets) is none
  })
}

test "whichever disk call fails, a class says `removed` just if its old sheets are gone"
    with scenarios {
  set_time_limit(120s)
  has_old_sheets = each(true, false)
  calls = 60
  failing_call = each(0..=calls)
  with_tool(() => {
    if has_old_sheets { make_owls("Ada") }
    before = read_file(owls_sheets)
    write_file("owls.txt", "Ben")
    scenarios.main_host().edit_disk(disk => { disk.failing_calls = [failing_call] })
    result = run_command(owls_command)
    untried = scenarios.main_host().edit_disk(disk => replace(edit disk.failing_calls, []))

    // So every call that a run makes has had its turn.
    if failing_call == calls { expect not untried.is_empty() }

    is_lost = has_old_sheets and result.exit_code != 0 and read_file(owls_sheets) != before
    expect result.stderr.contains("removed") == is_lost
    if is_lost {
      expect result.exit_code == 1 and result.stderr.contains(owls_sheets)
    }

    if read_file(owls_sheets) is not none { expect titles_in(owls_sheets) == titles_in(owls_keys) }
  })
}

// --- Replacing files ---

// Makes a file call of the test's own on the simulated machine.
fn on_machine<T: Owned>(call: fn() -> T fails io.Error) -> T {
  scenarios.main_host().run_function(() => call() catch e { panic("{e}") })
}

fn set_mode(path: Path, mode: Int) { on_machine(() => file_details.chmod(path, mode)) }

// Returns a file's mode, owner and group.
fn permissions(path: Path) -> (Int, Int, Int) {
  details =
    on_machine(() => file_details.metadata(path, follow: false)) else panic("the file wasn't saved")
  (details.mode, details.user, details.group)
}

test "a class's new files have a new file's usual permissions" with scenarios {
  with_tool(() => {
    make_owls("Ada")
    for name in [owls_sheets, owls_keys] { expect permissions("./{name}").0 == 0o644 }
  })
}

test "a class's private files are still private after another run" with scenarios {
  with_tool(() => {
    make_owls("Ada")
    for name in [owls_sheets, owls_keys] { set_mode("./{name}", 0o600) }
    make_owls("Ada\nBen")
    for name in [owls_sheets, owls_keys] { expect permissions("./{name}").0 == 0o600 }
  })
}

// A file's owner can always read and write it.
type OtherRights = Int where 0 <= it <= 0o177
type Id = Int where 0 <= it <= 2

test "a run leaves each file that it replaces with the permissions that it had" (
  rights: [(OtherRights, Id, Id); 2],
) with scenarios {
  command = each("box 1 1 1 --seed 1", owls_command)
  with_tool(() => {
    write_file("owls.txt", "Ada")
    paths = run_command(command).stdout.lines()[..2].map(line => line.trim_prefix("Saved ./") + "")
    wanted = rights.map(((bits, user, group)) => (0o600 | bits, Int(user), Int(group)))
    for at, (mode, user, group) in wanted {
      set_mode("./{paths[at]}", mode)
      on_machine(() => file_details.chown("./{paths[at]}", user, group))
    }

    expect run_command(command).exit_code == 0
    expect paths.map(path => permissions("./{path}")) == wanted
  })
}

test "a class's read-only sheets are replaced, and stay read-only" with scenarios {
  with_tool(() => {
    make_owls("Ada")
    set_mode("./{owls_sheets}", 0o400)
    make_owls("Ben")
    expect titles_in(owls_sheets) == ["box 1 1 1, a4, seed 1 – 1. Ben"]
    expect permissions("./{owls_sheets}").0 == 0o400
  })
}

test "a class's sheets take the place of a link or an empty folder" with scenarios {
  is_link = each(true, false)
  with_tool(() => {
    path: Path = "./{owls_sheets}"
    on_machine(() => {
      if is_link { file_details.make_symlink("notes", path) } else { io.make_folders(path) }
    })

    make_owls("Ada")
    expect titles_in(owls_sheets) == titles_in(owls_keys) and saved("notes") == "hi"
  })
}
