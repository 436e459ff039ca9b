// These tests run the real main on a simulated machine.
import server/scenarios { CommandResult, read_file, run_command, start_command }

fn with_tool(scene: fn()) {
  scenarios.run(main, autostart: false, files: [("notes", "hi")], scene)
}

fn saved(path: Str) -> Text { read_file(path) else panic("the file wasn't saved") }

test "saves a sheet and a key at the paper's size, in a new folder" with scenarios {
  with_tool(() => {
    expect run_command("box 1 1 1 --seed 7 --paper a3 --out class/monday") == CommandResult {
      stdout: """
        Saved class/monday/box-1-1-1-a3-seed7-sheet.svg
        Saved class/monday/box-1-1-1-a3-seed7-key.svg
        The cells are 87.7 mm wide, and the route takes 6 of them.

        """,
    }

    expect saved("class/monday/box-1-1-1-a3-seed7-sheet.svg")
      .contains("width='297mm' height='420mm'")
    expect saved("class/monday/box-1-1-1-a3-seed7-key.svg").contains("Key: box 1 1 1, a3, seed 7")
  })
}

test "the seed that's printed on a sheet makes it again" with scenarios {
  with_tool(() => {
    path = run_command("prism 5 3 4").stdout.lines()[0].trim_prefix("Saved ./") + ""
    sheet = saved(path)
    (_, some(rest)) = sheet.cut_text("prism 5 3 4, a4, seed ") else panic("there's no title")
    expect run_command("prism 5 3 4 -o again --seed {rest.cut('<').0}").exit_code == 0
    expect saved("again/{path}") == sheet
  })
}

test "says why it can't make a maze" with scenarios {
  (arguments, exit_code, message) = each(
    ("", u8(2), "a command is needed (see --help)"),
    ("box 3 0 3", u8(2), "DEPTH: must be at least 1 (see --help)"),
    ("prism 2 3 3", u8(2), "SIDES: must be at least 3 (see --help)"),
    (
      "box 99 99 99",
      u8(2),
      "the cells would be under 2 mm wide, so choose fewer cells or larger paper",
    ),
    ("box 3 3 3 --out notes", u8(1), "\"notes\": it isn't a folder"),
  )
  with_tool(() => {
    expect run_command(arguments) == CommandResult { exit_code, stderr: "mazebox: {message}\n" }
  })
}

test "both pages are saved even if nobody reads the output" with scenarios {
  with_tool(() => {
    command = start_command("box 2 2 2 --seed 1")
    command.close_output()
    expect command.wait_for_exit(10s) == 141
    expect read_file("box-2-2-2-a4-seed1-sheet.svg") is not none
    expect read_file("box-2-2-2-a4-seed1-key.svg") is not none
  })
}

test "whatever stops a run, a sheet is never left without its key" with scenarios {
  with_tool(() => {
    _ = simulate(() => run_command("box 1 1 1 --seed 1"))
    if read_file("box-1-1-1-a4-seed1-sheet.svg") is some(sheet) {
      expect sheet.ends_with("</svg>\n")
      expect saved("box-1-1-1-a4-seed1-key.svg").ends_with("</svg>\n")
    }
  })
}
