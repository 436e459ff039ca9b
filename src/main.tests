// These tests run the real main on a simulated machine. Those about saving are in saving.tests.
import server/scenarios { CommandResult, read_file, run_command, start_command, write_file }
import ./inspection
import ./naming
import ./printout
import ./samples { Awkward }

pub fn with_tool(scene: fn()) {
  scenarios.run(main, autostart: false, files: [("notes", "hi")], scene)
}

pub fn saved(path: Str) -> Text { read_file(path) else panic("the file wasn't saved") }

fn pages_in(path: Str) -> List<Text> {
  file = saved(path)
  expect file.starts_with("<!doctype html>") and file.ends_with("</html>\n")
  printout.between(file, "<svg", "</svg>")
}

// Returns what each page's heading says after "Snake maze" or "Key".
pub fn titles_in(path: Str) -> List<Text> {
  pages_in(path)
    .map(page => naming.heading(page).trim_prefix("Snake maze: ").trim_prefix("Key: ") + "")
}

// A name can be no longer than this one.
const longest = "Marie-Thérèse Núñez-Ångströmen"

pub const owls_command = "box 1 1 1 --seed 1 --class owls.txt"
pub const owls_sheets = "box-1-1-1-a4-seed1-owls-sheets.html"
pub const owls_keys = "box-1-1-1-a4-seed1-owls-keys.html"

pub fn make_owls(list: Str) {
  write_file("owls.txt", list)
  expect run_command(owls_command).exit_code == 0
}

// --- A single run ---

// `stem` is how both files' paths begin.
fn single_saved(stem: Str, cell_size: Str, route_cells: Int, warnings: Str = "") -> CommandResult {
  stdout = """
    Saved {stem}-sheet.svg
    Saved {stem}-key.svg
    The cells are {cell_size} mm wide, and the route takes {route_cells} of them.

    """
  CommandResult { stdout, stderr: warnings }
}

test "saves a sheet and a key at the paper's size, in a new folder" with scenarios {
  with_tool(() => {
    expect run_command("box 1 1 1 --seed 7 --paper a3 --out class/monday")
      == single_saved("class/monday/box-1-1-1-a3-seed7", "87.7", 6)

    expect saved("class/monday/box-1-1-1-a3-seed7-sheet.svg")
      .contains("width='297mm' height='420mm'")
    expect saved("class/monday/box-1-1-1-a3-seed7-key.svg").contains("Key: box 1 1 1, a3, seed 7")
  })
}

test "saves in this folder, on A4, unless it's told otherwise" with scenarios {
  (arguments, stem, cell_size, route_cells) = each(
    ("box 6 6 6 --seed 1", "./box-6-6-6-a4-seed1", "10.0", 73),
    (
      "prism 6 4 5 --paper letter --seed 12 -o print/monday",
      "print/monday/prism-6-4-5-letter-seed12",
      "9.8",
      59,
    ),
  )
  with_tool(() => {
    expect run_command(arguments) == single_saved(stem, cell_size, route_cells)
  })
}

test "the seed that's printed on a sheet makes it again" with scenarios {
  with_tool(() => {
    path = run_command("prism 5 3 4").stdout.lines()[0].trim_prefix("Saved ./") + ""
    sheet = saved(path)
    (_, some(rest)) = sheet.cut_text("prism 5 3 4, a4, seed ") else panic("there's no title")
    expect run_command("prism 5 3 4 -o again --seed {rest.cut('<').0}").exit_code == 0
    expect saved("again/{path}") == sheet
  })
}

// --- A class ---

// `stem` is how both files' paths begin, and `children` has the line that's printed for each.
fn class_saved(stem: Str, cell_size: Str, children: [Text], warnings: Str = "") -> CommandResult {
  stdout = """
    Saved {stem}-sheets.html
    Saved {stem}-keys.html
    The cells are {cell_size} mm wide.
    {children.join("\n")}

    """
  CommandResult { stdout, stderr: warnings }
}

fn expect_cube_class(list: Str, children: [Text], seed: u64 = 1) {
  with_tool(() => {
    write_file("owls.txt", list)
    expect run_command("box 6 6 6 --seed {seed} --class owls.txt")
      == class_saved("./box-6-6-6-a4-seed{seed}-owls", "10.0", children)
  })
}

test "saves a class's sheets and keys in two files" with scenarios {
  expect_cube_class("Ada\nBen\n", ["1. Ada: seed 1, route 73", "2. Ben: seed 2, route 74"])
}

test "every child has one sheet and its key, in the list's order" with scenarios {
  with_tool(() => {
    write_file(
      "lists/year.3.txt",
      "\u{feff}Sam\r\n\r\n \tZoë O'Neil \r\nSam\r\n  \r\nKit & <Bo>\r\n{longest}",
    )
    command = "prism 6 4 5 --paper letter --seed 12 --class lists/year.3.txt --out print"
    expect run_command(command) == class_saved("print/prism-6-4-5-letter-seed12-year.3", "9.8", [
      "1. Sam: seed 12, route 59",
      "2. Zoë O'Neil: seed 13, route 61",
      "3. Sam: seed 14, route 59",
      "4. Kit & <Bo>: seed 15, route 59",
      "5. {longest}: seed 16, route 60",
    ])

    sheets = pages_in("print/prism-6-4-5-letter-seed12-year.3-sheets.html")
    keys = pages_in("print/prism-6-4-5-letter-seed12-year.3-keys.html")
    expect sheets.size == 5 and keys.size == 5
    for at, name in ["Sam", "Zoë O'Neil", "Sam", "Kit & <Bo>", longest] {
      title = "prism 6 4 5, letter, seed {12 + at} – {at + 1}. {name}"
      expect naming.heading(sheets[at]) == "Snake maze: {title}"
      expect naming.heading(keys[at]) == "Key: {title}"
      inspection.check_all(sheets[at], keys[at])
    }
  })
}

test "a class's fresh seed makes the same set again" with scenarios {
  with_tool(() => {
    write_file("owls.txt", "Ada\nBen\n")
    path = run_command("box 2 2 2 --class owls.txt").stdout.lines()[0].trim_prefix("Saved ./") + ""
    seed = printout.between(path, "seed", "-")[0]
    expect run_command("box 2 2 2 --class owls.txt -o again --seed {seed}").exit_code == 0
    expect saved("again/{path}") == saved(path)
  })
}

// --- Kept seeds ---

test "a child keeps the seed on their line, and the others are dealt theirs" with scenarios {
  expect_cube_class("Ada\nBen: seed 500\nCleo\n", [
    "1. Ada: seed 1, route 73",
    "2. Ben: seed 500, route 72",
    "3. Cleo: seed 2, route 74",
  ])
}

test "the seeds that are dealt around kept ones go on from 0 after the largest" with scenarios {
  expect_cube_class(
    "Ada: seed 800\nBen\nCleo: seed 600\nDev\nEli\n",
    [
      "1. Ada: seed 800, route 73",
      "2. Ben: seed 18446744073709551615, route 73",
      "3. Cleo: seed 600, route 73",
      "4. Dev: seed 0, route 73",
      "5. Eli: seed 1, route 73",
    ],
    seed: 18446744073709551615,
  )
}

test "a seed is skipped if its route is like one that a later child keeps" with scenarios {
  with_tool(() => {
    write_file("owls.txt", "Ada\nBen\nCleo: seed003\n")
    expect run_command("box 3 3 3 --seed 1 --class owls.txt")
      == class_saved("./box-3-3-3-a4-seed1-owls", "20.0", [
        "1. Ada: seed 2, route 19",
        "2. Ben: seed 5, route 19",
        "3. Cleo: seed 3, route 19",
      ])
  })
}

test "the files are named for --seed even if every child keeps another" with scenarios {
  with_tool(() => {
    write_file("lists/year.3.txt", "Sam: seed 90210\nSam: seed 0\nZoë: seed 18446744073709551615\n")
    command = "prism 6 4 5 --paper letter --seed 7 --class lists/year.3.txt --out print"
    expect run_command(command) == class_saved("print/prism-6-4-5-letter-seed7-year.3", "9.8", [
      "1. Sam: seed 90210, route 59",
      "2. Sam: seed 0, route 58",
      "3. Zoë: seed 18446744073709551615, route 57",
    ])

    sheets = pages_in("print/prism-6-4-5-letter-seed7-year.3-sheets.html")
    expect naming.heading(sheets[2])
      == "Snake maze: prism 6 4 5, letter, seed 18446744073709551615 – 3. Zoë"
  })
}

test "a kept seed is in its child's headings, and only their name is on the solid" with scenarios {
  with_tool(() => {
    write_file(
      "owls.txt",
      "\u{feff}{longest}: seed 314159\r\n\r\nTable 2: Owls\r\n \tKit & <Bo> \t: seed \t 42 \r\n"
        + "Table 3: Wrens: seed 7000\r\nDev",
    )
    expect run_command("box 4 5 6 --seed 20 --class owls.txt")
      == class_saved("./box-4-5-6-a4-seed20-owls", "12.9", [
        "1. {longest}: seed 314159, route 52",
        "2. Table 2: Owls: seed 20, route 51",
        "3. Kit & <Bo>: seed 42, route 51",
        "4. Table 3: Wrens: seed 7000, route 50",
        "5. Dev: seed 21, route 51",
      ])

    sheets = pages_in("box-4-5-6-a4-seed20-owls-sheets.html")
    keys = pages_in("box-4-5-6-a4-seed20-owls-keys.html")
    for (at, seed, label) in [(0, 314159, "1. {longest}"), (2, 42, "3. Kit & <Bo>")] {
      for page in [sheets[at], keys[at]] {
        expect naming.heading(page).ends_with("box 4 5 6, a4, seed {seed} – {label}")
        naming.check_face(page, label)
      }

      inspection.check_all(sheets[at], keys[at])
    }
  })
}

// --- Refused command lines and solids ---

fn refused(message: Str) -> CommandResult {
  CommandResult { exit_code: 2, stderr: "mazebox: {message}\n" }
}

test "a wrong command line is refused" with scenarios {
  (arguments, message) = each(
    ("", "a command is needed"),
    ("box 3 0 3", "DEPTH: must be at least 1"),
    ("prism 2 3 3", "SIDES: must be at least 3"),
  )
  with_tool(() => {
    expect run_command(arguments) == refused("{message} (see --help)")
  })
}

test "a refused solid is told why, and what to choose instead" with scenarios {
  tiny_cells = "the cells would be under 2 mm wide, so choose fewer cells"
  thin_tabs = "the glue tabs would be under 1 mm deep, so choose a simpler solid"
  too_many_sides = "a prism can have at most 54 sides, or its glue tabs would be too slender"
  (arguments, message) = each(
    ("box 31 31 31 --seed 1", "{tiny_cells} or larger paper"),
    ("box 99 99 99", "{tiny_cells} or larger paper"),
    ("box 1 99 1", "{thin_tabs} or larger paper"),
    // No paper takes these.
    ("box 200 200 200", "{tiny_cells}"),
    ("prism 40 1 400 --paper a0", "{thin_tabs}"),
    ("prism 60 1 30 --paper a0 --seed 1", "{too_many_sides}"),
    ("prism 55 1 1", "{too_many_sides}"),
  )
  with_tool(() => { expect run_command(arguments) == refused(message) })
}

test "larger paper is suggested just if A0 takes the solid" (sample: Awkward, paper: Paper)
    with scenarios {
  set_time_limit(120s)
  (solid, words) = match sample {
    :box(width, depth, height) => (Solid.box(width, depth, height), "box {width} {depth} {height}")
    :prism(sides, width, height) =>
      (Solid.prism(sides, width, height), "prism {sides} {width} {height}")
  }

  if is_taken(solid, paper) { return }
  with_tool(() => {
    result = run_command("{words} --paper {paper.name}")
    expect result.exit_code == 2
    expect result.stderr.contains("paper") == is_taken(solid, :a0)
    expect result.stderr.contains("larger paper") == is_taken(solid, :a0)
    expect result.stderr.contains("at most 54 sides") == (solid.side_count() > 54)
  })
}

fn is_taken(solid: Solid, paper: Paper) -> Bool {
  _ = layout.arrange(solid, paper) catch _ { return false }
  true
}

// --- Refused classes ---

// The list is refused with this message, and the last run's files are left alone.
fn expect_refused_class(list: Str, message: Str) {
  with_tool(() => {
    make_owls("Ada")
    before = (saved(owls_sheets), saved(owls_keys))
    write_file("owls.txt", list)
    expect run_command(owls_command) == refused(message)
    expect (saved(owls_sheets), saved(owls_keys)) == before
  })
}

test "a class is refused if its solid has too few routes" with scenarios {
  expect_refused_class(
    "Sam\n".repeat(11),
    "found only 10 different routes for 11 children, so choose more cells",
  )
}

test "a class is refused if two children keep the same seed" with scenarios {
  expect_refused_class(
    "Ada\nBen: seed 500\n\n".repeat(2),
    "line 5: the seed's route is like line 2's, so take the seed off one of them",
  )
}

test "a class is refused if two children keep seeds whose routes are alike" with scenarios {
  with_tool(() => {
    write_file("owls.txt", "Ada: seed 1\nBen\n\nCleo: seed 3\n")
    expect run_command("box 3 3 3 --seed 1 --class owls.txt")
      == refused("line 4: the seed's route is like line 1's, so take the seed off one of them")
  })
}

test "a class fails as a single run does if its solid or its folder won't do" with scenarios {
  arguments = each("box 99 99 99", "box 3 3 3 --out notes")
  with_tool(() => {
    write_file("owls.txt", "Ada")
    expect run_command("{arguments} --class owls.txt") == run_command(arguments)
  })
}

// --- Reading a class's list ---

test "a name may have `seed` in it, if no number comes next" with scenarios {
  expect_cube_class("Seedlings 2\nTable 3: Seed\nSeed: seed 500\n", [
    "1. Seedlings 2: seed 1, route 73",
    "2. Table 3: Seed: seed 2, route 74",
    "3. Seed: seed 500, route 72",
  ])
}

test "a line that only looks blank isn't a child" with scenarios {
  expect_cube_class("Ada\n\u{a0}\n\u{200b}\n\u{feff}\r\n\u{3000}\t\u{200e}\nBen\n", [
    "1. Ada: seed 1, route 73",
    "2. Ben: seed 2, route 74",
  ])
}

test "a list is refused at its first bad line" with scenarios {
  too_long = "the name has more than 30 characters"
  no_name = "there's no name before the seed"
  bad_seed = "the seed must be in digits, from 0 to 18446744073709551615"
  mistyped = "the name looks like a mistyped seed, so to keep one, write it as in `Ben: seed 500`"
  (list, line, reason) = each(
    ("Ada\n\n{longest}s\nB\ten\n", 3, too_long),
    ("Ada: seed 500\n{longest}s: seed 600\n", 2, too_long),
    ("Ada\nBen: seed 500\nCleo\n : seed 600\n", 4, no_name),
    ("Ada\n\u{a0}\n\u{200b}: seed 5\n", 3, no_name),
    ("Ada: seed 500\n\nBen: seed 18446744073709551616\n", 3, bad_seed),
    ("Ada\nBen: seed 12, route 74\nCleo: seed\n", 2, bad_seed),
    ("Ada\nBen: Seed 500\n", 2, mistyped),
    ("Ada\nBen:seed 500\n", 2, mistyped),
    ("Ada\nBen seed 500\n", 2, mistyped),
    ("Ada\nBen:  seed 500\n", 2, mistyped),
    ("Ada: seed 500\n\nBen:\u{a0}seed 7\nCleo seed 8\n", 3, mistyped),
  )
  expect_refused_class(list, "\"owls.txt\": line {line}: {reason}")
}

test "a list is refused if it has too few names or too many" with scenarios {
  names = each(0, 41)
  expect_refused_class(
    "Sam\n".repeat(names) + "\n",
    "\"owls.txt\": a class needs 1 to 40 names, and this list has {names}",
  )
}

test "an unreadable list is refused by name" with scenarios {
  with_tool(() => {
    expect run_command(owls_command) == refused("\"owls.txt\": no such file or folder")
    write_file("owls.txt", "Ada\n")
    expect run_command("box 3 3 3 --seed 1 --class wrens.txt")
      == refused("\"wrens.txt\": no such file or folder")
    expect read_file(owls_sheets) is none and read_file(owls_keys) is none
  })
}

// --- Warnings of small letters ---

fn warning_for(seed: u64) -> Text {
  "mazebox: the key for seed {seed} has small letters, which may be hard to read\n"
}

// On this prism, seed 201922 has disks of 2.3 mm, and the smallest of seed 201921's is 2.9 mm.
const crowded_prism = "prism 45 2 18"

test "a key with small letters is saved with a warning" with scenarios {
  set_time_limit(120s)
  with_tool(() => {
    expect run_command("{crowded_prism} --seed 201922")
      == single_saved("./prism-45-2-18-a4-seed201922", "2.7", 639, warnings: warning_for(201922))
  })
}

test "a class is warned of just the keys that have small letters" with scenarios {
  set_time_limit(120s)
  with_tool(() => {
    write_file("owls.txt", "Ada\nBen\nCleo\n")
    expect run_command("{crowded_prism} --seed 201921 --class owls.txt") == class_saved(
      "./prism-45-2-18-a4-seed201921-owls",
      "2.7",
      [
        "1. Ada: seed 201921, route 617",
        "2. Ben: seed 201922, route 639",
        "3. Cleo: seed 201923, route 604",
      ],
      warnings: warning_for(201922),
    )
  })
}

test "a class whose letters have all found room gets no warning" with scenarios {
  with_tool(() => {
    write_file("owls.txt", "Ada\nBen\n")
    expect run_command("prism 12 8 8 --seed 420 --class owls.txt")
      == class_saved("./prism-12-8-8-a4-seed420-owls", "3.3", [
        "1. Ada: seed 420, route 395",
        "2. Ben: seed 421, route 451",
      ])
  })
}

// Returns the warnings that these keys call for, going by what's printed on them.
fn warnings_for(keys: [Text]) -> Text {
  keys
    .filter(key => printout.disks(key).any(disk => 2.0 * disk.radius < 2.5))
    .map(key => printout.between(key, ", seed ", "<")[0].cut(' ').0 + "")
    .map(seed => warning_for(seed.to_u64() else panic("a key has no seed")))
    .join("")
}

test "however a run ends, each saved key with a disk under 2.5 mm was warned of" with scenarios {
  set_time_limit(120s)
  (options, sheet, key) = each(
    ("--seed 201922", "seed201922-sheet.svg", "seed201922-key.svg"),
    ("--seed 201921", "seed201921-sheet.svg", "seed201921-key.svg"),
    ("--seed 1 --class owls.txt", "seed1-owls-sheets.html", "seed1-owls-keys.html"),
  )
  is_output_closed = each(false, true)
  with_tool(() => {
    write_file("owls.txt", "Ada\nBen: seed 201922\n")

    // A folder in a single sheet's place ends the run just after its key is saved.
    is_blocked = not is_output_closed and sheet.ends_with(".svg")
    if is_blocked { write_file("prism-45-2-18-a4-{sheet}/note", "in the way") }

    command = start_command("{crowded_prism} {options}")
    if is_output_closed { command.close_output() }
    expect command.wait_for_exit(10s)
      == if is_output_closed { 141 } else if is_blocked { 1 } else { 0 }

    keys = printout.between(saved("prism-45-2-18-a4-{key}"), "<svg", "</svg>")
    warnings = command.stderr().lines().filter(line => line.contains("small letters"))
    expect warnings.map(line => "{line}\n").join("") == warnings_for(keys)
  })
}
