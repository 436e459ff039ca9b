const longest = "Marie-Thérèse Núñez-Ångströmen"

fn names_in(list: Str) -> List<Text> { parse(list).map(entry => entry.name) }

test "ignores a byte order mark, line endings, padding and blank lines" {
  expect names_in("\u{feff}Sam\r\n\r\n \tZoë O'Neil \r\nSam\r\n  \r\nKit & <Bo>\r\n{longest}")
    == ["Sam", "Zoë O'Neil", "Sam", "Kit & <Bo>", longest]
  expect names_in("  {longest}\t\r") == [longest]
}

test "keeps everything else as it's written" {
  name = each("Jo  Ann", "\u{a0}Jo", "Zoe\u{308}", "\u{feff}Jo", "علی\u{200c}رضا")
  expect names_in("Ada\n{name}\n") == ["Ada", name]
}

// Returns a tab, and each of Unicode's separators and format characters.
fn unseen_chars() -> List<Text> {
  var found: List<Text> = ["\t"]
  for code in 0..=0x10ffff {
    char = Char.of(u32(code)) else continue
    label = unicode.category(char).label
    if label.starts_with("Z") or label == "Cf" { found.push("{char}") }
  }

  found
}

test "no child is named by characters that can't be seen" {
  chars = unseen_chars()
  expect chars.size > 180
  for unseen in chars + [chars.join("")] {
    expect parse("{unseen}\nAda\n{unseen}\r\n {unseen}\t{unseen}\nBen\n{unseen}")
      == [Entry { line: 2, name: "Ada", seed: none }, Entry { line: 5, name: "Ben", seed: none }]
    expect parse("Ada\n{unseen}: seed 5") fails BadList.bad_line(2, :no_name)
  }
}

test "a name that can be seen keeps the characters that can't" {
  for unseen in unseen_chars().filter(char => char != " " and char != "\t") {
    name = "{unseen}J{unseen}"
    expect names_in("Ada\n{name}\n{name}: seed 5") == ["Ada", name, name]
  }
}

test "counts a name's code points" {
  expect parse("🐍".repeat(30)).size == 1
  expect parse("e\u{308}".repeat(15) + "e") fails BadList.bad_line(1, :too_long)
}

test "reports the first bad name, counting blank lines" {
  expect parse("Ada\n\n{longest}s\nB\ten\n") fails BadList.bad_line(3, :too_long)
  expect parse(concat(["\r\nZo", [0xeb], "\nB\ten"])) fails BadList.bad_line(2, :not_utf8)
  expect parse("Sam\n".repeat(44) + "B\ten") fails BadList.bad_line(45, :has_control)
}

test "refuses a control character anywhere in a name" {
  line = each("B\ten", "Ada\rBen", "Ben\r\r", "Ben\r ", "\u{0}", "\u{c}Ben", "B\u{7f}", "B\u{85}")
  expect parse("{line}\n") fails BadList.bad_line(1, :has_control)
}

test "takes 1 to 40 names" {
  expect parse("Sam\n\n".repeat(40)).size == 40
  expect parse("Sam\n".repeat(41)) fails BadList.bad_count(41)
  expect parse(each("", "\u{feff}", " \r\n\t\n")) fails BadList.bad_count(0)
}

test "reads the seed after a name, however they're padded" (seed: u64) {
  gap = each("", " ", "\t \t")
  name = each("Ben", longest, "Table 3: Wrens", "Ben:")
  expect parse("Ada\n\n{gap}{name}{gap}: seed{gap}{seed}{gap}\r\n")
    == [Entry { line: 1, name: "Ada", seed: none }, Entry { line: 3, name, seed }]
}

expect parse("Ben: seed {"0".repeat(40)}7")[0].seed == 7

test "any other colon is part of a name" {
  name = each("Table 2: Owls", "Ben:seed", "Ben: Seed", "Ben:  seed", ": see")
  expect parse(name) == [Entry { line: 1, name, seed: none }]
}

test "refuses a name with a seed in it, whatever else is wrong with it" {
  name = each(
    "Ben:seed 5",
    "Ben: Seed 5",
    "Ben:  seed 5",
    "Ben:\tseed 5",
    "Linseed é 2",
    "seedSEED5",
    "{longest} seed 5",
  )
  expect parse(name) fails BadList.bad_line(1, :seed_in_name)
}

fn spelled(capitals: [Bool; 4]) -> Text {
  List.filled_by(4, at => (if capitals[at] { "SEED" } else { "seed" })[at..at + 1] + "").join("")
}

type Gap = List<Char> where it.size <= 4

// Returns what a teacher might type or paste between two words, which has no letter from A to Z.
fn typed(gap: Gap) -> Text {
  gap.filter(char => char is not 'a'..='z' | 'A'..='Z' | '\n').map(char => "{char}").join("")
}

test "however a seed is typed, it's kept or refused, and is never part of a name" (
  capitals: [Bool; 4],
  before: Gap,
  after: Gap,
  seed: u64,
) {
  name = each("", "Ben", "Ben: ", "Seedlings", longest)
  line = "{name}{typed(before)}{spelled(capitals)}{typed(after)}{seed}"
  if line.contains(": seed") {
    entries = parse(line) catch BadList.bad_line(1, _) { return }
    expect entries[0].seed is not none
  } else {
    expect parse(each(line, "{line}: seed 7")) fails BadList.bad_line(1, flaw)
      and flaw.message.contains("Ben: seed 500")
  }
}

type Letter = Char where it is 'a'..='z' | 'A'..='Z'

test "`seed` is part of a name if a letter comes before the next digit" (
  capitals: [Bool; 4],
  letter: Letter,
  number: u16,
) {
  word = spelled(capitals)
  name = each("{word}{letter}{number}", "{word} - {letter} {number}", "{number} {word}", "{word} ٥")
  expect parse(name) == [Entry { line: 1, name, seed: none }]
}

test "refuses all but a seed's digits after the first `: seed`" {
  rest = each(
    "",
    "ling",
    " -1",
    " +1",
    " 1 2",
    " 1_000",
    " 0x1",
    " ٥",
    "\u{a0}5",
    " 5\r\r",
    " 1: seed 2",
  )
  expect parse("Ada\nBen: seed{rest}\n") fails BadList.bad_line(2, :bad_seed)
}

test "the name before a seed is checked as any other is" {
  expect parse("{longest}s: seed 1") fails BadList.bad_line(1, :too_long)
  expect parse("Ben\r: seed 1") fails BadList.bad_line(1, :has_control)
  expect parse(each(": seed 1", " \t: seed 1", ": seed")) fails BadList.bad_line(1, :no_name)
}

expect parse("Sam: seed 1\n".repeat(41)) fails BadList.bad_count(41)

expect ["owls.txt", "lists/year.3.txt", "/a.b/owls", "../.owls", ".owls.txt"].map(
  path => class_name(path)
) == ["owls", "year.3", "owls", ".owls", ".owls"]
