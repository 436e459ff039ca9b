const longest = "Marie-Thérèse Núñez-Ångströmen"

fn names_in(list: Str) -> List<Text> { parse(list).map(entry => entry.name) }

test "ignores a byte order mark, line endings, padding and blank lines" {
  expect names_in("\u{feff}Sam\r\n\r\n \tZoë O'Neil \r\nSam\r\n  \r\nKit & <Bo>\r\n{longest}")
    == ["Sam", "Zoë O'Neil", "Sam", "Kit & <Bo>", longest]
  expect names_in("  {longest}\t\r") == [longest]
}

test "keeps everything else as it's written" {
  name = each("Jo  Ann", "\u{a0}Jo", "Zoe\u{308}", "\u{feff}Jo", "علی\u{200c}رضا")
  expect names_in("Ada\n{name}\n") == ["Ada", name]
}

test "counts a name's code points" {
  expect parse("🐍".repeat(30)).size == 1
  expect parse("e\u{308}".repeat(15) + "e") fails BadList.bad_name(1, :too_long)
}

test "reports the first bad name, counting blank lines" {
  expect parse("Ada\n\n{longest}s\nB\ten\n") fails BadList.bad_name(3, :too_long)
  expect parse(concat(["\r\nZo", [0xeb], "\nB\ten"])) fails BadList.bad_name(2, :not_utf8)
  expect parse("Sam\n".repeat(44) + "B\ten") fails BadList.bad_name(45, :has_control)
}

test "refuses a control character anywhere in a name" {
  line = each("B\ten", "Ada\rBen", "Ben\r\r", "Ben\r ", "\u{0}", "\u{c}Ben", "B\u{7f}", "B\u{85}")
  expect parse("{line}\n") fails BadList.bad_name(1, :has_control)
}

test "takes 1 to 40 names" {
  expect parse("Sam\n\n".repeat(40)).size == 40
  expect parse("Sam\n".repeat(41)) fails BadList.bad_count(41)
  expect parse(each("", "\u{feff}", " \r\n\t\n")) fails BadList.bad_count(0)
}

expect ["owls.txt", "lists/year.3.txt", "/a.b/owls", "../.owls", ".owls.txt"].map(
  path => class_name(path)
) == ["owls", "year.3", "owls", ".owls", ".owls"]
