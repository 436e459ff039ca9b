// Reads the list of a class, which has a name on each line, and perhaps a seed after it.
import unicode

const max_names = 40
const max_name_chars = 30

const byte_order_mark = "\u{feff}"
const padding = ascii_set(" \t")
const seed_mark = ": seed"

// A child's place on the list. They have a seed if they're keeping the maze that it makes.
pub data Entry { line: Int, name: Text, seed: u64? }

pub table Flaw | message: LogLine {
  not_utf8     | "the name isn't UTF-8"
  too_long     | "the name has more than {max_name_chars} characters"
  has_control  | "the name has a control character in it"
  no_name      | "there's no name before the seed"
  seed_in_name | "the name looks like a mistyped seed, so to keep one, write it as in `Ben: seed 500`"
  bad_seed     | "the seed must be in digits, from 0 to {u64.max_value()}"
}

// Lines count from 1, and include the blank ones.
pub type BadList = bad_line(line: Int, flaw: Flaw) | bad_count(names: Int)

pub fn BadList.message(self) -> LogLine {
  match self {
    :bad_line(line, flaw) => "line {line}: {flaw.message}"
    :bad_count(names) => "a class needs 1 to {max_names} names, and this list has {names}"
  }
}

pub fn parse(contents: [u8]) -> List<Entry> {
  var entries = List<Entry>(), line_number = 0
  for line in (contents.strip_prefix(byte_order_mark) else contents).split('\n') {
    line_number += 1
    text = line.utf8() else fail BadList.bad_line(line_number, :not_utf8)
    written = text.trim_suffix("\r").trim_chars(padding)
    if not looks_blank(written) { entries.push(parse_entry(line_number, written)) }
  }

  if not (1 <= entries.size <= max_names) { fail BadList.bad_count(entries.size) }
  entries
}

fn parse_entry(line: Int, text: Str) -> Entry {
  (before, after) = text.cut_text(seed_mark)
  name = before.trim_chars(padding)
  if flaw_in(name) is some(flaw) { fail BadList.bad_line(line, flaw) }

  digits = after else return Entry { line, name, seed: none }
  seed = digits.trim_chars(padding).to_u64() else fail BadList.bad_line(line, :bad_seed)
  Entry { line, name, seed }
}

fn flaw_in(name: Str) -> Flaw? {
  if looks_blank(name) { return :no_name }

  // This comes before the rest, since a mistyped seed can also make a name too long.
  if has_seed_in_it(name) { return :seed_in_name }
  if name.char_count() > max_name_chars { return :too_long }
  if name.chars.any(char => unicode.category(char) == :control) { :has_control } else { none }
}

fn looks_blank(text: Str) -> Bool {
  text.chars.all(char => {
    char == '\t'
      or unicode.category(char) is :space_separator | :line_separator | :paragraph_separator
        | :format
  })
}

// Returns whether `seed`, in any capitals, is followed by a digit with no letter between.
fn has_seed_in_it(name: Str) -> Bool {
  name.lower_ascii().split_text("seed").list()[1..].any(rest => {
    rest.bytes.first_where(byte => byte.is_letter() or byte.is_digit()) is some('0'..='9')
  })
}

// Returns a list's file name, without its folders or its last extension.
pub fn class_name(path: Str) -> Text {
  file_name = path.cut_last('/').1 else path
  (stem, extension) = file_name.cut_last('.')
  if extension is none or stem.is_empty() { file_name } else { stem }
}
