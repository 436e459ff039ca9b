// Estimates the size of a line of bold text, in ems.
import unicode
import vectors { vec2 }
import ./geometry { Point }

// How far the baseline is below the middle of a line.
pub const baseline_drop = 0.35

// A line this high has room for one accent on a capital, and half of a second.
const line_height = 1.4
const accents_in_line = 1.5
const accent_height = 0.3

// Returns the largest font size at which a line fits in a rectangle.
pub fn size_to_fit(text: Str, room: Point) -> F64 {
  sizes = room / vec2(width(text), height(text))
  min(sizes.x, sizes.y)
}

pub fn width(text: Str) -> F64 { unicode.nfd(text).char_list().sum(char => advance(char)) }

// Further accents may pile up either above or below.
pub fn height(text: Str) -> F64 {
  var pile = 0, tallest = 0
  for char in unicode.nfd(text).chars {
    pile = if unicode.category(char) == :nonspacing_mark { pile + 1 } else { 0 }
    tallest = max(tallest, pile)
  }

  line_height + 2.0 * accent_height * max(F64(tallest) - accents_in_line, 0.0)
}

// These are close to Helvetica's and Arial's.
fn advance(char: Char) -> F64 {
  match char {
    ' ' | '.' | ',' | '\'' | '’' | 'i' | 'j' | 'l' | 'I' => 0.28
    '-' | ':' | '(' | ')' | 'f' | 'r' | 't' => 0.35
    'm' | 'w' | 'M' | 'W' => 0.87
    _ if unicode.char_width(char) == 0 => 0.0
    _ if unicode.char_width(char) == 2 => 1.0
    _ if unicode.is_upper(char) => 0.72
    else => 0.59
  }
}
