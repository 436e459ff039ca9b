// Checks a child's number and name on finished pages, with none of the program's code.
import ./printout { between, group, measure }

// Returns what a text element says. It's held to the width that it gives, whatever the font, and
// keeps all of its spaces.
fn words_in(element: Str) -> Text {
  (tag, some(words)) = element.cut('>') else panic("a tag isn't closed")
  expect printout.attribute(tag, "lengthAdjust") == "spacingAndGlyphs"
  expect printout.attribute(tag, "xml:space") == "preserve"
  expect not words.has('<')
  words.replace("&lt;", "<").replace("&gt;", ">").replace("&#39;", "'").replace("&amp;", "&")
}

// Returns a child's heading, which has to be inside the margins and above the instructions.
pub fn heading(page: Str) -> Text {
  [title, caption, ..] =
    between(group(page, "heading"), "<text", "</text>") else panic("there's no heading")
  size = measure(title, "font-size")
  expect size > 2.8 and measure(title, "x") >= 7.0
  expect measure(title, "x") + measure(title, "textLength") < printout.paper_size(page).x - 6.99
  expect measure(title, "y") - size >= 7.0
  expect measure(title, "y") + 0.25 * size
    < measure(caption, "y") - 0.8 * measure(caption, "font-size")
  words_in(title)
}
