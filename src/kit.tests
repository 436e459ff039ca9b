// These check the rules in NOTES.md on the finished pages.
import vectors { vec2 }
import ./inspection
import ./printout { Flat, group, strokes }
import ./samples { Sample }

fn kit_for(sample: Sample, paper: Paper, seed: u64) -> Kit {
  make(Recipe { solid: sample.solid(), paper, seed })
}

// These come from the papers' standards, and not from the program's table.
fn size_of(paper: Paper) -> Flat {
  inch = 25.4
  match paper {
    :a4 => vec2(210.0, 297.0)
    :a3 => vec2(297.0, 420.0)
    :a2 => vec2(420.0, 594.0)
    :a1 => vec2(594.0, 841.0)
    :a0 => vec2(841.0, 1189.0)
    :letter => vec2(8.5, 11.0) * inch
    :tabloid => vec2(11.0, 17.0) * inch
  }
}

test "both pages print at their true size on every paper" {
  paper = each(Paper.all)
  pages = kit_for(:box(2, 3, 4), paper, 0)
  for page in [pages.sheet, pages.key] {
    expect printout.touches(printout.paper_size(page), size_of(paper))
  }
}

test "the red line goes around the outside, and every hinge is dotted" (
  sample: Sample,
  paper: Paper,
) {
  inspection.check_guide_lines(kit_for(sample, paper, 0).sheet)
}

test "the sheet folds shut, with one tab on each seam and none on a fold" (
  sample: Sample,
  paper: Paper,
) {
  inspection.check_seams(kit_for(sample, paper, 0).sheet)
}

test "no outline enters another face or tab, or leaves the page" (sample: Sample, paper: Paper) {
  inspection.check_overlaps(kit_for(sample, paper, 0).sheet)
}

test "a wall on an edge meets a wall, so a passage meets a passage" (
  sample: Sample,
  paper: Paper,
  seed: u64,
) {
  inspection.check_walls_at_edges(kit_for(sample, paper, seed).sheet)
}

test "the folded walls have no ring and no island" (sample: Sample, paper: Paper, seed: u64) {
  inspection.check_one_route(kit_for(sample, paper, seed).sheet)
}

test "the key's snake solves the sheet, and goes over every face" (
  sample: Sample,
  paper: Paper,
  seed: u64,
) {
  pages = kit_for(sample, paper, seed)
  inspection.check_snake(pages.sheet, pages.key)
}

test "both ends of each break in the snake have the same letter" (
  sample: Sample,
  paper: Paper,
  seed: u64,
) {
  inspection.check_letters(kit_for(sample, paper, seed).key)
}

test "another seed gives another maze" {
  expect strokes(kit_for(:box(4, 4, 4), :a4, 1).sheet, "walls")
    != strokes(kit_for(:box(4, 4, 4), :a4, 2).sheet, "walls")
}

test "a key that once ran out of room has all of its letters" {
  page = make(Recipe { solid: :prism(48, 2, 22), paper: :a4, seed: 4 }).key
  expect group(page, "letters").count("<text") == 2 * (strokes(page, "snake").size - 1)
}
