# A maze around a box

`mazebox` makes a maze that wraps around a paper box or prism. Children cut it out, fold and glue
it, and then turn it in their hands to lead a snake to an apple. The only route goes over every face.

A run saves two SVG pages: a cutting **sheet** with glue tabs, and a flat **key** that shows the
route, with matching letters wherever it leaves one cut edge and comes back at another. It can also
make a named set for a whole class.

## Running it

    stet build -o tmp/mazebox
    tmp/mazebox box 6 6 6 --out tmp/mazes
    tmp/mazebox prism 6 4 5 --paper letter --seed 12 --out tmp/mazes
    tmp/mazebox box 6 6 6 --class owls.txt --out tmp/mazes

| Write | For |
|-|-|
| `box WIDTH DEPTH HEIGHT` | a box, measured in cells |
| `prism SIDES WIDTH HEIGHT` | a prism with 3 or more equal sides, each WIDTH by HEIGHT cells |
| `--paper NAME` | a4 (the default), a3, a2, a1, a0, letter or tabloid |
| `--seed N` | the same maze again, with the same solid and paper. Both pages show their seed |
| `--out FOLDER` | where to save, if not in this folder |
| `--class FILE` | a different maze for each name in the file |

The solid is as large as the paper allows, so `box 6 6 6` makes a 6 cm cube with 1 cm cells. More
cells make a harder maze. Open the sheet in a browser, and print it on thin card, at 100% and
with no added margins.

## A whole class
Put a name on each line of a UTF-8 file. There can be 1 to 40 names, each of up to 30 code points and
with no control characters. Blank lines, and spaces and tabs around a name, are ignored. A line is
blank if it has only tabs and Unicode's separators (Z) and format characters (Cf), such as no-break
and zero-width spaces. Children are numbered from 1, so two may share a name.

`box 6 6 6 --seed 1 --class owls.txt` prints:

    Saved ./box-6-6-6-a4-seed1-owls-sheets.html
    Saved ./box-6-6-6-a4-seed1-owls-keys.html
    The cells are 10.0 mm wide.
    1. Ada: seed 1, route 73
    2. Ben: seed 2, route 74

The last number counts the route's cells. Each file prints from a browser in one go, with a page for
each child. Their number and name are in the heading, and on one of the solid's largest faces.

Each child gets the next seed whose route isn't like an earlier child's. Two routes are alike if the
solids can be turned so that both cross the same edges, at the same places, in the same order. If
1,000 seeds give too few routes, the class is refused, so choose more cells. For a latecomer, add
their name at the end, and run it again with the first seed. That replaces both files, which keep
their permissions, and changes nobody else's maze. The old sheets are removed first, and if a save
then fails, the message says so.

### Keeping a maze when the list changes
Sorting the list, or taking a child off it, gives other children new mazes. To let a child keep
theirs, copy the seed from their sheet's heading into the list, and use the same solid and paper:

    Ada
    Ben: seed 500
    Cleo

Ben keeps seed 500, and doesn't use up a turn, so with `--seed 1` Ada gets 1 and Cleo gets 2. Any
number of children may keep a seed, so copy one for every sheet that's already printed. Children are
still numbered by their place in the list, so match an old sheet to its new key by the seed. The
files' names still have `--seed`, or the fresh seed.

The name is what comes before the first `: seed`, and all that follows must be digits, from 0 to
18446744073709551615. Spaces and tabs around either are ignored, and any other colon is part of the
name. A line with a blank name, or no such number, is refused. So is a mistyped seed, as Limits says.

Routes still all differ. Nobody is dealt one that's like a kept one, wherever that is in the list, so
a latecomer who brings a seed can change the maze of a child who has none. If two kept seeds are the
same, or their routes are alike, the class is refused, and the message gives both lines.

## Limits
- **Names.** A name is refused if `seed`, in any capitals, is followed in it by a digit 0 to 9, with
  no letter A to Z between. That catches a mistyped seed, such as `Ben: Seed 500` or `Ben seed 500`,
  but `Linseed 2` too. `Seedlings 2` is a name.
- **Sides.** Every prism of over 54 sides is refused, on any paper, since its tabs would be too
  slender to cut and glue.
- **Size.** A solid is refused if its cells would be under 2 mm wide, or a tab under 1 mm deep. Thin
  tabs can rule out a box, or a prism with few sides or many, mostly if it's flat or long. On A4
  that includes `box 1 99 1`, `prism 10 12 1`, `prism 24 1 60` and `prism 32 1 1`. The message only
  suggests larger paper if A0 would take the solid.
- **Small letters.** A key's letters are on disks 5.6 mm wide, which may sit on dead ends. One that
  lacks room shrinks, and there's no smallest size, whatever the number of sides. It depends on the
  seed, and is commonest with over 30 sides and small cells. For example, the smallest disks of
  `prism 48 2 20 --paper letter --seed 554467` are 1.8 mm wide. If any disk is under 2.5 mm, the
  pages are saved as usual, and a warning of "small letters" on standard error gives that key's
  seed, in a class too. Try another seed, or fewer cells.

## What's proved
The proofs are about mazes and sets that do get made, before they're drawn. So two things are only
tested throughout: that the pages show what was worked out, and that a good solid or class is made,
with no refusal or panic.

| Proved | Only tested |
|-|-|
| There is exactly one route from the snake to the apple. | That the printed walls leave just the maze's passages open. |
| That route has a cell on every face. | Where each cell lies on its face. |
| A passage only joins cells that are listed as neighbors. | That those cells really touch. |
| Each edge of a face meets just one edge of another, with as many cells along it. A wall that's open from one side is open from the other. | That the cells along the two edges line up. |
| The solid is laid out for the size and paper that were asked for, and its maze is for the same solid. | That it fits on the paper. |
| Each cut seam has exactly one glue tab, joined to one of its two edges. No fold has any. | That the faces at a fold lie together on the page. A tab's shape, and that it overlaps nothing. |
| Each seam crossing that's found on the route gets two marks for the key, where it leaves and where it comes back, numbered in order. | Finding the crossings, turning the numbers into letters, and finding room for them. |
| Growing a crowded key's letters never leaves one smaller than it started. | That they start at a size that fits them all, and that each grows as far as it has room to. |
| If a key is found to have small letters, its seed is warned of before anything is saved, in a class too. | Finding them, and what the warning says. |

For a class, reading the names and seeds from the list is only tested. So is that a seed gives the
same maze as in a single run, or on an old sheet with the same solid and paper.

| Proved | Only tested |
|-|-|
| Each child gets one sheet and one key, numbered in the list's order, and both are drawn from their seed's maze. | Which seeds are dealt, that the pages show the right name and seed, and binding them into the two files. |
| A child who keeps a seed gets that seed's maze, and no other. | That kept seeds are only refused if their routes are alike. |
| No two children's routes are alike, however the solids are turned, whether their seeds were kept or dealt. This goes by the edge crossings that are found on each route. | Finding those crossings, and that a seed is only skipped if its route is like another. |
| A refused class saves and removes no file. | |
| The step that replaces a class's files removes the old sheets, then saves the keys, and only then saves the sheets. | That the right pages go in the right files, that permissions are kept, that a failure reports the removal, and that two runs at once take turns. |

In any run, it's proved that "Saved" isn't printed until saving is over, so a closed pipe can't cut
the saving short. That a crash or a failing disk leaves no sheet without its key is only tested.
So is the advice that a refused solid gets.

## What's checked on every run
- The route crosses a cut seam. If it doesn't, the maze is carved again.
- A tab is only placed where a slightly deeper one would overlap no face and no other tab.
- Every wall has a cell on both sides, and no passage is dug into a cell that's been reached
  already. Otherwise the program panics, before it saves anything.

## What's only tested
All of the geometry and drawing, and that every cell can be reached. src/inspection.tests reads the
finished SVG with none of the program's code. It tells the sheet's lines apart by how they look,
and folds it in three dimensions along the dotted ones. It checks that:
- The red line goes around the outside, every hinge is dotted, and neither is anywhere else.
  No wall hides them, and they hide no wall.
- The solid closes, and each seam has one tab, which fits behind the face that it's glued to.
- No face or tab overlaps another or enters the margins, and no cell or tab is too small.
- Walls and passages meet at the seams, no cell is shut off, and there are no loops.
- The key's snake solves the sheet, and goes over every face.
- The key's letters match, and come in the order that the snake meets them. They're off the snake,
  and no pointer touches another letter's disk or pointer. None has shrunk if there's open paper
  for it near its door.

src/kit.tests runs that on generated solids on every paper, on prisms of up to 54 sides, and on the
largest cube that fits on A0. test/printing.sh checks that Chromium, if it's installed, prints each
page on one sheet of the right size, and a class with no blank pages. No other browser is tested.

Small boxes and ordinary prisms are checked to have their letters at full size, and eight recipes to
give the sheets and routes that they always have. For a class, src/turning.tests compares routes by
turning the folded solids, and src/class_set.tests uses that to choose the seeds as a teacher would
by hand, with and without kept ones. src/naming.tests checks that a name stays inside the margins and
its face, under the maze, in a shade between the faces' and the walls'. slow/largest_class.sh, which
the gate doesn't run, makes 40 of the largest cube.

## The code
src/kit.stet puts the steps together, and src/class_set.stet repeats them for each child.

| Step | Modules in src/ |
|-|-|
| Cover the solid with cells, and join them | solid, tiling, surface |
| Unfold it onto the paper, with tabs | net, tabs, layout, geometry |
| Carve the maze | tour, maze, passages |
| Draw the pages | sheet, key, letters, artwork, svg |
| Read a class's list, and compare its routes | roster, itinerary |
| Name each child's pages, and bind them | nameplate, typeset, booklet |
| Save the files, with the keys first | saving |
