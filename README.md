# A maze around a box

`mazebox` makes a maze that wraps around a paper box or prism. Children cut it out, fold and glue
it, and then turn it in their hands to lead a snake to an apple. The only route goes over every face.

A run saves two SVG pages: a cutting **sheet** with glue tabs, and a flat **key** that shows the
route, with matching letters wherever it leaves one cut edge and comes back at another. It can also
make a named set for a whole class.

## Running it

    stet build -o tmp/mazebox
    tmp/mazebox box 6 6 6 --out tmp/mazes
    tmp/mazebox prism 6 4 5 --paper letter --seed 12 --out tmp/mazes
    tmp/mazebox box 6 6 6 --class owls.txt --out tmp/mazes

| Write | For |
|-|-|
| `box WIDTH DEPTH HEIGHT` | a box, measured in cells |
| `prism SIDES WIDTH HEIGHT` | a prism with 3 or more equal sides, each WIDTH by HEIGHT cells |
| `--paper NAME` | a4 (the default), a3, a2, a1, a0, letter or tabloid |
| `--seed N` | the same maze again, with the same solid and paper. Both pages show their seed |
| `--out FOLDER` | where to save, if not in this folder |
| `--class FILE` | a different maze for each name in the file |

The solid is as large as the paper allows, so `box 6 6 6` makes a 6 cm cube with 1 cm cells. More
cells make a harder maze. Open the sheet in a browser, and print it on thin card, at 100% and
with no added margins.

## A whole class
Put a name on each line of a UTF-8 file. There can be 1 to 40 names, each of up to 30 code points and
with no control characters. Blank lines, and spaces and tabs around a name, are ignored. Children are
numbered from 1, so two may share a name. `box 6 6 6 --seed 1 --class owls.txt` prints:

    Saved ./box-6-6-6-a4-seed1-owls-sheets.html
    Saved ./box-6-6-6-a4-seed1-owls-keys.html
    The cells are 10.0 mm wide.
    1. Ada: seed 1, route 73
    2. Ben: seed 2, route 74

The last number counts the route's cells. Each file prints from a browser in one go, with a page for
each child. Their number and name are in the heading, and on one of the solid's largest faces.

Each child gets the next seed whose route isn't like an earlier child's. Two routes are alike if the
solids can be turned so that both cross the same edges, at the same places, in the same order. If
1,000 seeds give too few routes, the class is refused, so choose more cells. For a latecomer, add
their name at the end, and run it again with the first seed. That replaces both files, and changes
nobody else's maze.

### Keeping a maze when the list changes
Sorting the list, or taking a child off it, gives other children new mazes. To let a child keep
theirs, copy the seed from their sheet's heading into the list, and use the same solid and paper:

    Ada
    Ben: seed 500
    Cleo

Ben keeps seed 500, and doesn't use up a turn, so with `--seed 1` Ada gets 1 and Cleo gets 2. Any
number of children may keep a seed, so copy one for every sheet that's already printed. Children are
still numbered by their place in the list, so match an old sheet to its new key by the seed. The
files' names still have `--seed`, or the fresh seed.

The name is what comes before the first `: seed`, and all that follows must be digits, from 0 to
18446744073709551615. Spaces and tabs around either are ignored, and any other colon is part of the
name. A line with no name, or no such number, is refused.

Routes still all differ. Nobody is dealt one that's like a kept one, wherever that is in the list, so
a latecomer who brings a seed can change the maze of a child who has none. If two kept seeds are the
same, or their routes are alike, the class is refused, and the message gives both lines.

## Limits
- **Sides.** Every prism of over 54 sides is refused, on any paper, since its tabs would be too
  slender to cut and glue. So are some flat ones from 32 sides up, such as `prism 32 1 1` on A4.
- **Small letters.** A key's letters are on disks 5.6 mm wide, which may sit on dead ends, and shrink
  if the key is crowded. A few seeds take them down to about 3 mm on a wide prism of 8 to 12 sides.
  With over 20 sides and cells of about 4 mm or less, they can shrink to between 1 and 2.5 mm. Such
  a maze is still made, so choose larger paper if its key is hard to read.

## What's proved
These hold for every maze that the program makes, up to the point where it's drawn. That it does
make one for a solid that fits, and doesn't refuse it or panic, is only tested.

| Proved | Where the proof stops, and tests take over |
|-|-|
| There is exactly one route from the start to the finish through the maze's passages. | That the printed walls leave just those passages open. |
| That route has a cell on every face of the solid. | Where each cell lies on its face. |
| A passage only leads from one of the solid's cells to one of that cell's neighbors. | That cells which are listed as neighbors really touch. |
| Each edge of the solid pairs with one edge of another face, which has as many cells along it. A wall that's open from one side is open from the other. | That the cells along the two edges line up. |
| A net's seams have each pair of cut edges exactly once, and no fold. | That the edges which a net calls folds are the ones that lie together on the page. |
| A layout is for the solid and the paper that were asked for, and the maze that's drawn on it is for the same solid. Each of its cut seams has exactly one tab, and no fold has any. Each tab's base is its edge, just where that layout's net has it. | A tab's shape, and that it overlaps nothing. |
| Given the places where the route crosses a seam, the key gets two labels for each, at its exit and its entrance, numbered in that order. | Finding those places, turning the numbers into letters, and finding room for them. |
| A class's set has one sheet and one key for each name, numbered in the list's order. They're drawn for that child, from the maze that their seed carves. | Reading the list, which seeds are dealt, that the pages match a single run's and show the name, and binding them into the two files. |
| Given the seed that's read from a child's line, any set that's made gives them that seed's maze. | Reading the seed, and that kept seeds are only refused if their routes are alike. |
| Given the places where each route crosses an edge, no turn of the solid makes one child's route into another's, whether their seeds were kept or dealt. | Finding those places, and that only routes which are alike get skipped. |
| A refused class saves and removes no file. Otherwise the old sheets are removed before anything is saved, and the new sheets are only saved after the keys. | That this order survives a crash or a failing disk, and that two runs at once take turns. |
| The program reports no saved file until it has finished saving, so a closed pipe can't cut that short. | That a crash or a failing disk leaves no sheet without its key. |

## What's checked on every run
- The route crosses a cut seam. If it doesn't, the maze is carved again.
- A tab is only placed where a slightly deeper one would overlap no face and no other tab.
- Every wall has a cell on both sides, and no passage is dug into a cell that's been reached
  already. Otherwise the program panics, before it saves anything.

## What's only tested
All of the geometry and drawing, and that every cell can be reached. src/inspection.tests reads the
finished SVG with none of the program's code. It tells the sheet's lines apart by how they look,
and folds it in three dimensions along the dotted ones. It checks that:
- The red line goes around the outside, every hinge is dotted, and neither is anywhere else.
  No wall hides them, and they hide no wall.
- The solid closes, and each seam has one tab, which fits behind the face that it's glued to.
- No face or tab overlaps another or enters the margins, and no cell or tab is too small.
- Walls and passages meet at the seams, no cell is shut off, and there are no loops.
- The key's snake solves the sheet, and goes over every face.
- The key's letters match, and come in the order that the snake meets them. They're off the snake,
  and no pointer touches another letter's disk or pointer.

src/kit.tests runs that on generated solids on every paper, on prisms of up to 54 sides, and on the
largest cube that fits on A0. test/printing.sh checks that Chromium, if it's installed, prints each
page on one sheet of the right size, and a class with no blank pages. No other browser is tested.

Small boxes and ordinary prisms are checked to have their letters at full size. For a class,
src/turning.tests compares routes by turning the folded solids, and src/class_set.tests uses that to
choose the seeds as a teacher would by hand, with and without kept ones. src/naming.tests checks that
a name stays inside the margins and its face, under the maze, in a shade between the faces' and the
walls'. slow/largest_class.sh, which the gate doesn't run, makes 40 of the largest cube.

## The code
src/kit.stet puts the steps together, and src/class_set.stet repeats them for each child.

| Step | Modules in src/ |
|-|-|
| Cover the solid with cells, and join them | solid, tiling, surface |
| Unfold it onto the paper, with tabs | net, tabs, layout, geometry |
| Carve the maze | tour, maze, passages |
| Draw the pages | sheet, key, letters, artwork, svg |
| Read a class's list, and compare its routes | roster, itinerary |
| Name each child's pages, and bind them | nameplate, typeset, booklet |
