# A maze around a box

`mazebox` makes a maze that wraps around a paper box or prism, for a craft workshop or a classroom.
Children cut it out, fold and glue it, and then turn it in their hands to lead a snake to an apple.
There is only one route, and it goes over every face. Every cell can be reached, and there are no
loops.

A run saves two SVG pages. The **sheet** is the one to cut out, and has the glue tabs. The **key**
shows the route lying flat, with matching letters wherever it leaves one cut edge and comes back at
another. The program can also make a named set for a whole class.

## Making a maze
From the top of this project, build the program, and ask it for a cube with six cells along each edge:

    stet build -o tmp/mazebox
    tmp/mazebox box 6 6 6 --seed 1 --out tmp/mazes

It prints:

    Saved tmp/mazes/box-6-6-6-a4-seed1-sheet.svg
    Saved tmp/mazes/box-6-6-6-a4-seed1-key.svg
    The cells are 10.0 mm wide, and the route takes 73 of them.

Open the sheet in a browser, and print it on thin card, at 100% and with no added margins. The solid
is as large as the paper allows, so this one is a 6 cm cube. More cells make a harder maze.

- `box WIDTH DEPTH HEIGHT` makes a box, which is measured in cells.
- `prism SIDES WIDTH HEIGHT` makes a prism with 3 or more equal sides, each WIDTH by HEIGHT cells.
- `--paper NAME` chooses a4, which is the default, or a3, a2, a1, a0, letter or tabloid.
- `--seed N` chooses the maze. Without it, each run picks a fresh seed. Both pages show their seed,
  which makes the same maze again with the same solid and paper.
- `--out FOLDER` says where to save. Without it, the files go in the current folder.
- `--class FILE` makes a different maze for each name in the file.

For example, this makes a new maze around a six-sided prism, on letter paper:

    tmp/mazebox prism 6 4 5 --paper letter --out tmp/mazes

## Making a set for a class
Put a name on each line of a UTF-8 file, and pass that file to `--class`:

    printf 'Ada\nBen\n' > tmp/owls.txt
    tmp/mazebox box 6 6 6 --seed 1 --class tmp/owls.txt --out tmp/mazes

It prints:

    Saved tmp/mazes/box-6-6-6-a4-seed1-owls-sheets.html
    Saved tmp/mazes/box-6-6-6-a4-seed1-owls-keys.html
    The cells are 10.0 mm wide.
    1. Ada: seed 1, route 73
    2. Ben: seed 2, route 74

The last number counts the route's cells. Each file prints from a browser in one go, with a page for
each child. Their number and name are in the heading, and on one of the solid's largest faces.
Children are numbered from 1, so two may share a name.

Each child gets the next seed whose route isn't like an earlier child's. Two routes are alike if the
solids can be turned so that both cross the same edges, at the same places, in the same order. If
1,000 seeds give too few routes, the class is refused, so choose more cells.

For a latecomer, add their name at the end, and run it again with the first seed. That replaces both
files, which keep their permissions, and changes nobody else's maze. The old sheets are removed
first, and if a save then fails, the message says so.

### Keeping a maze when the list changes
Sorting the list, or taking a child off it, gives other children new mazes. To let a child keep
theirs, copy the seed from their sheet's heading into the list, and use the same solid and paper:

    printf 'Ada\nBen: seed 500\nCleo\n' > tmp/owls.txt
    tmp/mazebox box 6 6 6 --seed 1 --class tmp/owls.txt --out tmp/mazes

Ben keeps seed 500, and doesn't use up a turn, so Ada gets 1 and Cleo gets 2. Any number of children
may keep a seed, so copy one for every sheet that's already printed. Children are still numbered by
their place in the list, so match an old sheet to its new key by the seed. The files' names still
have `--seed`, or the fresh seed.

The name is what comes before the first `: seed`, and all that follows must be digits, from 0 to
18446744073709551615. Spaces and tabs around either are ignored, and any other colon is part of the
name. A line with a blank name, or no such number, is refused. So is a mistyped seed, as Limits says.

Routes still all differ. Nobody is dealt one that's like a kept one, wherever that is in the list, so
a latecomer who brings a seed can change the maze of a child who has none. If two kept seeds are the
same, or their routes are alike, the class is refused, and the message gives both lines.

## Limits
- **Lists.** There can be 1 to 40 names, each of up to 30 code points and with no control
  characters. Blank lines, and spaces and tabs around a name, are ignored. A line is blank if it has
  only tabs and Unicode's separators (Z) and format characters (Cf), such as no-break and zero-width
  spaces.
- **Names.** A name is refused if `seed`, in any capitals, is followed in it by a digit 0 to 9, with
  no letter A to Z between. That catches a mistyped seed, such as `Ben: Seed 500` or `Ben seed 500`,
  but `Linseed 2` too. `Seedlings 2` is a name.
- **Sides.** Every prism of over 54 sides is refused, on any paper, since its tabs would be too
  slender to cut and glue.
- **Size.** A solid is refused if its cells would be under 2 mm wide, or a tab under 1 mm deep. Thin
  tabs can rule out a box, or a prism with few sides or many, mostly if it's flat or long. On A4
  that includes `box 1 99 1`, `prism 10 12 1`, `prism 24 1 60` and `prism 32 1 1`. The message only
  suggests larger paper if A0 would take the solid.
- **Small letters.** A key's letters are on disks 5.6 mm wide, which may sit on dead ends. One that
  lacks room shrinks, and there's no smallest size, whatever the number of sides. It depends on the
  seed, and is commonest with over 30 sides and small cells. For example, the smallest disks of
  `prism 48 2 20 --paper letter --seed 554467` are 1.8 mm wide. If any disk is under 2.5 mm, the
  pages are saved as usual, and a warning of "small letters" on standard error gives that key's
  seed, in a class too. Try another seed, or fewer cells.

## What's proved, and what's only tested
`stet prove` checks the proofs, and `stet test --scripts` runs the tests. The proofs are about mazes
and sets that do get made, before they're drawn. So it's only tested that the pages show what was
worked out, and that a good solid or class is made with no refusal or panic.

### The maze
It's proved that there is exactly one route from the snake to the apple, that it has a cell on every
face, and that a passage only joins cells that are listed as neighbors. It's only tested that those
cells really touch, that each lies in the right place on its face, that every cell can be reached,
and that the printed walls leave just the maze's passages open.

Two things are checked on every run. If the route crosses no cut seam, the maze is carved again. If
a wall lacks a cell on one side, or a passage is dug into a cell that's been reached already, the
program panics before it saves anything.

### The sheet
It's proved that each edge of a face meets just one edge of another, with as many cells along it,
and that a wall that's open from one side is open from the other. It's only tested that the cells
along the two edges line up.

It's proved that the solid is laid out for the size and paper that were asked for, and that its maze
is for the same solid. It's only tested that it fits on the paper, and that a refused solid gets the
right advice.

It's proved that each cut seam has exactly one glue tab, joined to one of its two edges, and that no
fold has any. Every run checks that a slightly deeper tab would overlap no face and no other tab.
It's only tested that the faces at a fold lie together on the page, and that each printed tab has a
good shape and overlaps nothing.

### The key
It's proved that each seam crossing that's found on the route gets two marks, numbered in order,
where the route leaves and where it comes back. It's only tested that the crossings are all found,
that the numbers become the right letters, and that room is found for them.

It's proved that growing a crowded key's letters never leaves one smaller than it started. It's only
tested that they start at a size that fits them all, and that each grows as far as it has room to.

It's proved that if a key is found to have small letters, its seed is warned of before anything is
saved, in a class too. It's only tested that small letters are found, and that the warning has the
right words.

### A class
It's proved that each child gets one sheet and one key, numbered in the list's order, and that both
are drawn from their seed's maze. A child who keeps a seed is proved to get that seed's maze, and no
other. It's only tested that the list is read correctly, that the right seeds are dealt, that the
pages show the right name and seed, and that they're all bound into the two files. It's also only
tested that a seed gives the same maze as in a single run, or on an old sheet with the same solid
and paper.

It's proved that no two children's routes are alike, however the solids are turned, and whether
their seeds were kept or dealt. That goes by the edge crossings that are found on each route. It's
only tested that those are found correctly, and that a seed is only skipped or refused if its route
is like another.

### Saving
It's proved that every run saves its file of keys before its file of sheets, and that a class's old
sheets are removed before either. It's also proved that a refused class saves and removes no file,
and that "Saved" isn't printed until saving is over, so a closed pipe can't cut the saving short.

It's only tested that the right pages go in the right files, that permissions are kept, that a
failure reports the removal, that two class runs in one folder take turns, and that a crash or a
failing disk leaves no sheet without its key.

### How the pages are tested
All of the geometry and drawing is only tested. src/inspection.tests reads the finished SVG with
none of the program's code. It tells the sheet's lines apart by how they look, and folds it in three
dimensions along the dotted ones. It checks that:
- The red line goes around the outside, every hinge is dotted, and neither is anywhere else.
  No wall hides them, and they hide no wall.
- The solid closes, and each seam has one tab, which fits behind the face that it's glued to.
- No face or tab overlaps another or enters the margins, and no cell or tab is too small.
- Walls and passages meet at the seams, no cell is shut off, and there are no loops.
- The key's snake solves the sheet, and goes over every face.
- The key's letters match, and come in the order that the snake meets them. They're off the snake,
  and no pointer touches another letter's disk or pointer. None has shrunk if there's open paper
  for it near its door.

src/kit.tests runs that on generated solids on every paper, on prisms of up to 54 sides, and on the
largest cube that fits on A0. test/printing.sh checks that Chromium, if it's installed, prints each
page on one sheet of the right size, and a class with no blank pages. No other browser is tested.

Small boxes and ordinary prisms are checked to have their letters at full size, and eight recipes to
give the sheets and routes that they always have. For a class, src/turning.tests compares routes by
turning the folded solids, and src/class_set.tests uses that to choose the seeds as a teacher would
by hand, with and without kept ones. src/naming.tests checks that a name stays inside the margins and
its face, under the maze, in a shade between the faces' and the walls'. slow/largest_class.sh, which
the gate doesn't run, makes 40 of the largest cube.

## The code
src/kit.stet puts the steps together, and src/class_set.stet repeats them for each child.

| Step | Modules in src/ |
|-|-|
| Cover the solid with cells, and join them | solid, tiling, surface |
| Unfold it onto the paper, with tabs | net, tabs, layout, geometry |
| Carve the maze | tour, maze, passages |
| Draw the pages | sheet, key, letters, artwork, svg |
| Read a class's list, and compare its routes | roster, itinerary |
| Name each child's pages, and bind them | nameplate, typeset, booklet |
| Save the files, with the keys first | saving |
