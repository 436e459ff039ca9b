# Notes

## Open questions about the spec
None.

## Rules that always hold
1. Every passage that reaches a seam meets its continuation when I fold the sheet.
2. There is exactly one route from the start to the finish, and passages only join cells that touch.
3. That route visits every face. The faces that it starts and ends on count.
4. Each cut seam has one glue tab, and no fold has any.
5. No tab or face overlaps anything else on the sheet, and it all fits on my paper.
6. The key shows the route of my sheet, and wherever it leaves a cut edge, the same letter shows
   where it comes back. The letters come in the order that the snake meets them, and a pointer
   touches no disk or pointer of another letter.
7. The sheet has a red line just where I should cut, and a dotted one just where I should fold.
   I can see both of them over a wall, and the wall beside them.
8. Every child on my list gets exactly one sheet and one key, with their number and name, showing
   the maze that a single run with their seed makes. If their line has a seed, it's always that one.
9. No two children's routes are alike, however they turn their solids. Routes are alike if, from
   snake to apple, they cross the same edges at the same places in the same order. Mirroring isn't
   turning.
10. However a run ends, no saved sheet lacks its key.
11. A solid, paper and seed always give the same sheet, and a key with the same route and letters.
12. No key is saved with a disk under 2.5 mm without a warning.

## Other rules
### The solid and its pages
- A prism is upright, and its ends are regular polygons.
- Cells are square, except on a prism's ends. Those have a slanted grid at each corner, or rings if
  there are more than six sides, and their passages can be about half as wide.
- The route may come back to a face that it has left.
- A tab goes on one of the solid's sides, unless its top or bottom has far more room. Only a fixed
  set of shapes is tried, so a tab is too thin if none of those that are 1 mm deep or more has room.
- Faces, tabs and letters keep 7 mm from the paper's edges, and 23 mm from its top.
- The key's letters go A to Z, then AA, AB and so on. A fold gets none, since the route carries
  straight on across it.
- A letter with no room in front of its door goes on a face. If that isn't enough, it shrinks by a
  fifth at a time, so a letter's two disks may differ.
- Of the faces with the largest area, a child's name goes on one with no snake or apple if it can,
  and otherwise on the snake's. The number goes above the name, or before it on a narrow face.
- A name shrinks to fit, and is never split over two lines. If a snake in the middle of a prism's
  end would hide them, the number and name go above and below it, since a small name is better than
  a hidden one. On an end of one cell, a short name is then in type of about 3 mm, and a long one
  is smaller. On `prism 7 1 2 --seed 910`, `Marie-Thérèse Núñez-Ångströmen` is in 1.5 mm type.

### A class's list
- A name's control characters are Unicode's: U+0000 to U+001F, and U+007F to U+009F. Invisible
  joiners and direction marks are allowed, since some Persian and Hebrew names need them.
- A kept seed may have leading zeros, which aren't printed, and needs no space after `: seed`.
- A seed that's skipped because its route is like a kept one counts as one of the 1,000 tries. When
  those run out, the number of routes that were found includes the kept ones.

### Refusals and warnings
- The exit code is 2 for a wrong command line or a refused solid or class, and 1 if saving fails.
- A list's lines are checked first, then their count, then the solid, and last the kept seeds.
- A name that looks like a mistyped seed is refused as that, even if it's also too long or has a
  control character, and even if a proper `: seed` follows it.
- A line that isn't UTF-8 is refused with both the file's name and "line N".
- A prism of over 54 sides is told that limit, whatever else is wrong with it.
- Each key with small letters gets one line of warning, even if saving then fails.

### Files
- A run only replaces the files of the same maze, since their names have the solid, the paper and
  the seed. Each keeps its permissions, owner and group. A file that wasn't there gets the usual
  ones, and so do a class's sheets that take the place of a link.
- Keys are saved before sheets, so a run that's cut short can leave only keys. If a class's old
  sheets are gone when a save fails, the message says "removed" and names their file.
- A dot that begins a list's file name doesn't start an extension.
- Saving is denied if `--out` goes through a link that's in the working folder and leads out of it.
  So is reading a `--class` list through one. The real path works.
