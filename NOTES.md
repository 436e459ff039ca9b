# Notes

## Open questions about the spec
None.

## Rules that always hold
1. Every passage that reaches a seam meets its continuation when I fold the sheet.
2. There is exactly one route from the start to the finish, and passages only join cells that touch.
3. That route visits every face. The faces that it starts and ends on count.
4. Each cut seam has one glue tab, and no fold has any.
5. No tab or face overlaps anything else on the sheet, and it all fits on my paper.
6. The key shows the route of my sheet, and wherever it leaves a cut edge, the same letter shows
   where it comes back. The letters come in the order that the snake meets them, and a pointer
   touches no disk or pointer of another letter.
7. The sheet has a red line just where I should cut, and a dotted one just where I should fold.
   I can see both of them over a wall, and the wall beside them.
8. Every child on my list gets exactly one sheet and one key, with their number and name, showing
   the maze that a single run with their seed makes.
9. No two children's routes are alike, however they turn their solids. Routes are alike if, from
   snake to apple, they cross the same edges at the same places in the same order. Mirroring isn't
   turning.
10. However a run ends, no saved sheet lacks its key.
11. A child with a seed on their line never gets any maze but that seed's.
12. A list with no `: seed` in it gives the same answers and mazes as before seeds could be kept,
    unless a name in it looks like a mistyped seed, or a line only looks blank.
13. A solid, paper and seed always give the same sheet, and a key with the same route and letters.
    A key whose letters were all full size stays exactly as it was.
14. No key is saved with a disk under 2.5 mm without a warning.

## Other rules
- A prism is upright, and its ends are regular polygons.
- A solid is refused if its cells would be under 2 mm along an edge, or if a seam has no room for
  any of the tab shapes that are at least 1 mm deep. A prism of over 54 sides is told that limit,
  whatever else is wrong with it.
- The exit code is 2 for a wrong command line or a refused solid or class, and 1 if saving fails.
- Saving is denied if `--out` goes through a link that's in the working folder and leads out of it.
  So is reading a `--class` list through one. The real path works.
- A file's name has the solid, the paper and the seed, as in box-6-6-6-a4-seed12-key.svg, so a run
  only replaces the files of the same maze. The key is saved first, so no sheet lacks one.
- The route crosses at least one cut seam, and may come back to a face that it has left.
- Every cell can be reached, and there are no loops.
- Cells are square, except on a prism's ends. Those have a slanted grid at each corner, or rings if
  there are more than six sides, and their passages can be about half as wide.
- A tab goes on one of the solid's sides, unless its top or bottom has far more room. It fits
  behind the face that it's glued to.
- Faces, tabs and letters keep 7 mm from the paper's edges, and 23 mm from its top.
- Only cut edges get letters. At a fold, the route carries straight on across the key.
- The key's letters go A to Z, then AA, AB and so on. A letter with no room in front of its door
  goes on a face, over dead ends. If that isn't enough, it shrinks by a fifth at a time, so a
  letter's two disks may differ. None is smaller than the size at which all of the key's would fit.
- Each key with small letters gets one line of warning. It comes before anything is saved, so it's
  given even if saving then fails.
- A class's old sheets are removed before its new keys are saved, since the list may have changed.
  So a run that's cut short can leave only keys. If a save fails after that, the message also says
  "removed" and names the sheets' file, unless there was none. Class runs that save in one folder
  take turns.
- Any file that a run replaces keeps its permissions, owner and group. A file that wasn't there gets
  the usual ones, and so do a class's sheets that take the place of a link.
- A list is checked before the solid, and its lines before their count. A line that isn't UTF-8 is
  refused with both the file's name and "line N". Kept seeds are compared after the solid is checked.
- A name's control characters are Unicode's: U+0000 to U+001F, and U+007F to U+009F. Invisible
  joiners and direction marks are allowed, since some Persian and Hebrew names need them.
- A name that looks like a mistyped seed is refused as that, even if it's also too long or has a
  control character, and even if a proper `: seed` follows it.
- A kept seed may have leading zeros, which aren't printed, and needs no space after `: seed`.
- A seed that's skipped because its route is like a kept one counts as one of the 1,000 tries.
- When the 1,000 seeds run out, the number of routes that were found includes the kept ones.
- A dot that begins a list's file name doesn't start an extension.
- Of the faces with the largest area, a child's name goes on one with no snake or apple if it can,
  and otherwise on the snake's. The number goes above the name, or before it on a narrow face. A
  name is never split over two lines.
- A small name is better than a hidden one. If a snake in the middle of a prism's end would hide
  them, the number and name go above and below it. On an end of one cell they're then about 3 mm high.
