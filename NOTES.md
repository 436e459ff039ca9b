# Notes

## Open questions about the spec
- Does the route "cross" the faces that it starts and ends on? The spec also says "visits", and a
  box of six cells allows no more, so those two faces count as crossed.
- Does the route "leave an edge" at a fold? There it carries straight on across the key, so only
  cut edges get letters.
- Which prisms? Upright ones whose ends are regular polygons.
- How many sides does a workshop need? Tabs come in a few shapes, so every prism of over 54 sides is
  refused, and so are some flat ones from 32 sides up. More slender tabs would let in some of those,
  such as `prism 32 1 1` on A4 and `prism 60 1 30` on A0, but they'd be hard to cut and glue.
- How small may a key's letters be? With over 20 sides and cells of about 4 mm or less, their disks
  can shrink to between 1 and 2.5 mm wide. Such a maze is still made, but it could be refused.

## Rules that always hold
1. Every passage that reaches a seam meets its continuation when I fold the sheet.
2. There is exactly one route from the start to the finish, and passages only join cells that touch.
3. That route visits every face.
4. Each cut seam has one glue tab, and no fold has any.
5. No tab or face overlaps anything else on the sheet, and it all fits on my paper.
6. The key shows the route of my sheet, and wherever it leaves a cut edge, the same letter shows
   where it comes back. The letters come in the order that the snake meets them, and a pointer
   touches no disk or pointer of another letter.
7. The sheet has a red line just where I should cut, and a dotted one just where I should fold.
   I can see both of them over a wall, and the wall beside them.

## Other rules
- A solid is refused if its cells would be under 2 mm along an edge, or if a seam has no room for
  any of the tab shapes that are at least 1 mm deep.
- The exit code is 2 for a wrong command line or a refused solid, and 1 if saving fails.
- Saving is denied if `--out` goes through a link that's in the working folder and leads out of it.
  The folder's real path works.
- A file's name has the solid, the paper and the seed, as in box-6-6-6-a4-seed12-key.svg, so a run
  only replaces the files of the same maze. The key is saved first, so no sheet lacks one.
- The route crosses at least one cut seam, and may come back to a face that it has left.
- Every cell can be reached, and there are no loops.
- Cells are square, except on a prism's ends. Those have a slanted grid at each corner, or rings if
  there are more than six sides, and their passages can be about half as wide.
- A tab goes on one of the solid's sides, unless its top or bottom has far more room. It fits
  behind the face that it's glued to.
- Faces, tabs and letters keep 7 mm from the paper's edges, and 23 mm from its top.
- The key's letters go A to Z, then AA, AB and so on. A letter with no room in front of its door
  goes on a face, over dead ends. If that isn't enough, they all shrink.
