# Notes

## Open questions about the spec
- Does the route "cross" the faces that it starts and ends on? The spec also says "visits", and a
  box of six cells allows no more, so those two faces count as crossed.
- Does the route "leave an edge" at a fold? There it carries straight on across the key, so only
  cut edges get letters.
- Which prisms? Upright ones whose ends are regular polygons.

## Rules that always hold
1. Every passage that reaches a seam meets its continuation when I fold the sheet.
2. There is exactly one route from the start to the finish.
3. That route visits every face.
4. Each cut seam has one glue tab, and no fold has any.
5. No tab or face overlaps anything else on the sheet, and it all fits on my paper.
6. The key shows the route of my sheet, and wherever it leaves a cut edge, the same letter shows
   where it comes back.
