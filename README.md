# A maze around a box

`mazebox` makes a maze that wraps around a paper box or prism. Children cut it out, fold and glue
it, and then turn it in their hands to lead a snake to an apple. The only route goes over every face.

Each run saves two SVG pages: a cutting **sheet** with glue tabs, and a flat **key** that shows the
route, with matching letters wherever it leaves one cut edge and comes back at another.

## Running it

    stet build -o tmp/mazebox
    tmp/mazebox box 6 6 6 --out tmp/mazes
    tmp/mazebox prism 6 4 5 --paper letter --seed 12 --out tmp/mazes

| Write | For |
|-|-|
| `box WIDTH DEPTH HEIGHT` | a box, measured in cells |
| `prism SIDES WIDTH HEIGHT` | a prism with 3 or more equal sides, each WIDTH by HEIGHT cells |
| `--paper NAME` | a4 (the default), a3, a2, a1, a0, letter or tabloid |
| `--seed N` | the same maze again, with the same solid and paper. Both pages show their seed |
| `--out FOLDER` | where to save, if not in this folder |

The solid is as large as the paper allows, so `box 6 6 6` makes a 6 cm cube with 1 cm cells. More
cells make a harder maze. Open the sheet in a browser, and print it on thin card.

## What's proved
- There is exactly one route from the start to the finish through the maze's passages. That
  passages only join cells that touch is only tested.
- Each edge of the solid pairs with one edge of another face, which has as many cells along it. A
  wall that's open from one side is open from the other.
- Unless a net is refused for lack of room, each seam that's found gets exactly one tab, on one of
  its two edges. Finding the seams is only tested.

## What's checked on every run
- The route visits every face.
- A tab is only placed where it overlaps no face and no other tab.

## What's only tested
All of the geometry and drawing. The tests in src/kit.tests read the finished SVG of generated
solids, and fold it in three dimensions with none of the program's code. They check that the solid
closes, walls and passages meet at the seams, each seam has one tab, nothing overlaps or leaves the
page, no cell is shut off, the key's snake solves the sheet, and its letters match.

## The code
src/kit.stet puts the steps together.

| Step | Modules in src/ |
|-|-|
| Cover the solid with cells, and join them | solid, tiling, surface |
| Unfold it onto the paper, with tabs | net, tabs, layout, geometry |
| Carve the maze | tour, maze, passages |
| Draw the pages | sheet, key, letters, artwork, svg |
