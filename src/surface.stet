// The cells of a whole solid, joined within each face and across its edges.
import ./geometry { Point, Segment }
import ./solid { Solid }
import ./tiling { Tiling }

pub data Cell {
  face: Int,
  corners: List<Point>,  // in the face's own coordinates
  neighbors: List<Int>,  // the cell beyond the wall that starts at each corner
}

// Returns the wall that this cell shares with a neighbor.
pub fn Cell.wall(self, neighbor: Int) -> Segment {
  geometry.side(@corners, @neighbors.find(neighbor) else panic("the cells aren't neighbors"))
}

pub fn Cell.center(self) -> Point { geometry.center(@corners) }

// Returns the distance from the cell's center to its nearest wall.
pub fn Cell.room(self) -> F64 {
  center = @center()
  var room = F64.infinity()
  for wall in geometry.sides(@corners) { room = min(room, wall.inset(center)) }
  room
}

// One side of a wall, which runs between two posts of a face and has its cell on its left.
data WallSide { face: Int, from: Int, to: Int }

// Returns all of the solid's cells. Everywhere else, a cell is named by its index in this list.
pub fn cover(solid: Solid) -> List<Cell> {
  tilings = List.filled_by(solid.face_count(), face => tiling.tile(solid, face))
  var cells = List<Cell>(), owners = Map<WallSide, Int>()
  for face, tiles in tilings {
    for posts in tiles.cells {
      for corner, from in posts {
        owners[WallSide { face, from, to: posts[(corner + 1) % posts.size] }] = cells.size
      }

      cells.push(Cell { face, corners: posts.map(post => tiles.posts[post]), neighbors: [] })
    }
  }

  // A Map keeps its order, so each cell gets its neighbors in the order of its corners.
  over_edge = pair_rims(solid, tilings)
  for side, owner in owners {
    other_side = over_edge.get(side) else WallSide { ..side, from: side.to, to: side.from }
    cells[owner].neighbors.push(owners.get(other_side) else panic("the surface has a hole"))
  }

  cells
}

// Returns the other side of each wall that's on an edge of the solid.
fn pair_rims(solid: Solid, tilings: [Tiling]) -> Map<WallSide, WallSide> {
  var pairs = Map<WallSide, WallSide>()
  for face, tiles in tilings {
    for edge in solid.edges(face) {
      other = solid.across(edge)
      here = tiles.rims[edge.index]
      there = tilings[other.face].rims[other.index].reversed()
      for at in 0..solid.length(edge) {
        side = WallSide { face, from: here[at], to: here[at + 1] }
        pairs[side] = WallSide { face: other.face, from: there[at + 1], to: there[at] }
      }
    }
  }

  pairs
}
