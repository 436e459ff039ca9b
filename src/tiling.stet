// Divides one face into convex cells.
import vectors { vec2 }
import ./geometry { Point }
import ./solid { Edge, Solid }

// A post is a point where walls can meet. Cells that touch share the same posts, so finding
// neighbors never compares floats.
pub data Tiling {
  posts: List<Point>,
  cells: List<List<Int>>,  // the posts around each cell
  rims: List<List<Int>>,   // the posts along each of the face's edges, including both ends
}

// With more corners than this, kites are long and thin, and make a dull maze.
const max_kites = 6

pub fn tile(solid: Solid, face: Int) -> Tiling {
  width = solid.length(Edge { face, index: 0 })
  if solid.edge_count(face) == 4 {
    tile_rectangle(width, solid.length(Edge { face, index: 1 }))
  } else if solid.edge_count(face) <= max_kites {
    Kites { outline: solid.outline(face), width }.tile()
  } else {
    tile_rings(solid.outline(face), width)
  }
}

fn tile_rectangle(width: Int, height: Int) -> Tiling {
  row = width + 1
  var cells = List<List<Int>>()
  for y in 0..height {
    for x in 0..width {
      post = y * row + x
      cells.push([post, post + 1, post + 1 + row, post + row])
    }
  }

  Tiling {
    posts: List.filled_by(row * (height + 1), post => vec2(F64(post % row), F64(post / row))),
    cells,
    rims: [
      List.filled_by(width + 1, x => x),
      List.filled_by(height + 1, y => y * row + width),
      List.filled_by(width + 1, x => height * row + width - x),
      List.filled_by(height + 1, y => (height - y) * row),
    ],
  }
}

// A polygon or a ring is left as one cell if its edges are nearer its center than this.
const max_hub_radius = 1.7

// A ring has half as many cells as the one outside it, if they'd otherwise be narrower than this.
const min_ring_cell_width = 0.65

// Covers a regular polygon with rings that are one cell deep, around a cell in the center.
fn tile_rings(outline: [Point], width: Int) -> Tiling {
  center = geometry.center(outline)
  var posts = geometry.sides(outline)
    .flat_map(edge => List.filled_by(width, along => edge.from + edge.direction() * F64(along)))
  perimeter = posts.size
  rims = List.filled_by(outline.size, edge => {
    List.filled_by(width + 1, along => (edge * width + along) % perimeter)
  })

  full_radius = geometry.side(outline, 0).inset(center)
  var cells = List<List<Int>>(), outer = List.filled_by(perimeter, post => post)
  var radius = full_radius
  while radius >= max_hub_radius {
    inner_perimeter = F64(perimeter) * (radius - 1.0) / full_radius
    is_crowded = inner_perimeter / F64(outer.size) < min_ring_cell_width
    count = if is_crowded { outer.size / 2 } else { outer.size }
    inner = List.filled_by(count, at => posts.size + at)
    for at in 0..count {
      first = at * outer.size / count
      last = (at + 1) * outer.size / count
      posts.push(posts[outer[first]].mix(center, 1.0 / radius))
      outer_posts = List.filled_by(last - first + 1, step => outer[(first + step) % outer.size])
      cells.push(outer_posts + [inner[(at + 1) % count], inner[at]])
    }

    outer = inner
    radius -= 1.0
  }

  cells.push(outer)
  Tiling { posts, cells, rims }
}

// A regular polygon, cut from its center to the middle of each edge. That leaves a kite at each
// corner, which takes a slanted grid. If the width is odd, lanes one cell wide run between the
// kites, and meet at a cell in the center.
type Kites { outline: List<Point>, width: Int }

// Returns how many cells a kite has along each of its sides.
fn Kites.span(self) -> Int { @width / 2 }

// Returns the post that's `ahead` cells along the edge that leaves a corner, and `back` cells along
// the edge that arrives there.
fn Kites.post(self, corner: Int, ahead: Int, back: Int) -> Int {
  row = @span() + 1
  if @width % 2 == 0 and ahead == @span() {
    // This is on the border with the next kite, which owns it. The first kite owns the center.
    return if back == ahead { ahead * row + back } else { @post(corner + 1, back, ahead) }
  }

  (corner % @outline.size * row + ahead) * row + back
}

fn Kites.posts(self) -> List<Point> {
  center = geometry.center(@outline)
  half_width = F64(@width) / 2.0
  var posts = List<Point>()
  for corner, tip in @outline {
    middle_ahead = geometry.side(@outline, corner).middle()
    middle_back = geometry.side(@outline, (corner - 1).floor_mod(@outline.size)).middle()
    for ahead in 0..=@span() {
      outer = tip.mix(middle_ahead, F64(ahead) / half_width)
      inner = middle_back.mix(center, F64(ahead) / half_width)
      for back in 0..=@span() { posts.push(outer.mix(inner, F64(back) / half_width)) }
    }
  }

  posts
}

fn Kites.grid(self, corner: Int) -> List<List<Int>> {
  var cells = List<List<Int>>()
  for ahead in 0..@span() {
    for back in 0..@span() {
      cells.push([
        @post(corner, ahead, back),
        @post(corner, ahead + 1, back),
        @post(corner, ahead + 1, back + 1),
        @post(corner, ahead, back + 1),
      ])
    }
  }

  cells
}

// Returns the cells between this corner's kite and the next.
fn Kites.lane(self, corner: Int) -> List<List<Int>> {
  span = @span()
  List.filled_by(span, depth => [
    @post(corner, span, depth),
    @post(corner + 1, depth, span),
    @post(corner + 1, depth + 1, span),
    @post(corner, span, depth + 1),
  ])
}

fn Kites.rim(self, corner: Int) -> List<Int> {
  List.filled_by(@width + 1, along => {
    if along <= @span() { @post(corner, along, 0) } else { @post(corner + 1, 0, @width - along) }
  })
}

fn Kites.tile(self) -> Tiling {
  corners = @outline.size
  var cells = List<List<Int>>()
  for corner in 0..corners { cells.append(@grid(corner)) }
  if @width % 2 == 1 {
    for corner in 0..corners { cells.append(@lane(corner)) }
    cells.push(List.filled_by(corners, corner => @post(corner, @span(), @span())))
  }

  Tiling { posts: @posts(), cells, rims: List.filled_by(corners, corner => @rim(corner)) }
}
