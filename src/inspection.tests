// Checks the rules in NOTES.md on finished pages, as someone with scissors would. Like printout,
// this calls none of the program's code.
import graph
import vectors { vec2 }
import ./printout {
  Flat, Line, Spot, between, depth_in, group, meets, polygons, sides, strokes, touches,
}

pub fn check_guide_lines(page: Str) {
  borders = (polygons(page, "faces") + polygons(page, "tabs")).flat_map(piece => sides(piece))
  red = printout.lines(page, :red)
  dotted = printout.lines(page, :dotted)
  for border in borders {
    pieces = times_drawn(borders, border)
    expect (pieces, times_drawn(red, border), times_drawn(dotted, border)) is (1, 1, 0) | (2, 0, 1)
  }

  // So there's no line anywhere else.
  expect red.size + 2 * dotted.size == borders.size
}

fn times_drawn(lines: [Line], line: Line) -> Int {
  lines.count(other => printout.is_same_line(line, other))
}

pub fn check_seams(page: Str) {
  model = printout.fold(page)
  tab_bases = polygons(page, "tabs").map(tab => (tab[0] + tab[3]) / 2)
  edges = model.faces.flat_map(face => sides(face))
  lifted = edges.map(((from, to)) => (model.lift(from), model.lift(to)))
  var cut_edges = 0
  for at, (from, to) in lifted {
    partner = lifted.find_where(((a, b)) => meets(a, to) and meets(b, from))
      else panic("an edge meets no other")
    middles = [edges[at], edges[partner]].map(((a, b)) => (a + b) / 2)
    is_fold = touches(middles[0], middles[1])
    expect tab_bases.count(base => middles.any(middle => touches(base, middle)))
      == (if is_fold { 0 } else { 1 })
    if not is_fold { cut_edges += 1 }
  }

  expect 2 * tab_bases.size == cut_edges
}

// The top margin has the heading in it.
fn is_clear_of_margins(center: Flat, radius: F64, paper: Flat) -> Bool {
  margin = 6.99 + radius
  margin < center.x < paper.x - margin and margin + 16.0 < center.y < paper.y - margin
}

pub fn check_overlaps(page: Str) {
  paper = printout.paper_size(page)
  pieces = polygons(page, "faces") + polygons(page, "tabs")
  for (from, to) in pieces.flat_map(piece => sides(piece)) {
    expect is_clear_of_margins(from, 0.0, paper)
    for step in 0..10 {
      expect pieces.all(piece => depth_in(piece, from.mix(to, F64(step) / 10.0)) < 0.02)
    }
  }
}

pub fn check_walls_at_edges(page: Str) {
  model = printout.fold(page)
  on_edges = strokes(page, "walls")
    .map(wall => (wall[0] + wall[1]) / 2)
    .filter(middle => model.faces.all(face => depth_in(face, middle) < 0.03))
    .map(middle => model.lift(middle))
  expect on_edges.size > 0
  for spot in on_edges { expect on_edges.count(other => meets(spot, other)) == 2 }
}

// Returns the post's number, and adds it if it's new.
fn number_post(edit posts: List<Spot>, spot: Spot) -> Int {
  if posts.find_where(post => meets(post, spot)) is some(known) { return known }
  posts.push(spot)
  posts.size - 1
}

// On a closed surface, a ring of walls would shut some cells off, and an island of walls would have
// a way around each side. So there's one route between any two places just if the walls are a tree.
pub fn check_one_route(page: Str) {
  model = printout.fold(page)
  var posts = List<Spot>(), walls = Set<(Int, Int)>()
  for wall in strokes(page, "walls") {
    from = number_post(edit posts, model.lift(wall[0]))
    to = number_post(edit posts, model.lift(wall[1]))
    walls.extend([(from, to), (to, from)])
  }

  joined = graph.Graph.from_edges(posts.size, walls.keys()) else panic("a wall has no post")
  expect joined.reached([0]).all(is_reached => is_reached)
  expect walls.size / 2 == posts.size - 1
}

// Returns the snake's strokes on a key, from the start to the apple.
fn snake_strokes(page: Str) -> List<List<Flat>> {
  var snake = strokes(page, "snake")
  snake[0].insert(0, printout.picture_position(page, "start"))
  snake[snake.size - 1].push(printout.picture_position(page, "finish"))
  snake
}

// Returns whether a line reaches or crosses a wall.
fn hits(from: Flat, to: Flat, wall: [Flat]) -> Bool {
  ahead = (to - from).normalize_or_zero()
  left = ahead.cross(wall[0] - from)
  right = ahead.cross(wall[1] - from)
  if left * right >= 0.0 { return false }
  distance = ahead.dot(wall[0].mix(wall[1], left / (left - right)) - from)
  -0.05 < distance < (to - from).length() + 0.05
}

pub fn check_snake(sheet: Str, key: Str) {
  for id in ["start", "finish"] {
    expect printout.picture_position(sheet, id) == printout.picture_position(key, id)
  }

  walls = strokes(sheet, "walls")
  expect strokes(key, "walls") == walls

  model = printout.fold(sheet)
  snake = snake_strokes(key)
  var head = snake[0][0]
  for stroke in snake {
    expect meets(model.lift(head), model.lift(stroke[0]))
    for at in 1..stroke.size {
      expect not walls.any(wall => hits(stroke[at - 1], stroke[at], wall))
    }

    head = stroke[stroke.size - 1]
  }

  for face in model.faces {
    expect snake.any(stroke => stroke.any(point => depth_in(face, point) > 0.1))
  }
}

pub fn check_letters(page: Str) {
  disks = group(page, "letters")
  names = between(disks, "<text", "</text>").map(element => between(element, ">", "<")[0])
  xs = between(disks, "cx='", "'").map(text => printout.number(text))
  ys = between(disks, "cy='", "'").map(text => printout.number(text))
  pointers = between(group(page, "pointers"), " d='", "'").map(text => printout.points(text))
  faces = polygons(page, "faces")
  for at, pointer in pointers {
    expect pointer[1] == vec2(xs[at], ys[at])
    expect faces.all(face => depth_in(face, pointer[1]) < -2.8)
    expect pointers[..at].all(other => (other[1] - pointer[1]).length() > 5.6)
  }

  snake = snake_strokes(page)
  breaks = snake.size - 1
  expect breaks > 0 and names.size == 2 * breaks and Set.of(names).size == breaks
  for at in 0..breaks {
    expect snake[at].last() == pointers[2 * at][0]
    expect snake[at + 1][0] == pointers[2 * at + 1][0]
    expect names[2 * at] == names[2 * at + 1]
  }
}
