// Checks the rules in NOTES.md on finished pages, as someone with scissors would. Like printout,
// this calls none of the program's code.
import graph
import math { tau }
import vectors { vec2 }
import ./folding { Places, Spot, meets }
import ./printout { Disk, Flat, Line, depth_in, group, polygons, sides, slot, strokes, touches }

pub fn check_all(sheet: Str, key: Str) {
  check_guide_lines(sheet)
  check_seams(sheet)
  check_tab_shapes(sheet)
  check_overlaps(sheet)
  check_widths(sheet)
  check_walls_at_edges(sheet)
  check_one_route(sheet)
  check_snake(sheet, key)
  check_letters(key)
  check_pointers(key)
  check_shrunk_letters(key)
}

pub fn check_guide_lines(page: Str) {
  borders = (polygons(page, "faces") + polygons(page, "tabs")).flat_map(piece => sides(piece))
  red = printout.lines(page, :red)
  dotted = printout.lines(page, :dotted)
  for border in borders {
    pieces = times_drawn(borders, border)
    expect (pieces, times_drawn(red, border), times_drawn(dotted, border)) is (1, 1, 0) | (2, 0, 1)
  }

  // So there's no line anywhere else.
  expect red.size + 2 * dotted.size == borders.size
}

fn times_drawn(lines: [Line], line: Line) -> Int {
  lines.count(other => printout.is_same_line(line, other))
}

pub fn check_seams(page: Str) {
  model = folding.fold(page)
  tab_bases = polygons(page, "tabs").map(tab => (tab[0] + tab[3]) / 2)
  edges = model.faces.flat_map(face => sides(face))
  lifted = edges.map(((from, to)) => (model.lift(from), model.lift(to)))
  var cut_edges = 0
  for at, (from, to) in lifted {
    partner = lifted.find_where(((a, b)) => meets(a, to) and meets(b, from))
      else panic("an edge meets no other")
    middles = [edges[at], edges[partner]].map(((a, b)) => (a + b) / 2)
    is_fold = touches(middles[0], middles[1])
    expect tab_bases.count(base => middles.any(middle => touches(base, middle)))
      == (if is_fold { 0 } else { 1 })
    if not is_fold { cut_edges += 1 }
  }

  expect 2 * tab_bases.size == cut_edges
}

// Each tab is deep enough to cut out, and lies flat behind the face that it's glued to.
pub fn check_tab_shapes(sheet: Str) {
  model = folding.fold(sheet)
  var edges = List<(Spot, Int, Line)>()
  for face, outline in model.faces {
    for edge in sides(outline) { edges.push((model.lift((edge.0 + edge.1) / 2), face, edge)) }
  }

  for tab in polygons(sheet, "tabs") {
    base = model.lift((tab[0] + tab[3]) / 2)
    [(_, face, (from, to))] = edges.filter(((middle, _, edge)) => {
      meets(middle, base) and not printout.is_same_line(edge, (tab[0], tab[3]))
    }) else panic("a tab needs one edge to be glued to")

    along = (tab[3] - tab[0]).normalize_or_zero()
    back = (from - to).normalize_or_zero()
    for corner in tab[1..3] {
      depth = (corner - tab[0]).cross(along)
      glued = to + back * along.dot(corner - tab[0]) - back.perpendicular() * depth
      expect depth > 1.0 - printout.flat_slack
      expect depth_in(model.faces[face], glued) > 0.0
    }
  }
}

// Cells are at least 2 mm along an edge, and the walls' ink can't close a passage. Every edge has a
// guide line, so a wall there has to show by 0.2 mm on each side of one.
pub fn check_widths(sheet: Str) {
  model = folding.fold(sheet)
  layers = printout.layers(sheet)
  guide = layers.filter(layer => layer.pen != :dark).map(layer => layer.width).max()
    else panic("there are no guide lines")
  for walls in layers.filter(layer => layer.pen == :dark) {
    expect walls.width > guide
    for (from, to) in walls.lines {
      length = (to - from).length()
      expect length > 2.0 * walls.width
      if model.is_on_edge((from + to) / 2) {
        expect length > 2.0 - printout.flat_slack
        expect (walls.width - guide) / 2.0 >= 0.2
      }
    }
  }
}

// The top margin has the heading in it.
fn is_clear_of_margins(center: Flat, radius: F64, paper: Flat) -> Bool {
  margin = 6.99 + radius
  margin < center.x < paper.x - margin and margin + 16.0 < center.y < paper.y - margin
}

pub fn check_overlaps(page: Str) {
  paper = printout.paper_size(page)
  pieces = polygons(page, "faces") + polygons(page, "tabs")
  for (from, to) in pieces.flat_map(piece => sides(piece)) {
    expect is_clear_of_margins(from, 0.0, paper)
    expect not pieces.any(piece => enters(from, to, piece))
  }

  // This finds a piece that's drawn twice, or inside out.
  for piece in pieces {
    middle = printout.middle_of(piece)
    expect pieces.count(other => depth_in(other, middle) > 0.0) == 1
  }
}

// Returns whether any part of a line is deeper in a convex piece than rounding could put it. Each
// side of the piece trims off what's outside it.
fn enters(from: Flat, to: Flat, piece: [Flat]) -> Bool {
  var first = 0.0, last = 1.0
  for at, corner in piece {
    along = (piece[(at + 1) % piece.size] - corner).normalize_or_zero()
    start = along.cross(from - corner) - 0.02
    end = along.cross(to - corner) - 0.02
    if start < 0.0 and end < 0.0 { return false }
    if start < 0.0 { first = max(first, start / (start - end)) }
    if end < 0.0 { last = min(last, start / (start - end)) }
  }

  first <= last
}

test "a line enters a piece even if it only clips a corner" {
  square = [vec2(0.0, 0.0), vec2(9.0, 0.0), vec2(9.0, 9.0), vec2(0.0, 9.0)]
  expect enters(vec2(-50.0, 50.1), vec2(70.1, -70.0), square)
  expect enters(vec2(1.0, 1.0), vec2(2.0, 2.0), square)
  expect not enters(vec2(-50.0, 50.0), vec2(70.0, -70.0), square)
  expect not enters(vec2(0.0, 0.0), vec2(9.0, 0.0), square)
}

pub fn check_walls_at_edges(page: Str) {
  model = folding.fold(page)
  on_edges = printout.lines(page, :dark)
    .map(((from, to)) => (from + to) / 2)
    .filter(middle => model.is_on_edge(middle))
    .map(middle => model.lift(middle))
  expect on_edges.size > 0

  var places = Places(), walls_at = Map<Int, Int>()
  for spot in on_edges { walls_at.increment(places.number(spot)) }
  for _, count in walls_at { expect count == 2 }
}

// On a closed surface, a ring of walls would shut some cells off, and an island of walls would have
// a way around each side. So there's one route between any two places just if the walls are a tree.
pub fn check_one_route(page: Str) {
  model = folding.fold(page)
  var posts = Places(), walls = Set<(Int, Int)>()
  for wall in printout.lines(page, :dark) {
    from = posts.number(model.lift(wall.0))
    to = posts.number(model.lift(wall.1))
    walls.extend([(from, to), (to, from)])
  }

  joined = graph.Graph.from_edges(posts.count, walls.keys()) else panic("a wall has no post")
  expect joined.reached([0]).all(is_reached => is_reached)
  expect walls.size / 2 == posts.count - 1
}

// Returns the snake's strokes on a key, from the start to the apple.
fn snake_strokes(page: Str) -> List<List<Flat>> {
  var snake = strokes(page, "snake")
  snake[0].insert(0, printout.picture_position(page, "start"))
  snake[snake.size - 1].push(printout.picture_position(page, "finish"))
  snake
}

// Returns whether a line reaches or crosses a wall.
fn hits(from: Flat, to: Flat, wall: [Flat]) -> Bool {
  ahead = (to - from).normalize_or_zero()
  left = ahead.cross(wall[0] - from)
  right = ahead.cross(wall[1] - from)
  if left * right >= 0.0 { return false }
  distance = ahead.dot(wall[0].mix(wall[1], left / (left - right)) - from)
  -0.05 < distance < (to - from).length() + 0.05
}

// Returns the squares of a coarse grid that cover a line, with room to spare.
fn squares_around(line: [Flat]) -> List<(Int, Int)> {
  (low, high) = printout.bounds(line)
  var squares = List<(Int, Int)>()
  for x in slot(low.x - 0.1)..=slot(high.x + 0.1) {
    for y in slot(low.y - 0.1)..=slot(high.y + 0.1) { squares.push((x, y)) }
  }

  squares
}

pub fn check_snake(sheet: Str, key: Str) {
  for id in ["start", "finish"] {
    expect printout.picture_position(sheet, id) == printout.picture_position(key, id)
  }

  walls = printout.walls(sheet)
  expect printout.walls(key) == walls and polygons(key, "faces") == polygons(sheet, "faces")

  var walls_by_square = Map<(Int, Int), List<Int>>()
  for id, wall in walls {
    for square in squares_around(wall) { walls_by_square.get_or_insert(square, []).push(id) }
  }

  model = folding.fold(sheet)
  snake = snake_strokes(key)
  var head = snake[0][0]
  for stroke in snake {
    expect meets(model.lift(head), model.lift(stroke[0]))
    for at in 1..stroke.size {
      step = stroke[at - 1..at + 1]
      expect model.face_under(step) is not none
      for square in squares_around(step) {
        nearby = walls_by_square.get(square) else continue
        expect not nearby.any(id => hits(step[0], step[1], walls[id]))
      }
    }

    head = stroke[stroke.size - 1]
  }

  for face in model.faces {
    expect snake.any(stroke => stroke.any(point => depth_in(face, point) > 0.1))
  }
}

// Returns A to Z, and then AA to ZZ.
fn letters_in_order() -> List<Text> {
  alphabet = "ABCDEFGHIJKLMNOPQRSTUVWXYZ".char_list().map(letter => "{letter}")
  alphabet + alphabet.flat_map(first => alphabet.map(second => first + second))
}

// Follows the one pointer that starts at a door, and reads the disk at its other end.
fn letter_at(door: Flat, pointers: [Line], disks: [Disk]) -> Text {
  [pointer] = pointers.filter(line => line.0 == door) else panic("a door needs one pointer")
  [disk] = disks.filter(other => other.center == pointer.1) else panic("a pointer needs one disk")
  disk.letter
}

// README.md says that a letter with room is on a disk 5.6 mm wide.
pub const full_radius = 2.8

pub fn check_full_size_letters(key: Str) {
  disks = printout.disks(key)
  expect not disks.is_empty() and disks.all(disk => disk.radius == full_radius)
}

pub fn check_letters_off_net(key: Str) {
  faces = polygons(key, "faces")
  for disk in printout.disks(key) {
    expect faces.all(face => depth_in(face, disk.center) < -disk.radius)
  }
}

// The program has no smallest size, so this isn't a rule. It's there to catch a change that makes
// the search for room worse. In the keys that the tests make, a letter shrinks at most three times
// on a box or a prism of up to 12 sides, and at most seven times in the narrower gaps of the rest.
fn smallest_expected_radius(key: Str) -> F64 {
  has_few_sides = polygons(key, "faces").size <= 12 + 2
  if has_few_sides { 1.4 } else { 0.5 }
}

pub fn check_letters(key: Str) {
  disks = printout.disks(key)
  paper = printout.paper_size(key)
  snake = snake_strokes(key)
  body =
    snake.flat_map(stroke => List.filled_by(stroke.size - 1, at => (stroke[at], stroke[at + 1])))
  min_radius = smallest_expected_radius(key)
  for at, disk in disks {
    Disk { center, radius, .. } = disk
    expect min_radius <= radius <= full_radius
    expect is_clear_of_margins(center, radius, paper)
    expect body.all(line => printout.distance_to(line, center) > radius)
    expect disks[..at].all(other => (other.center - center).length() > other.radius + radius)
  }

  pointers = printout.pointers(key)
  breaks = snake.size - 1
  expect breaks > 0 and disks.size == 2 * breaks and pointers.size == 2 * breaks
  for at, letter in letters_in_order()[..breaks] {
    expect letter_at(snake[at][snake[at].size - 1], pointers, disks) == letter
    expect letter_at(snake[at + 1][0], pointers, disks) == letter
  }
}

// A pointer can only be followed to its own letter, since its ink touches no disk or pointer of
// another.
pub fn check_pointers(key: Str) {
  disks = printout.disks(key)
  pointers = printout.pointers(key)
  inks = printout.between(group(key, "pointers"), "<path", ">")
    .map(tag => printout.measure(tag, "stroke-width"))
  letters = pointers.map(pointer => letter_at(pointer.0, pointers, disks))
  for at, pointer in pointers {
    for disk in disks.filter(other => other.letter != letters[at]) {
      expect printout.distance_to(pointer, disk.center) > disk.radius + inks[at] / 2.0
    }

    for other, (from, to) in pointers {
      if letters[other] == letters[at] { continue }
      expect printout.distance_to(pointer, from) > max(inks[at], inks[other])
      expect not hits(pointer.0, pointer.1, [from, to])
    }
  }
}

// A letter only shrinks if it lacks room, so there's no open paper for a full disk near its door.
pub fn check_shrunk_letters(key: Str) {
  disks = printout.disks(key)
  pointers = printout.pointers(key)
  faces = polygons(key, "faces")
  paper = printout.paper_size(key)

  // A full disk's radius, with enough to spare that any careful search would find the place.
  room = full_radius + 1.5
  for at, (door, _) in pointers {
    if disks[at].radius == full_radius { continue }

    other_disks = disks[..at] + disks[at + 1..]
    other_pointers = pointers[..at] + pointers[at + 1..]
    for step in 0..72 {
      angle = tau * F64(step) / 72.0
      center = door + vec2(angle.cos(), angle.sin()) * (if step % 2 == 0 { 6.0 } else { 10.0 })
      is_open = is_clear_of_margins(center, room, paper)
        and faces.all(face => depth_in(face, center) < -room)
        and other_disks.all(disk => {
          (disk.center - center).length() > disk.radius + room
            and printout.distance_to((door, center), disk.center) > disk.radius + 1.5
        })
        and other_pointers.all(line => {
          printout.distance_to(line, center) > room
            and printout.distance_to(line, door) > 1.5
            and printout.distance_to((door, center), line.0) > 1.5
            and not hits(door, center, [line.0, line.1])
        })

      expect not is_open
    }
  }
}
