// The open walls of a maze. A passage can only be dug from a cell that's been reached to one that
// hasn't, which is why there's exactly one route from the start to each reached cell.

// How a cell was reached. The start has no parent.
data Link { parent: Int?, steps: Int }

pub type Passages { pub readonly start: Int, links: Map<Int, Link> }
  claim @links.has(@start)
  claim every cell, link in @links {
    link.steps >= 0 and (link.parent is none) == (cell == @start)
  }
  claim every _, link in @links {
    if link.parent is some(parent) {
      @links.get(parent) is some(earlier) and earlier.steps == link.steps - 1
    }
  }

pub fn Passages.new(start: Int) -> Passages {
  claim result.start == start
  claim every from: Int, to: Int { not leads_to(result, from, to) }

  var links = Map<Int, Link>()
  links[start] = Link { parent: none, steps: 0 }
  Passages { start, links }
}

pub fn Passages.reaches(self, cell: Int) -> Bool { @links.has(cell) }

pub fn Passages.dig(edit self, from: Int, to: Int) {
  require @reaches(from), not @reaches(to)
  claim @start == old @start
  claim every one: Int, other: Int {
    leads_to(self, one, other) == (leads_to(old self, one, other) or (one == from and other == to))
  }

  @links[to] = Link { parent: from, steps: @link(from).steps + 1 }
}

pub fn Passages.steps_to(self, cell: Int) -> Int { @link(cell).steps }

fn Passages.link(self, cell: Int) -> Link {
  @links.get(cell) else panic("the cell hasn't been reached")
}

fn Passages.was_dug(self, from: Int, to: Int) -> Bool {
  @links.get(to) is some(link) and link.parent == from
}

pub fn Passages.is_open(self, cell: Int, neighbor: Int) -> Bool {
  claim result == joins(self, cell, neighbor)

  @was_dug(cell, neighbor) or @was_dug(neighbor, cell)
}

// A passage was dug from one cell to the other, in this direction.
pub spec fn leads_to(passages: Passages, from: Int, to: Int) -> Bool {
  passages.links.get(to) is some(link) and link.parent is some(parent) and parent == from
}

pub spec fn joins(passages: Passages, one: Int, other: Int) -> Bool {
  leads_to(passages, one, other) or leads_to(passages, other, one)
}

// A wall on a seam is drawn twice, once from each side, and the two have to agree.
pub proof fn open_from_both_sides(passages: Passages, cell: Int, neighbor: Int) {
  claim passages.is_open(cell, neighbor) == passages.is_open(neighbor, cell)
}

// A route leads from the start to the finish through open walls, and enters no cell twice.
pub spec fn is_route(passages: Passages, route: [Int], finish: Int) -> Bool {
  route.size > 0
    and route[0] == passages.start
    and route[route.size - 1] == finish
    and (every i in 1..route.size { joins(passages, route[i - 1], route[i]) })
    and (every i in 0..route.size {
      every j in 0..i { route[j] != route[i] }
    })
}

pub fn Passages.route_to(self, finish: Int) -> List<Int> {
  require @reaches(finish)
  claim is_route(self, result, finish)
  claim every i in 1..result.size { leads_to(self, result[i - 1], result[i]) }

  var trail: List<Int> = [finish], cell = finish
  while @link(cell).parent is some(parent) {
    invariant trail.size > 0 and trail[0] == finish and trail[trail.size - 1] == cell
    invariant every i in 1..trail.size { leads_to(self, trail[i], trail[i - 1]) }
    invariant every i in 0..trail.size {
      @links.get(trail[i]) is some(link) and link.steps == @link(finish).steps - i
    }

    trail.push(parent)
    cell = parent
  }

  trail.reversed()
}

pub proof fn only_one_route(passages: Passages, one: [Int], other: [Int], finish: Int) {
  require is_route(passages, one, finish), is_route(passages, other, finish)
  claim one == other

  // The first route only moves away from the start.
  never_turns_back(passages, one, finish, one.size)

  // So does the second, so both are the finish's chain of parents.
  never_turns_back(passages, other, finish, other.size)
  same_ancestors(passages, one, other)
}

// A route takes every passage the way it was dug, since going against one would lead to the cell
// that it just left.
proof fn never_turns_back(passages: Passages, route: [Int], finish: Int, count: Int) {
  require is_route(passages, route, finish), 1 <= count <= route.size
  claim every i in 1..count { leads_to(passages, route[i - 1], route[i]) }

  if count > 1 { never_turns_back(passages, route, finish, count - 1) }
}

spec fn follows_digging(passages: Passages, route: [Int]) -> Bool {
  route.size > 0
    and route[0] == passages.start
    and every i in 1..route.size { leads_to(passages, route[i - 1], route[i]) }
}

// A cell has one parent, so two such routes to the same cell agree all the way back.
proof fn same_ancestors(passages: Passages, one: [Int], other: [Int]) {
  require follows_digging(passages, one), follows_digging(passages, other)
  require one[one.size - 1] == other[other.size - 1]
  claim one == other

  if one.size > 1 and other.size > 1 {
    same_ancestors(passages, one[..one.size - 1], other[..other.size - 1])
  }
}
