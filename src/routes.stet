// Routes over the map, and the search for the shortest one that's open.
import ./streets { CornerId, Move, StreetMap, is_block, is_on_map }

// A set of blocks, whichever way they're walked.
pub type Blocks { ends: Set<(CornerId, CornerId)> = Set() }

pub fn Blocks.of(moves: [Move]) -> Blocks {
  claim every move in moves { result.has(move) and result.has(move.reversed()) }

  Blocks { ends: Set.of(moves.map(move => (move.from, move.to))) }
}

pub fn Blocks.has(self, move: Move) -> Bool {
  @ends.has((move.from, move.to)) or @ends.has((move.to, move.from))
}

// The moves go from `start` to `finish` along the map's blocks, with no jumps.
pub spec fn leads(map: StreetMap, moves: [Move], start: CornerId, finish: CornerId) -> Bool {
  if moves.size == 0 { return start == finish }
  is_on_map(map, moves)
    and moves[0].from == start
    and moves[moves.size - 1].to == finish
    and every at in 1..moves.size { moves[at - 1].to == moves[at].from }
}

pub spec fn avoids(moves: [Move], closed: Blocks) -> Bool {
  every move in moves { not closed.has(move) }
}

pub spec fn can_reach(map: StreetMap, closed: Blocks, start: CornerId, finish: CornerId) -> Bool {
  opaque
  any way: [Move] { leads(map, way, start, finish) and avoids(way, closed) }
}

// No open block leads from the corner to one outside `reached`.
spec fn is_explored(
  map: StreetMap,
  closed: Blocks,
  reached: Set<CornerId>,
  corner: CornerId,
) -> Bool {
  here = map.corners.get(Int(corner)) else return true
  every exit in here.exits { closed.has(exit) or reached.has(exit.to) }
}

proof fn stays_inside(
  map: StreetMap,
  closed: Blocks,
  reached: Set<CornerId>,
  way: [Move],
  start: CornerId,
  finish: CornerId,
) {
  require reached.has(start), every corner in reached { is_explored(map, closed, reached, corner) }
  require leads(map, way, start, finish), avoids(way, closed)
  claim reached.has(finish)

  if way.size > 0 {
    stays_inside(map, closed, reached, way[1..], way[0].to, finish)
  }
}

pub fn reachable(map: StreetMap, closed: Blocks, start: CornerId) -> Set<CornerId> {
  claim every corner: CornerId {
    if can_reach(map, closed, start, corner) { result.has(corner) }
  }

  var reached = Set.of([start]), waiting: List<CornerId> = [start]
  while waiting.pop() is some(corner) {
    invariant reached.has(start)
    invariant every other in reached {
      waiting.has(other) or is_explored(map, closed, reached, other)
    }

    for at, exit in map.corners[corner].exits {
      invariant reached.has(start)
      invariant every other in reached {
        other == corner or waiting.has(other) or is_explored(map, closed, reached, other)
      }

      invariant every earlier in map.corners[corner].exits[..at] {
        closed.has(earlier) or reached.has(earlier.to)
      }

      if closed.has(exit) or reached.has(exit.to) { continue }
      reached.add(exit.to)
      waiting.push(exit.to)
    }
  }

  prove every finish: CornerId, way: [Move] {
    if leads(map, way, start, finish) and avoids(way, closed) { reached.has(finish) }
  } by {
    stays_inside(map, closed, reached, way, start, finish)
  }

  reached
}

data Cost { half_metres: Int = 0, repeated_metres: Int = 0, street_changes: Int = 0 }
Cost is Ordered

// The last move of a way that the search has found, with the index of the link before it.
data Link { move: Move, earlier: Size? }

spec fn is_linked(map: StreetMap, links: [Link], closed: Blocks, start: CornerId) -> Bool {
  every at, link in links {
    is_block(map, link.move) and not closed.has(link.move) and match link.earlier {
      some(earlier) => earlier < at and links[earlier].move.to == link.move.from
      none => link.move.from == start
    }
  }
}

// Of the shortest ways, this is the one that repeats the least of `walked`, and then the one with
// the fewest changes of street. A block in `cheap` counts as half its length.
pub fn shortest(
  map: StreetMap,
  closed: Blocks,
  walked: Blocks,
  start: CornerId,
  finish: CornerId,
  cheap: Blocks = Blocks {},
) -> List<Move>? {
  claim if result is some(way) { leads(map, way, start, finish) and avoids(way, closed) }

  // What the next move costs depends on the last, so the search settles moves and not corners.
  var links = List<Link>(), queue = Heap<(Cost, Size)>(), settled = Set<Move>()
  var corner = start, arrival: Size? = none, cost = Cost {}
  while corner != finish {
    invariant is_linked(map, links, closed, start)
    invariant if arrival is some(at) {
      at < links.size and links[at].move.to == corner
    } else {
      corner == start
    }

    for exit in map.corners[corner].exits {
      invariant if arrival is some(at) { at < links.size and links[at].move.to == corner }

      if closed.has(exit) or settled.has(exit) { continue }
      is_change = arrival is some(at) and links[at].move.street != exit.street
      further = Cost {
        half_metres: cost.half_metres + Int(exit.metres) * if cheap.has(exit) { 1 } else { 2 },
        repeated_metres: cost.repeated_metres + if walked.has(exit) { exit.metres } else { 0 },
        street_changes: cost.street_changes + if is_change { 1 } else { 0 },
      }

      queue.push((further, links.size), (a, b) => a < b)
      links.push(Link { move: exit, earlier: arrival })
    }

    var next = try queue.pop((a, b) => a < b)
    while settled.has(links[next.1].move) { next = try queue.pop((a, b) => a < b) }
    settled.add(links[next.1].move)
    (cost, arrival, corner) = (next.0, next.1, links[next.1].move.to)
  }

  var way = List<Move>()
  while arrival is some(at) {
    invariant if arrival is some(last) {
      last < links.size and links[last].move.to == corner
    } else {
      corner == start
    }

    invariant leads(map, way, corner, finish) and avoids(way, closed)

    way.insert(0, links[at].move)
    (arrival, corner) = (links[at].earlier, links[at].move.from)
  }

  way
}
