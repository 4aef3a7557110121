// Replaces the blocked stretches of a route with detours.
//
// A position counts the moves that have been walked, so a route of n moves has positions 0 to n.
import ./routes { Blocks, avoids, leads }
import ./streets { CornerId, Move, StreetMap, is_on_map }

// At its position `at`, the revised walk is where the author's was at `position`.
pub data Pin { position: Int, at: Int }

pub data Spliced {
  moves: List<Move> = [],
  originals: List<Int?> = [],  // Each move's index in the author's route, or none in a detour.
  pins: List<Pin> = [Pin { position: 0, at: 0 }],  // In order, from the start to the finish.
}

pub type NoRoute = finish_cut_off | nothing_left

// A detour aims for the end of the blocked stretch. But where the author turns back inside one,
// that's what they came to see, so it aims there first.
fn is_goal(route: [Move], closed: Blocks, position: Int) -> Bool {
  next = route.get(position) else return true
  not closed.has(next) or next.undoes(route[position - 1])
}

// The open moves on each side of a blocked stretch that could be given up without missing a sight.
// Both lists start at the stretch.
type Spare { before: List<Move>, after: List<Move> }

fn Spare.around(behind: [Move], ahead: [Move], closed: Blocks, sights: Set<CornerId>) -> Spare {
  first = behind.find_last_where(move => sights.has(move.to)).map(at => at + 1) else 0
  end = ahead.find_where(move => sights.has(move.from) or closed.has(move)) else ahead.size
  Spare { before: behind[first..].reversed(), after: ahead[..end] }
}

// The metres that a way adds to the open part of the walk. Where it only retraces spare moves,
// neither it nor they will be walked.
fn Spare.added_by(self, way: [Move]) -> Int {
  var first = 0, end = way.size
  while first < min(end, @before.size) and way[first].undoes(@before[first]) { first += 1 }
  while first < end and @after.get(way.size - end) is some(next) and way[end - 1].undoes(next) {
    end -= 1
  }

  2 * streets.length(way[first..end]) - streets.length(way)
}

// The shortest way across, unless leaving earlier or rejoining later makes for a shorter walk. That
// mustn't give up more than it adds, or a circular walk could shrink to nothing.
fn detour(
  map: StreetMap,
  closed: Blocks,
  walked: Blocks,
  spare: Spare,
  from: CornerId,
  to: CornerId,
) -> List<Move> {
  claim leads(map, result, from, to) and avoids(result, closed)

  cheap = Blocks.of(spare.before + spare.after)
  direct = routes.shortest(map, closed, walked, from, to) else panic("both are reachable")
  wider = routes.shortest(map, closed, walked, from, to, cheap) else panic("both are reachable")
  if 0 <= spare.added_by(wider) < spare.added_by(direct) { wider } else { direct }
}

// Keeps every open block that can be reached, and joins them up with detours.
fn bridge_gaps(map: StreetMap, closed: Blocks, route: [Move], sights: Set<CornerId>) -> Spliced {
  require route.size > 0
  proved require is_on_map(map, route)
  claim if succeeds { is_open_walk(map, result.moves, route, closed) }

  start = route[0].from
  (reachable, walked) = (routes.reachable(map, closed, start), Blocks.of(route))
  var spliced = Spliced {}, here = start
  for index, move in route {
    invariant leads(map, spliced.moves, start, here) and avoids(spliced.moves, closed)

    if move.from == here and not closed.has(move) {
      spliced.moves.push(move)
      spliced.originals.push(index)
    } else if is_goal(route, closed, index + 1) and reachable.has(move.to) {
      spare = Spare.around(spliced.moves, route[index + 1..], closed, sights)
      way = detour(map, closed, walked, spare, here, move.to)
      spliced.moves.extend(way)
      spliced.originals.grow_by(way.size, none)
    } else {
      continue
    }

    here = move.to
    spliced.pins.push(Pin { position: index + 1, at: spliced.moves.size })
  }

  if here != route[route.size - 1].to { fail NoRoute.finish_cut_off }
  spliced
}

// Nobody should walk up to a barrier and straight back, unless there's a sight to see there. The
// author's own turns back are left alone.
fn without_dead_ends(
  map: StreetMap,
  spliced: Spliced,
  sights: Set<CornerId>,
  route: [Move],
  closed: Blocks,
) -> Spliced {
  claim if is_open_walk(map, spliced.moves, route, closed) {
    is_open_walk(map, result.moves, route, closed)
  }

  var kept = Spliced { pins: spliced.pins.filter(pin => pin.at == 0) }, next_pin = kept.pins.size
  for index, move in spliced.moves {
    invariant if is_open_walk(map, spliced.moves, route, closed) {
      here = if index == 0 { route[0].from } else { spliced.moves[index - 1].to }
      leads(map, kept.moves, route[0].from, here) and avoids(kept.moves, closed)
    }

    original = spliced.originals[index]
    is_authors = original is some(at) and kept.originals.last() == some(some(at - 1))
    if kept.moves.last() is some(last)
        and move.undoes(last)
        and not is_authors
        and not sights.has(move.from) {
      _ = kept.moves.pop()
      _ = kept.originals.pop()
      while kept.pins.last() is some(pin) and pin.at > kept.moves.size { _ = kept.pins.pop() }
    } else {
      kept.moves.push(move)
      kept.originals.push(original)
    }

    while spliced.pins.get(next_pin) is some(pin) and pin.at == index + 1 {
      kept.pins.push(Pin { ..pin, at: kept.moves.size })
      next_pin += 1
    }
  }

  kept
}

// The moves go from the route's start to its finish with no jumps, and use no closed block.
pub spec fn is_open_walk(map: StreetMap, moves: [Move], route: [Move], closed: Blocks) -> Bool {
  route.size > 0
    and leads(map, moves, route[0].from, route[route.size - 1].to)
    and avoids(moves, closed)
}

// `sights` has the corners of the route where there's something to see.
pub fn splice(map: StreetMap, closed: Blocks, route: [Move], sights: Set<CornerId>) -> Spliced {
  require route.size > 0
  proved require is_on_map(map, route)
  claim if succeeds {
    result.moves.size > 0 and is_open_walk(map, result.moves, route, closed)
  }

  bridged = bridge_gaps(map, closed, route, sights)
  if bridged.moves.is_empty() { fail NoRoute.nothing_left }

  // A round trip may be nothing but a dead end, and that's better than no walk.
  trimmed = without_dead_ends(map, bridged, sights, route, closed)
  if trimmed.moves.is_empty() { bridged } else { trimmed }
}

// The author's moves from..to have given way to the new moves first..end, of which there may be
// none.
pub data Change { from: Int, to: Int, first: Int, end: Int }

pub fn Spliced.changes(self, route: [Move]) -> List<Change> {
  var changes = List<Change>(), from = 0, first = 0
  for end, original in @originals + [some(route.size)] {
    to = original else continue
    if from < to or first < end { changes.push(Change { from, to, first, end }) }
    (from, first) = (to + 1, end + 1)
  }

  changes
}
