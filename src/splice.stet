// Replaces the blocked stretches of a route with detours.
//
// A position counts the moves that have been walked, so a route of n moves has positions 0 to n.
import ./routes { Blocks, avoids, can_reach, leads }
import ./streets { CornerId, Move, StreetMap, is_on_map }

// At its position `at`, the revised walk is where the author's was at `position`.
pub data Pin { position: Int, at: Int }

pub data Spliced {
  moves: List<Move> = [],
  originals: List<Int?> = [],  // Each move's index in the author's route, or none in a detour.
  pins: List<Pin> = [Pin { position: 0, at: 0 }],  // In order, from the start to the finish.
}

// The pin joins two positions that are at the same corner.
spec fn is_true_pin(pin: Pin, moves: [Move], route: [Move]) -> Bool {
  if not (route.size > 0 and 0 <= pin.position <= route.size and 0 <= pin.at <= moves.size) {
    return false
  }

  revised = if pin.at == 0 { route[0].from } else { moves[pin.at - 1].to }
  revised == if pin.position == 0 { route[0].from } else { route[pin.position - 1].to }
}

pub spec fn are_true_pins(pins: [Pin], moves: [Move], route: [Move]) -> Bool {
  pins.size > 0
    and pins[0] == Pin { position: 0, at: 0 }
    and (every pin in pins { is_true_pin(pin, moves, route) })
    and every later in 0..pins.size {
      every earlier in 0..later {
        pins[earlier].position < pins[later].position and pins[earlier].at <= pins[later].at
      }
    }
}

pub spec fn has_pin(pins: [Pin], position: Int) -> Bool {
  any pin in pins { pin.position == position }
}

// An open way leads to the end of the author's move at `index`. And from there the author's walk
// goes on by an open block, or turns back, or is over.
spec fn is_rejoined(map: StreetMap, closed: Blocks, route: [Move], index: Int) -> Bool {
  move = route.get(index) else return false
  if not can_reach(map, closed, route[0].from, move.to) { return false }
  next = route.get(index + 1) else return true
  not closed.has(next) or (next.from == move.to and next.to == move.from)
}

// Nothing stops a visitor from coming to the end of the author's move at `index` in its turn: the
// walk can be rejoined there, or at the other end of that move's open block.
pub spec fn is_within_reach(map: StreetMap, closed: Blocks, route: [Move], index: Int) -> Bool {
  opaque
  move = route.get(index) else return false
  can_set_out =
    index == 0 or (route[index - 1].to == move.from and is_rejoined(map, closed, route, index - 1))
  is_rejoined(map, closed, route, index) or (can_set_out and not closed.has(move))
}

// There's a pin at each sight that's within reach, or that one of the remaining moves leads to.
pub spec fn pins_sights(
  map: StreetMap,
  closed: Blocks,
  route: [Move],
  sights: Set<CornerId>,
  spliced: Spliced,
) -> Bool {
  every index, move in route {
    if sights.has(move.to)
        and (is_within_reach(map, closed, route, index) or spliced.originals.has(some(index))) {
      has_pin(spliced.pins, index + 1)
    }
  }
}

// Notes that the walker is now where the author's was at `position`.
fn Spliced.pin(edit self, position: Int) {
  claim @moves == old @moves and @originals == old @originals
  claim @pins == old @pins + [Pin { position, at: @moves.size }]
  claim has_pin(@pins, position)
  claim every other: Int {
    if has_pin(old @pins, other) { has_pin(@pins, other) }
  }

  @pins.push(Pin { position, at: @moves.size })
}

// Takes back the last move, and the pins at its end.
fn Spliced.retract(edit self) {
  require @moves.size > 0
  claim @moves == (old @moves)[..(old @moves).size - 1]
  claim every original in @originals { (old @originals).has(original) }
  claim @pins.size <= (old @pins).size and @pins == (old @pins)[..@pins.size]
  claim @pins.size == 0 or @pins[@pins.size - 1].at <= @moves.size
  claim every at in @pins.size..(old @pins).size { (old @pins)[at].at > @moves.size }

  _ = @moves.pop()
  _ = @originals.pop()
  while @pins.last() is some(pin) and pin.at > @moves.size { _ = @pins.pop() }
}

pub type NoRoute = finish_cut_off | nothing_left

// A detour aims for the end of the blocked stretch. But where the author turns back inside one,
// that's what they came to see, so it aims there first.
fn is_goal(route: [Move], closed: Blocks, position: Int) -> Bool {
  next = route.get(position) else return true
  not closed.has(next) or next.undoes(route[position - 1])
}

// The open moves on each side of a blocked stretch that could be given up without missing a sight.
// Both lists start at the stretch.
type Spare { before: List<Move>, after: List<Move> }

fn Spare.around(behind: [Move], ahead: [Move], closed: Blocks, sights: Set<CornerId>) -> Spare {
  first = behind.find_last_where(move => sights.has(move.to)).map(at => at + 1) else 0
  end = ahead.find_where(move => sights.has(move.from) or closed.has(move)) else ahead.size
  Spare { before: behind[first..].reversed(), after: ahead[..end] }
}

// The metres that a way adds to the open part of the walk. Where it only retraces spare moves,
// neither it nor they will be walked.
fn Spare.added_by(self, way: [Move]) -> Int {
  var first = 0, end = way.size
  while first < min(end, @before.size) and way[first].undoes(@before[first]) { first += 1 }
  while first < end and @after.get(way.size - end) is some(next) and way[end - 1].undoes(next) {
    end -= 1
  }

  2 * streets.length(way[first..end]) - streets.length(way)
}

// The shortest way across, unless leaving earlier or rejoining later makes for a shorter walk. That
// mustn't give up more than it adds, or a circular walk could shrink to nothing.
fn detour(
  map: StreetMap,
  closed: Blocks,
  walked: Blocks,
  spare: Spare,
  from: CornerId,
  to: CornerId,
) -> List<Move> {
  claim leads(map, result, from, to) and avoids(result, closed)

  cheap = Blocks.of(spare.before + spare.after)
  direct = routes.shortest(map, closed, walked, from, to) else panic("both are reachable")
  wider = routes.shortest(map, closed, walked, from, to, cheap) else panic("both are reachable")
  if 0 <= spare.added_by(wider) < spare.added_by(direct) { wider } else { direct }
}

// Keeps every open block that can be reached, and joins them up with detours.
fn bridge_gaps(map: StreetMap, closed: Blocks, route: [Move], sights: Set<CornerId>) -> Spliced {
  require route.size > 0
  proved require is_on_map(map, route)
  claim if succeeds { is_open_walk(map, result.moves, route, closed) }
  claim if succeeds { are_true_pins(result.pins, result.moves, route) }
  claim if succeeds { pins_sights(map, closed, route, sights, result) }

  // The walk is only refused if its finish really is cut off.
  claim if can_reach(map, closed, route[0].from, route[route.size - 1].to) { succeeds }

  start = route[0].from
  (reachable, walked) = (routes.reachable(map, closed, start), Blocks.of(route))
  var spliced = Spliced {}, here = start
  for index, move in route {
    invariant leads(map, spliced.moves, start, here) and avoids(spliced.moves, closed)
    invariant are_true_pins(spliced.pins, spliced.moves, route)
    invariant every pin in spliced.pins { pin.position <= index }
    invariant index > 0 or here == start
    invariant if is_rejoined(map, closed, route, index - 1) { here == route[index - 1].to }
    invariant every earlier in 0..index {
      if is_within_reach(map, closed, route, earlier) { has_pin(spliced.pins, earlier + 1) }
    }

    invariant every original in spliced.originals {
      if original is some(earlier) { 0 <= earlier < index and has_pin(spliced.pins, earlier + 1) }
    }

    if move.from == here and not closed.has(move) {
      spliced.moves.push(move)
      spliced.originals.push(index)
    } else if is_goal(route, closed, index + 1) and reachable.has(move.to) {
      spare = Spare.around(spliced.moves, route[index + 1..], closed, sights)
      way = detour(map, closed, walked, spare, here, move.to)
      spliced.moves.extend(way)
      spliced.originals.grow_by(way.size, none)
    } else {
      continue
    }

    here = move.to
    spliced.pin(index + 1)
  }

  if here != route[route.size - 1].to { fail NoRoute.finish_cut_off }
  spliced
}

// `kept` goes no further than the first `count` of `pins`, and has each of those that's at a sight.
spec fn keeps_sights(
  kept: [Pin],
  pins: [Pin],
  count: Int,
  route: [Move],
  sights: Set<CornerId>,
) -> Bool {
  0 < count <= pins.size
    and (every pin in kept { pin.position <= pins[count - 1].position })
    and every at in 0..count {
      position = pins[at].position
      if 0 < position <= route.size and sights.has(route[position - 1].to) {
        has_pin(kept, position)
      }
    }
}

// Nobody should walk up to a barrier and straight back, unless there's a sight to see there. The
// author's own turns back are left alone.
fn without_dead_ends(
  map: StreetMap,
  spliced: Spliced,
  sights: Set<CornerId>,
  route: [Move],
  closed: Blocks,
) -> Spliced {
  proved require is_open_walk(map, spliced.moves, route, closed)
  proved require are_true_pins(spliced.pins, spliced.moves, route)
  claim is_open_walk(map, result.moves, route, closed)
  claim are_true_pins(result.pins, result.moves, route)
  claim keeps_sights(result.pins, spliced.pins, spliced.pins.size, route, sights)
  claim every original in result.originals { spliced.originals.has(original) }

  var next_pin = spliced.pins.find_where(pin => pin.at > 0) else spliced.pins.size
  var kept = Spliced { pins: spliced.pins[..next_pin] }
  for index, move in spliced.moves {
    invariant leads(
      map,
      kept.moves,
      route[0].from,
      if index == 0 { route[0].from } else { spliced.moves[index - 1].to },
    )
    invariant next_pin == spliced.pins.size or spliced.pins[next_pin].at > index
    invariant are_true_pins(kept.pins, kept.moves, route)
    invariant keeps_sights(kept.pins, spliced.pins, next_pin, route, sights)

    original = spliced.originals[index]
    is_authors = original is some(at) and kept.originals.last() == some(some(at - 1))
    if kept.moves.last() is some(last)
        and move.undoes(last)
        and not is_authors
        and not sights.has(move.from) {
      kept.retract()
    } else {
      kept.moves.push(move)
      kept.originals.push(original)
    }

    while spliced.pins.get(next_pin) is some(pin) and pin.at == index + 1 {
      invariant are_true_pins(kept.pins, kept.moves, route)
      invariant keeps_sights(kept.pins, spliced.pins, next_pin, route, sights)

      kept.pin(pin.position)
      next_pin += 1
    }
  }

  kept
}

// The moves go from the route's start to its finish with no jumps, and use no closed block.
pub spec fn is_open_walk(map: StreetMap, moves: [Move], route: [Move], closed: Blocks) -> Bool {
  route.size > 0
    and leads(map, moves, route[0].from, route[route.size - 1].to)
    and avoids(moves, closed)
}

// The route ends somewhere other than its start, and an open way leads there.
pub spec fn has_way_through(map: StreetMap, closed: Blocks, route: [Move]) -> Bool {
  (some(first), some(last)) = (route.first(), route.last()) else return false
  first.from != last.to and can_reach(map, closed, first.from, last.to)
}

// `sights` has the corners of the route where there's something to see.
pub fn splice(map: StreetMap, closed: Blocks, route: [Move], sights: Set<CornerId>) -> Spliced {
  require route.size > 0
  proved require is_on_map(map, route)
  claim if succeeds {
    result.moves.size > 0 and is_open_walk(map, result.moves, route, closed)
  }

  claim if succeeds { are_true_pins(result.pins, result.moves, route) }
  claim if succeeds { pins_sights(map, closed, route, sights, result) }
  claim if has_way_through(map, closed, route) { succeeds }

  bridged = bridge_gaps(map, closed, route, sights)
  if bridged.moves.is_empty() { fail NoRoute.nothing_left }

  // A round trip may be nothing but a dead end, and that's better than no walk.
  trimmed = without_dead_ends(map, bridged, sights, route, closed)
  if trimmed.moves.is_empty() { bridged } else { trimmed }
}

// The author's moves from..to have given way to the new moves first..end, of which there may be
// none.
pub data Change { from: Int, to: Int, first: Int, end: Int }

// The author's move at `index` is still walked, or else it's part of a change.
pub spec fn is_accounted_for(spliced: Spliced, changes: [Change], index: Int) -> Bool {
  (any original in spliced.originals { original is some(kept) and kept == index })
    or any change in changes { change.from <= index < change.to }
}

pub fn Spliced.changes(self, route: [Move]) -> List<Change> {
  claim every index in 0..route.size { is_accounted_for(self, result, index) }

  var changes = List<Change>(), from = 0, first = 0
  for end, original in @originals + [some(route.size)] {
    invariant every index in 0..from {
      is_accounted_for(self, changes, index) or index == route.size
    }

    to = original else continue
    if from < to or first < end { changes.push(Change { from, to, first, end }) }
    (from, first) = (to + 1, end + 1)
  }

  changes
}
