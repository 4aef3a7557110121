// Works out where the points of the author's route fall on the revised one, and so which sights
// are missed.
import ./splice { Spliced, are_true_pins }
import ./streets { CornerId, Move, PlaceId, StreetMap }

// The corner that a walker has reached at this position.
pub fn corner_at(moves: [Move], position: Int) -> CornerId {
  if position == 0 { moves[0].from } else { moves[position - 1].to }
}

pub spec fn passes(moves: [Move], corner: CornerId) -> Bool {
  moves.size > 0 and (moves[0].from == corner or any move in moves { move.to == corner })
}

pub fn corners(moves: [Move]) -> Set<CornerId> {
  claim every corner: CornerId { result.has(corner) == passes(moves, corner) }

  Set.of([moves[0].from] + moves.map(move => move.to))
}

// `found` has every sight on the route under its corner, and no other place.
pub spec fn lists_sights(
  found: Map<CornerId, List<PlaceId>>,
  map: StreetMap,
  route: [Move],
) -> Bool {
  every corner: CornerId, id: PlaceId {
    is_listed(found, corner, id) == (is_sight_at(map, id, corner) and passes(route, corner))
  }
}

spec fn is_listed(found: Map<CornerId, List<PlaceId>>, corner: CornerId, id: PlaceId) -> Bool {
  found.get(corner) is some(here) and here.has(id)
}

pub spec fn is_sight_at(map: StreetMap, id: PlaceId, corner: CornerId) -> Bool {
  map.places.get(Int(id)) is some(place) and place.is_sight and place.corner == corner
}

// The sights at each corner of a route that has any.
pub fn along(map: StreetMap, route: [Move]) -> Map<CornerId, List<PlaceId>> {
  claim lists_sights(result, map, route)

  passed = corners(route)
  var found = Map<CornerId, List<PlaceId>>()
  for id: PlaceId, place in map.places {
    invariant every corner: CornerId, other: PlaceId {
      is_listed(found, corner, other)
        == (Int(other) < Int(id) and is_sight_at(map, other, corner) and passed.has(corner))
    }

    if place.is_sight and passed.has(place.corner) {
      found.get_or_insert(place.corner, []).push(id)
    }
  }

  found
}

// Each stop that's kept is at the same corner as before.
pub spec fn are_true(landings: [Int?], route: [Move], moves: [Move]) -> Bool {
  every position, landing in landings {
    if landing is some(at) {
      0 <= at <= moves.size and corner_at(moves, at) == corner_at(route, position)
    }
  }
}

// Of two sights that are kept, the author's first is never reached later.
pub spec fn are_in_order(landings: [Int?], route: [Move], sights: Set<CornerId>) -> Bool {
  every later in 0..landings.size {
    every earlier in 0..later {
      if sights.has(corner_at(route, earlier))
          and sights.has(corner_at(route, later))
          and landings[earlier] is some(first)
          and landings[later] is some(second) {
        first <= second
      }
    }
  }
}

// For each position of the author's route, the position where the revised walk is at that point, or
// none. A detour keeps a point that it replaces if it happens to pass it, but not out of order.
pub fn landings(route: [Move], spliced: Spliced, sights: Set<CornerId>) -> List<Int?> {
  require route.size > 0 and spliced.moves.size > 0
  proved require spliced.moves[0].from == route[0].from
  proved require are_true_pins(spliced.pins, spliced.moves, route)
  claim result.size == route.size + 1
  claim every pin in spliced.pins { result[pin.position] == some(pin.at) }
  claim are_true(result, route, spliced.moves) and are_in_order(result, route, sights)

  var found = List<Int?>(), next_pin = 0, last_sight = 0
  for position in 0..route.size + 1 {
    invariant found.size == position and last_sight >= 0
    invariant 0 <= next_pin < spliced.pins.size and last_sight <= spliced.pins[next_pin].at
    invariant position - 1 <= spliced.pins[next_pin].position
    invariant next_pin == 0 or spliced.pins[next_pin - 1].position < position

    invariant every earlier, landing in found {
      if sights.has(corner_at(route, earlier)) and landing is some(at) { at <= last_sight }
    }

    if spliced.pins[next_pin].position < position { next_pin += 1 }
    pin = spliced.pins[next_pin]
    first = if pin.position == position { pin.at } else { spliced.pins[next_pin - 1].at }
    corner = corner_at(route, position)
    landing = find(spliced.moves, corner, max(first, last_sight), pin.at)
    if landing is some(at) and sights.has(corner) { last_sight = at }
    found.push(landing)
  }

  found
}

fn find(moves: [Move], corner: CornerId, first: Int, last: Int) -> Int? {
  claim if result is some(at) {
    first <= at <= min(last, moves.size) and corner_at(moves, at) == corner
  }

  claim if result is none {
    every at in first..=last { corner_at(moves, at) != corner }
  }

  for at in first..=last {
    if corner_at(moves, at) == corner { return at }
  }

  none
}
