// Decides which directions turn the walker round without saying "turn back". The words aren't
// enough, since "back" can also mean homeward, so both readings are tried on the map.
import ./directions { Direction }
import ./outlook
import ./streets { CornerId, Move, StreetMap }
import ./tracing { Way }

// One of a walk's directions, before they're gathered into legs.
pub data Order {
  direction: Direction,
  section: Int,
  cue_start: Int,  // In that section's text.
  is_mid_sentence: Bool,
  is_tentative: Bool,  // Its sentence is a story, unless it turns the walker round.
}

// Whether it's more of this leg, if it doesn't turn the walker round.
fn Order.joins(self, map: StreetMap, leg: Direction) -> Bool {
  if @is_mid_sentence {
    leg.is_continued_by(map, @direction)
  } else {
    leg.goes_on_with(map, @direction)
  }
}

// The first of these directions, with what the next ones add to it. Another order to go back may
// begin a leg, so its destination says nothing of this one. Nor does that of any words that may
// turn the walker round, if the leg `before` is a way back itself.
fn in_full(map: StreetMap, before: Direction, orders: [Order]) -> Direction {
  var whole = copy orders[0].direction
  is_to_and_fro = before.meant_cue() == :side(:behind) and not before.has_distance_or_destination()
  for order in orders[1..] {
    if order.is_tentative { continue }
    later = order.direction
    may_begin_leg =
      whole.may_turn_round() and later.may_turn_round() and (later.cue == :back or is_to_and_fro)
    if may_begin_leg or not order.joins(map, whole) { break }
    whole.add(later)
  }

  whole
}

// A leg that's under way.
type Stretch {
  first: Int,  // The order that began it.
  turns_round: Bool = false,
  arrival: Move? = none,  // The block before it.
  entry: Move? = none,    // The block by which the walker entered the street of `arrival`.
}

// The block by which the walker entered this leg's street, or last turned round in it.
fn Stretch.entry_by(self, way: Way) -> Move {
  (some(arrival), some(entry)) = (@arrival, @entry) else return way.first
  if arrival.street == way.first.street and not way.first.undoes(arrival) {
    entry
  } else {
    way.first
  }
}

// The next leg, if this one goes by `way` and ends with the order at `at`.
fn Stretch.leg_after(self, at: Int, way: Way) -> Stretch {
  Stretch { first: at + 1, arrival: way.last, entry: @entry_by(way) }
}

fn Stretch.legs_after(self, at: Int, ways: [Way]) -> List<(Stretch, Int)> {
  ways.map(way => (@leg_after(at, way), way.misfit))
}

// README.md's rule, for a walker who has walked `leg` by `way`, and is now told `next`.
fn Stretch.is_turned_by(self, map: StreetMap, leg: Direction, way: Way, next: Direction) -> Bool {
  if next.street is some(street) and street != way.last.street { return false }

  // "Turn round and walk back" is only one turn.
  if leg.meant_cue() == :side(:behind) and not leg.has_way() { return false }

  if next.destination is some(goal) {
    has_walked =
      leg.says_where_to_stop() or next.approach is not none or next.says_where_it_begins()
    ahead: Move? = if has_walked { map.onward(way.last) } else { way.first }
    if ahead is some(first) and streets.follow(map, first).any(move => map.is_at(move.to, goal)) {
      return false
    }

    if next.says_back { return true }
  }

  :compass(compass) = next.cue else return next.cue == :back
  not leg.has_distance_or_destination() and compass.is_near(map.heading(@entry_by(way).reversed()))
}

// How the walk can go on after the order at `at`, and how badly each choice fits.
fn choices(
  map: StreetMap,
  start: CornerId,
  orders: [Order],
  at: Int,
  stretch: Stretch,
) -> List<(Stretch, Int)> {
  var leg = Direction { ..orders[stretch.first].direction, turns_round: stretch.turns_round }
  for order in orders[stretch.first + 1..at + 1] {
    if not order.is_tentative { leg.add(order.direction) }
  }

  if at + 1 == orders.size {
    return if leg.says_where_to_stop() {
      stretch.legs_after(at, tracing.ways(map, leg, none, start, stretch.arrival))
    } else {
      []
    }
  }

  var next = in_full(map, leg, orders[at + 1..]), usual = copy leg
  joins = orders[at + 1].is_tentative or orders[at + 1].joins(map, leg)
  if joins { usual.add(next) }
  usual_ways = tracing.ways(map, usual, if joins { none } else { next }, start, stretch.arrival)
  found: List<(Stretch, Int)> = if joins {
    [(stretch, 0)]
  } else {
    stretch.legs_after(at, usual_ways)
  }

  if not next.may_turn_round() or not leg.can_be_traced() { return found }

  next.turns_round = true
  ways = tracing.ways(map, leg, next, start, stretch.arrival)

  // "Follow Dyers Row. Head west" could mean going east and coming back. That comes second to a way
  // of walking the leg that fits as well and needs no turn.
  rival = (usual_ways + ways)
    .filter(way => not stretch.is_turned_by(map, leg, way, next))
    .map(way => way.misfit)
    .min()
  found + ways.filter(way => stretch.is_turned_by(map, leg, way, next)).map(way => {
    doubt = if rival == way.misfit { 1 } else { 0 }
    (Stretch { ..stretch.leg_after(at, way), turns_round: true }, way.misfit + doubt)
  })
}

// The orders that turn the walker round. Each does if the whole walk fits no worse for it.
pub fn ways_back(map: StreetMap, start: CornerId, orders: [Order]) -> List<Order> {
  var found = List<Order>()
  is_in_question = List.filled_by(orders.size - 1, at => {
    next = orders[at + 1].direction
    next.may_turn_round()
      and (next.says_back or not orders[at].direction.has_distance_or_destination())
  })

  if not is_in_question.has(true) { return found }

  opening = Stretch { first: 0 }
  forks =
    outlook.survey(opening, orders.size, (at, stretch) => choices(map, start, orders, at, stretch))
  var stretches: List<Stretch> = [opening]
  for at in 1..orders.size {
    stretches =
      Set.of(stretches.flat_map(stretch => forks[at - 1][stretch].ways.map(way => way.0))).keys()
    turned = stretches.filter(stretch => {
      stretch.first == at and stretch.turns_round and not forks[at][stretch].ways.is_empty()
    })

    if turned.is_empty() { continue }
    stretches = turned
    found.push(orders[at])
  }

  found
}
