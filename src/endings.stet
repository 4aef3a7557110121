// Finds the corners along a street at which a leg could end. Each rule for that is a case of Rule.
import ./departures
import ./directions { Direction, Passed }
import ./distances
import ./penalties
import ./streets { Move, StreetMap }

// A leg that takes `size` blocks, from `first` to `last`.
pub data Ending {
  first: Move,
  last: Move,
  size: Int,
  penalty: Int,
  count_penalty: Int,  // The part of that for the turnings counted along it.
}

// What a leg's words, and the next leg's, can ask of its end. The slowest to test comes last.
type Rule = compass_points | destination | street_end | distance | passed_streets

// A corner along the street, and what the walker has come past on the way to it.
type Stop { last: Move, size: Int, metres: Int, turnings: Int }

// A leg that has set off along a street.
type Search {
  leg: read Direction,
  next: read Direction?,
  moves: List<Move>,  // As far as the street goes.
  must_end: Bool,     // See runs_to_end.
  to_pass: List<Passed>,

  // The blocks that it takes to come to all of those streets, and to have run towards all of the
  // leg's compass points. Each is none if the street never does.
  passed_by: Int?,
  pointed_by: Int?,
}

// Whether there's a turning here that the next direction counts. "Take the second left" only counts
// those on that side.
fn is_counted(map: StreetMap, next: Direction, arrival: Move) -> Bool {
  counts_both = next.count?.is_of_junctions == true or next.cue is not :side(:left | :right)
  map.corners[arrival.to].exits.any(exit => {
    if map.onward(arrival) == exit { return false }
    side = map.turn(arrival, exit).side
    if counts_both { side is :left | :right } else { next.cue == :side(side) }
  })
}

// The streets that a leg along `moves` has to pass before the next direction's turn.
fn streets_to_pass(
  map: StreetMap,
  leg: Direction,
  next: Direction?,
  moves: [Move],
) -> List<Passed> {
  turn = next else return []
  if not turn.is_unnamed_turn() { return [] }
  (leg.passes + turn.beyond).filter(passed => {
    passed.street != moves[0].street
      and (passed.is_sure or blocks_to(map, passed, moves) is some(1..))
  })
}

// How many of `moves` it takes to come to a street. It may only be where they begin.
fn blocks_to(map: StreetMap, passed: Passed, moves: [Move]) -> Int? {
  if moves.find_where(move => map.is_at(move.to, :street(passed.street))) is some(at) {
    return at + 1
  }

  if map.is_at(moves[0].from, :street(passed.street)) { 0 } else { none }
}

// Whether there's a turning for `next` after this block, and not just a slight bend. At the very
// street that's passed, only a way straight across it is beyond it.
fn has_turning(map: StreetMap, next: Direction, last: Move, is_at_passed_street: Bool) -> Bool {
  departures.find(map, next, last.to, last).any(((exit, _)) => {
    not departures.is_strained(map, next, last, exit)
      and (not is_at_passed_street
        or (not next.cue.is_turn() and map.turn(last, exit).side == :ahead))
  })
}

// Whether a leg along `moves` is said to go to the end of its street, and nothing else settles its
// corner. The next street's name doesn't, if that street can be taken at the end too.
fn runs_to_end(map: StreetMap, leg: Direction, next: Direction?, moves: [Move]) -> Bool {
  last = moves[moves.size - 1]
  is_said = leg.goes_to_street_end
    or (next?.begins_at_street_end is some(end) and (end.street else last.street) == last.street)
  if not is_said or leg.destination is not none or leg.distance_before(next) is not none {
    return false
  }

  (next?.street else last.street) == last.street
    or departures.onward_penalty(map, next, last) is not none
}

// The greatest of these numbers of blocks, or none if any is.
fn farthest(sizes: [Int?]) -> Int? {
  var most = 0
  for size in sizes { most = max(most, try size) }
  most
}

fn Search.new(map: StreetMap, leg: Direction, next: Direction?, first: Move) -> Search {
  moves = streets.follow(map, first)
  to_pass = streets_to_pass(map, leg, next, moves)

  // A street may wind, so it's enough that the leg goes each of those ways somewhere.
  pointed_by = farthest(leg.further_bearings().map(compass => {
    moves.find_where(move => compass.fits(map.heading(move))).map(at => at + 1)
  }))

  Search {
    leg,
    next,
    must_end: runs_to_end(map, leg, next, moves),
    passed_by: farthest(to_pass.map(passed => blocks_to(map, passed, moves))),
    pointed_by,
    moves,
    to_pass,
  }
}

// Whether the corner after `size` blocks is a turning that the next direction counts. Any count
// begins beyond the streets that are passed.
fn Search.counts(self, map: StreetMap, size: Int) -> Bool {
  turn = @next else return false
  turn.count is not none
    and @passed_by is some(passed_by)
    and size > passed_by
    and is_counted(map, turn, @moves[size - 1])
}

// Whether the next direction's turn can be made here, beyond any streets that come first.
fn Search.is_beyond(self, map: StreetMap, stop: Stop) -> Bool {
  if @to_pass.is_empty() { return true }
  (some(turn), some(passed_by)) = (@next, @passed_by) else return false
  is_settled = @leg.destination is not none or @leg.distance_before(@next) is not none
  stop.size >= passed_by
    and has_turning(map, turn, stop.last, is_at_passed_street: stop.size == passed_by)
    and (is_settled or (turn.count?.number else 1) <= max(stop.turnings, 1))
}

fn Search.meets(self, map: StreetMap, rule: Rule, stop: Stop) -> Bool {
  match rule {
    :compass_points => @pointed_by is some(size) and stop.size >= size
    :destination => @leg.destination.map(named => map.is_at(stop.last.to, named)) else true
    :street_end => not @must_end or map.onward(stop.last) is none
    :distance => @leg.distance_before(@next) is none or @figure_penalty(stop) is not none
    :passed_streets => @is_beyond(map, stop)
  }
}

// This is none if the leg has no distance, or it doesn't fit.
fn Search.figure_penalty(self, stop: Stop) -> Int? {
  stated = try @leg.distance_before(@next)
  penalties.for_figure(stated.metres, stated.rounding, stop.metres)
}

// The corners that meet every rule, nearest first, apart from one rule that may be waived.
fn Search.stops(self, map: StreetMap, waived: Rule? = none) -> List<Stop> {
  var found = List<Stop>(), metres = 0, turnings = 0
  for at, last in @moves {
    metres += last.metres
    if @counts(map, at + 1) { turnings += 1 }
    stop = Stop { last, size: at + 1, metres, turnings }
    if Rule.all.all(rule => rule == waived or @meets(map, rule, stop)) { found.push(stop) }
  }

  found
}

// Each way that a leg could end, after beginning with `first`.
pub fn find(map: StreetMap, leg: Direction, next: Direction?, first: Move) -> List<Ending> {
  claim every ending in result { ending.first == first }

  search = Search(map, leg, next, first)
  var found = List<Ending>(), chances_passed = 0
  for stop in search.stops(map) {
    count_penalty =
      next?.count.map(count => (stop.turnings - count.number).abs() * penalties.wrong_count) else 0

    // With no distance to go by, a walker takes the first chance to go on.
    penalty = (search.figure_penalty(stop) else chances_passed) + count_penalty
    found.push(Ending { first, last: stop.last, size: stop.size, penalty, count_penalty })
    if departures.onward_penalty(map, next, stop.last) is not none { chances_passed += 1 }
  }

  found
}

// Says which rule leaves a leg with no ending, in words that follow its street's name. A rule is to
// blame if the leg could end once that's waived, or if no corner meets it.
pub fn explain(map: StreetMap, leg: Direction, next: Direction?, first: Move) -> Text {
  search = Search(map, leg, next, first)
  moves = search.moves
  if search.to_pass.last() is some(passed)
      and not search.stops(map, waived: :passed_streets).is_empty() {
    return "has no turn beyond {map.streets[passed.street].name} that fits"
  }

  if search.must_end and map.onward(moves[moves.size - 1]) is not none {
    return "goes round, and has no end"
  }

  // The street may only run that way beyond where the other rules end the leg.
  size = search.stops(map, waived: :compass_points).last()?.size else moves.size
  for compass in leg.further_bearings() {
    if not moves[..size].any(move => compass.fits(map.heading(move))) {
      return "doesn't run {compass.word} that way"
    }
  }

  named = leg.destination else return "has no corner at about that distance"
  at = moves.find_where(move => map.is_at(move.to, named))
    else return "doesn't lead to {map.name_of(named)} that way"

  "reaches {map.name_of(named)} after {distances.show(streets.length(moves[..at + 1]))}"
}
