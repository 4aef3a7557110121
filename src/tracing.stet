// Follows a guide's directions on the map. People round their distances and leave things out, so
// every reading is carried forward with a penalty for how badly it fits, and the best one wins.
// But a leg with no distance ends at its first chance, however well a later one fits the figures.
import ./departures
import ./directions { Direction, Passed }
import ./distances { Distance }
import ./guide { Guide }
import ./outlook { Fork }
import ./penalties
import ./problem { Problem }
import ./streets { CornerId, Move, Named, StreetMap, is_block, is_on_map }

// Leg k is moves[bounds[k]..bounds[k + 1]].
pub data Trace { moves: List<Move>, bounds: List<Int> }

pub fn Trace.leg(self, leg: Int) -> [Move] { @moves[@bounds[leg]..@bounds[leg + 1]] }

// Whether the walker turns round to begin this leg.
pub fn Trace.turns_round(self, leg: Int) -> Bool {
  leg > 0 and @moves[@bounds[leg]].undoes(@moves[@bounds[leg] - 1])
}

// Whether a direction names a street to pass on the way to this leg's start. Crossing one at the
// very corner is no part of that way.
pub fn Trace.passes_on_approach(self, map: StreetMap, direction: Direction, leg: Int) -> Bool {
  leg > 0 and direction.beyond.any(passed => {
    street = Named.street(passed.street)
    not map.is_at(@leg(leg)[0].from, street)
      and @leg(leg - 1).any(move => map.is_at(move.from, street))
  })
}

// Whether this leg's words tell of the way to its start, and can't be corrected if that changes.
pub fn Trace.looks_back(self, map: StreetMap, guide: Guide, leg: Int) -> Bool {
  (leg > 0 and guide.legs[leg].describes_approach())
    or @passes_on_approach(map, guide.legs[leg].direction, leg)
}

// A leg's words allowed several ways out of a corner, and a reading took this one.
type Guess { leg: Int, exit: Move }

// One way to walk the legs so far. It keeps its last leg, and links to a reading of those before.
type Reading {
  earlier: Int?,
  first: Move,
  last: Move,
  size: Int,
  penalty: Int,
  count_penalty: Int,  // The part of that for the turnings counted along its last leg.
  guesses: List<Guess> = [],
  ambiguous_leg: Int? = none,  // Another route fitted just as well up to the end of this leg.
}

spec fn begin_on_map(map: StreetMap, readings: [Reading]) -> Bool {
  every reading in readings { is_block(map, reading.first) }
}

pub fn stated_distance(guide: Guide, leg: Int) -> Distance? {
  guide.legs[leg].direction.distance_before(guide.legs.get(leg + 1)?.direction)
}

// Whether there's a turning here that the next direction counts. "Take the second left" only counts
// those on that side.
fn is_counted(map: StreetMap, next: Direction, arrival: Move) -> Bool {
  counts_both = next.count?.is_of_junctions == true or next.cue is not :side(:left | :right)
  map.corners[arrival.to].exits.any(exit => {
    if map.onward(arrival) == exit { return false }
    side = map.turn(arrival, exit).side
    if counts_both { side is :left | :right } else { next.cue == :side(side) }
  })
}

// The streets that a leg along `moves` has to pass before the next direction's turn.
fn streets_to_pass(
  map: StreetMap,
  leg: Direction,
  next: Direction?,
  moves: [Move],
) -> List<Passed> {
  turn = next else return []
  if not turn.is_unnamed_turn() { return [] }
  (leg.passes + turn.beyond).filter(passed => {
    passed.street != moves[0].street
      and (passed.is_sure or blocks_to(map, passed, moves) is some(1..))
  })
}

// How many of `moves` it takes to come to a street. It may only be where they begin.
fn blocks_to(map: StreetMap, passed: Passed, moves: [Move]) -> Int? {
  if moves.find_where(move => map.is_at(move.to, :street(passed.street))) is some(at) {
    return at + 1
  }

  if map.is_at(moves[0].from, :street(passed.street)) { 0 } else { none }
}

// Whether there's a turning for `next` after this block, and not just a slight bend. At the very
// street that's passed, only a way straight across it is beyond it.
fn has_turning(map: StreetMap, next: Direction, last: Move, is_at_passed_street: Bool) -> Bool {
  departures.find(map, next, last.to, last).any(((exit, _)) => {
    not departures.is_strained(map, next, last, exit)
      and (not is_at_passed_street
        or (not next.cue.is_turn() and map.turn(last, exit).side == :ahead))
  })
}

// Whether a leg along `moves` is said to go to the end of its street, and nothing else settles its
// corner. The next street's name doesn't, if that street can be taken at the end too.
fn runs_to_end(map: StreetMap, leg: Direction, next: Direction?, moves: [Move]) -> Bool {
  last = moves[moves.size - 1]
  is_said = leg.goes_to_street_end
    or (next?.begins_at_street_end is some(end) and (end.street else last.street) == last.street)
  if not is_said or leg.destination is not none or leg.distance_before(next) is not none {
    return false
  }

  (next?.street else last.street) == last.street
    or departures.onward_penalty(map, next, last) is not none
}

// Each way that a leg could end, after beginning with `first`.
fn endings(map: StreetMap, leg: Direction, next: Direction?, first: Move) -> List<Reading> {
  claim every ending in result { ending.first == first }

  var found = List<Reading>(), walked = 0, chances_passed = 0, turnings = 0
  var unmet = leg.further_bearings()
  moves = streets.follow(map, first)
  (to_pass, must_end) = (streets_to_pass(map, leg, next, moves), runs_to_end(map, leg, next, moves))

  // Turnings only count once this many blocks have been walked.
  var passed_by = 0
  for passed in to_pass {
    passed_by = max(passed_by, blocks_to(map, passed, moves) else return [])
  }

  for at, last in moves {
    walked += last.metres
    if at >= passed_by
        and next is some(direction)
        and direction.count is not none
        and is_counted(map, direction, last) {
      turnings += 1
    }

    // A street may wind, so it's enough that the leg goes each of those ways somewhere.
    unmet.retain(compass => not compass.fits(map.heading(last)))
    if not unmet.is_empty() { continue }
    if leg.destination is some(named) and not map.is_at(last.to, named) { continue }
    if must_end and map.onward(last) is not none { continue }
    if not to_pass.is_empty() and next is some(turn) {
      if at + 1 < passed_by or not has_turning(map, turn, last, at < passed_by) { continue }
      is_settled = leg.destination is not none or leg.distance_before(next) is not none
      if not is_settled and (turn.count?.number else 1) > max(turnings, 1) { continue }
    }

    // With no distance to go by, a walker takes the first chance to go on.
    var penalty = chances_passed
    if leg.distance_before(next) is some(stated) {
      penalty = penalties.for_figure(stated.metres, stated.rounding, walked) else continue
    }

    count_penalty =
      next?.count.map(count => (turnings - count.number).abs() * penalties.wrong_count) else 0
    penalty += count_penalty
    found.push(Reading { earlier: none, first, last, size: at + 1, penalty, count_penalty })
    can_go_on = next.map(direction => not departures.find(map, direction, last.to, last).is_empty())
    if can_go_on else true { chances_passed += 1 }
  }

  found
}

// A leg's first and last blocks, with a penalty for words that only fit at a pinch. Any distance
// within the allowance fits.
pub data Way { first: Move, last: Move, misfit: Int }

// Each way to walk a leg. `arrival` is none at the walk's `start`.
pub fn ways(
  map: StreetMap,
  leg: Direction,
  next: Direction?,
  start: CornerId,
  arrival: Move?,
) -> List<Way> {
  corner = arrival?.to else start
  departures.find(map, leg, corner, arrival).flat_map(((first, _)) => {
    var misfit = departures.landmark_penalty(map, leg, corner)
    if arrival is some(move) and departures.is_strained(map, leg, move, first) {
      misfit += penalties.loose_turn
    }

    endings(map, leg, next, first)
      .map(ending => Way { first, last: ending.last, misfit: misfit + ending.count_penalty })
  })
}

// How the rest of the walk would go, for each block by which the walker may arrive.
type Prospects = Map<Move?, Fork<Move?>>

// The nearest of a leg's endings from which the rest of the walk fits. If it fits from none, they
// all stay, to explain why.
fn first_chance(take found: List<Reading>, prospects: Prospects) -> List<Reading> {
  claim every ending in result { (old found).has(ending) }

  outlooks = found.map(ending => prospects[some(ending.last)].outlook.after(ending.count_penalty))
  nearest = outlooks.find_min_by(ahead => ahead)
  if nearest is some(at) and outlooks[at].unreached == 0 { [found.remove(at)] } else { found }
}

fn Reading.moves(self, map: StreetMap) -> List<Move> {
  claim if is_block(map, @first) { is_on_map(map, result) }

  streets.follow(map, @first)[..@size]
}

// `layers` has the readings of each leg before this reading's last.
fn Reading.trace(self, map: StreetMap, layers: [List<Reading>]) -> Trace {
  proved require is_block(map, @first) and every layer in layers { begin_on_map(map, layer) }
  claim is_on_map(map, result.moves)

  var chain: List<Reading> = [self]
  for layer in reverse layers {
    invariant begin_on_map(map, chain)

    chain.push(layer[chain[chain.size - 1].earlier else panic("only a first leg has no link")])
  }

  var trace = Trace { moves: [], bounds: [0] }
  for reading in reverse chain {
    trace.moves.extend(reading.moves(map))
    trace.bounds.push(trace.moves.size)
  }

  trace
}

// Two readings can divide one route into legs differently. This only looks back to where they part.
fn Reading.has_same_route(self, other: Reading, map: StreetMap, layers: [List<Reading>]) -> Bool {
  var mine = @moves(map), theirs = other.moves(map), links = (@earlier, other.earlier)
  for layer in reverse layers {
    (some(my_link), some(their_link)) = links else panic("only a first leg has no link")
    if my_link == their_link { break }
    (mine, theirs) = (layer[my_link].moves(map) + mine, layer[their_link].moves(map) + theirs)
    links = (layer[my_link].earlier, layer[their_link].earlier)
  }

  mine == theirs
}

// The leg at which two readings part because its words don't say which way to go. A few metres in
// a rounded distance are no reason to prefer either, but a landmark is.
fn Reading.parts_by_guess(self, other: Reading) -> Int? {
  if (@penalty - other.penalty).abs() >= penalties.landmark_gap { return none }
  for at, mine in @guesses {
    theirs = try other.guesses.get(at)
    if mine == theirs { continue }
    return if mine.leg == theirs.leg and mine.exit.from == theirs.exit.from {
      mine.leg
    } else {
      none
    }
  }

  none
}

// Keeps the better of two readings, and records a tie between different routes.
fn Reading.compete(edit self, other: Reading, map: StreetMap, layers: [List<Reading>]) {
  claim @first == old @first or @first == other.first

  var tie = @parts_by_guess(other)
  if other.penalty == @penalty {
    differs = not @has_same_route(other, map, layers)
    tie = tie else other.ambiguous_leg else if differs { layers.size } else { none }
  }

  if other.penalty < @penalty { self = other }
  @ambiguous_leg = @ambiguous_leg else tie
}

// Whether the walk is known to fit, but not by this reading, so that it isn't worth carrying on.
fn is_blind_alley(prospects: [Prospects], leg: Int, ending: Reading) -> Bool {
  not prospects.is_empty()
    and prospects[0][none].outlook.unreached == 0
    and prospects[leg + 1][some(ending.last)].outlook.unreached > 0
}

// Where the walker may be before a leg: each reading so far, or else the start.
fn positions(guide: Guide, layers: [List<Reading>]) -> List<(CornerId, Reading?)> {
  layer = layers.last() else return [(guide.start.corner, none)]
  layer.map(reading => (reading.last.to, some(reading)))
}

// Extends the readings by one leg. Of those that arrive by the same block, only the best matters.
fn next_layer(
  map: StreetMap,
  guide: Guide,
  layers: [List<Reading>],
  prospects: [Prospects],
) -> List<Reading> {
  claim begin_on_map(map, result)

  leg = layers.size
  (direction, next) = (guide.legs[leg].direction, guide.legs.get(leg + 1)?.direction)
  var best = Map<Move, Reading>()
  for index, (corner, before) in positions(guide, layers) {
    invariant every _, reading in best { is_block(map, reading.first) }

    exits = departures.find(map, direction, corner, before?.last)
    for (first, penalty) in exits {
      var guesses: List<Guess> = before?.guesses else []
      if exits.count(((_, other)) => other == penalty) > 1 {
        guesses.push(Guess { leg, exit: first })
      }

      var found = endings(map, direction, next, first)
      if stated_distance(guide, leg) is none { found = first_chance(found, prospects[leg + 1]) }
      for ending in found {
        if is_blind_alley(prospects, leg, ending) { continue }
        reading = Reading {
          ..ending,
          earlier: before.map(_ => index),
          penalty: ending.penalty + penalty + (before?.penalty else 0),
          guesses,
          ambiguous_leg: before?.ambiguous_leg,
        }

        if edit best.get(reading.last) is some(rival) {
          rival.compete(reading, map, layers)
        } else {
          best[reading.last] = reading
        }
      }
    }
  }

  best.values().sorted_by(reading => reading.penalty)
}

// Says why no reading survives the leg after `layers`.
fn explain(map: StreetMap, guide: Guide, layers: [List<Reading>]) -> Text {
  direction = guide.legs[layers.size].direction
  places = positions(guide, layers)
  for (corner, before) in places {
    (first, _) = departures.find(map, direction, corner, before?.last)
        .min_by(((_, penalty)) => penalty)
      else continue
    way = "from {map.describe(corner)}, {map.streets[first.street].name}"
    moves = streets.follow(map, first)
    next = guide.legs.get(layers.size + 1)?.direction
    if streets_to_pass(map, direction, next, moves).last() is some(passed) {
      loose = next.map(turn => Direction { ..turn, beyond: [] })
      if not endings(map, Direction { ..direction, passes: [] }, loose, first).is_empty() {
        return "{way} has no turn beyond {map.streets[passed.street].name} that fits"
      }
    }

    if runs_to_end(map, direction, next, moves) and map.onward(moves[moves.size - 1]) is not none {
      return "{way} goes round, and has no end"
    }

    size = endings(map, Direction { ..direction, bearings: [] }, next, first).last()?.size
      else moves.size
    for compass in direction.further_bearings() {
      if not moves[..size].any(move => compass.fits(map.heading(move))) {
        return "{way} doesn't run {compass.word} that way"
      }
    }

    if direction.destination is some(named) {
      at = moves.find_where(move => map.is_at(move.to, named))
        else return "{way} doesn't lead to {map.name_of(named)} that way"

      return "{way} reaches {map.name_of(named)} after {distances.show(streets.length(moves[..at + 1]))}"
    }

    return "{way} has no corner at about that distance"
  }

  for (corner, before) in places {
    arriving = before?.last else continue
    exits = map.corners[corner].exits.filter(exit => direction.street == exit.street)
    exit = exits.min_by(exit => exit.undoes(arriving)) else continue
    return "at {map.describe(corner)}, the walker would {map.turn(arriving, exit).phrase} "
      + "for {map.streets[exit.street].name}"
  }

  way = direction.street.map(street => "along {map.streets[street].name}") else "on"
  "there's no such way {way} from {map.describe(places[0].0)}"
}

fn problem(guide: Guide, leg: Int, reason: Str) -> Problem {
  Problem {
    line: guide.legs[leg].line,
    message: "can't follow step {guide.legs[leg].step}: {reason}",
  }
}

// The prospects before each leg, and after the last. Only a leg with no distance needs them.
fn look_ahead(map: StreetMap, guide: Guide) -> List<Prospects> {
  lengths = List.filled_by(guide.legs.size, leg => stated_distance(guide, leg))
  if lengths.all(length => length is not none) { return [] }
  outlook.survey<Move?>(none, guide.legs.size, (leg, arrival) => {
    next = guide.legs.get(leg + 1)?.direction
    ways(map, guide.legs[leg].direction, next, guide.start.corner, arrival)
      .map(way => (some(way.last), way.misfit))
  })
}

pub fn trace(map: StreetMap, guide: Guide) -> Trace {
  claim if succeeds { is_on_map(map, result.moves) }

  last_leg = guide.legs.size - 1
  prospects = look_ahead(map, guide)
  var layers = List<List<Reading>>()
  for leg in 0..guide.legs.size {
    layer = next_layer(map, guide, layers, prospects)
    if layer.is_empty() { fail problem(guide, leg, explain(map, guide, layers)) }
    layers.push(layer)
  }

  if not guide.legs[last_leg].direction.says_where_to_stop() {
    fail problem(guide, last_leg, "the last direction needs a distance, or a place to stop at")
  }

  var best = copy layers[last_leg][0]
  for other in layers[last_leg][1..] { best.compete(other, map, layers[..last_leg]) }
  if best.ambiguous_leg is some(leg) {
    fail problem(
      guide,
      leg,
      "two routes fit the directions up to here; add a turn, a compass point or a distance",
    )
  }

  best.trace(map, layers[..last_leg])
}
