// Follows a guide's directions on the map. People round their distances and leave things out, so
// every reading is carried forward with a penalty for how badly it fits, and the best one wins.
// But a leg with no distance ends at its first chance, however well a later one fits the figures.
import ./departures
import ./directions { Direction }
import ./distances { Distance }
import ./endings { Ending }
import ./guide { Guide }
import ./outlook { Fork }
import ./penalties
import ./problem { Problem }
import ./streets { CornerId, Move, Named, StreetMap, is_block, is_on_map }

// Leg k is moves[bounds[k]..bounds[k + 1]].
pub data Trace { moves: List<Move>, bounds: List<Int> }

pub fn Trace.leg(self, leg: Int) -> [Move] { @moves[@bounds[leg]..@bounds[leg + 1]] }

// Whether the walker turns round to begin this leg.
pub fn Trace.turns_round(self, leg: Int) -> Bool {
  leg > 0 and @moves[@bounds[leg]].undoes(@moves[@bounds[leg] - 1])
}

// Whether a direction names a street to pass on the way to this leg's start. Crossing one at the
// very corner is no part of that way.
pub fn Trace.passes_on_approach(self, map: StreetMap, direction: Direction, leg: Int) -> Bool {
  leg > 0 and direction.beyond.any(passed => {
    street = Named.street(passed.street)
    not map.is_at(@leg(leg)[0].from, street)
      and @leg(leg - 1).any(move => map.is_at(move.from, street))
  })
}

// Whether this leg's words tell of the way to its start, and can't be corrected if that changes.
pub fn Trace.looks_back(self, map: StreetMap, guide: Guide, leg: Int) -> Bool {
  (leg > 0 and guide.legs[leg].describes_approach())
    or @passes_on_approach(map, guide.legs[leg].direction, leg)
}

// A leg's words allowed several ways out of a corner, and a reading took this one.
type Guess { leg: Int, exit: Move }

// One way to walk the legs so far. It keeps its last leg, and links to a reading of those before.
type Reading {
  earlier: Int?,
  first: Move,
  last: Move,
  size: Int,
  penalty: Int,
  guesses: List<Guess>,
  ambiguous_leg: Int?,  // Another route fitted just as well up to the end of this leg.
}

spec fn begin_on_map(map: StreetMap, readings: [Reading]) -> Bool {
  every reading in readings { is_block(map, reading.first) }
}

pub fn stated_distance(guide: Guide, leg: Int) -> Distance? {
  guide.legs[leg].direction.distance_before(guide.legs.get(leg + 1)?.direction)
}

// A leg's first and last blocks, with a penalty for words that only fit at a pinch. Any distance
// within the allowance fits.
pub data Way { first: Move, last: Move, misfit: Int }

// Each way to walk a leg. `arrival` is none at the walk's `start`.
pub fn ways(
  map: StreetMap,
  leg: Direction,
  next: Direction?,
  start: CornerId,
  arrival: Move?,
) -> List<Way> {
  corner = arrival?.to else start
  departures.find(map, leg, corner, arrival).flat_map(((first, _)) => {
    var misfit = departures.landmark_penalty(map, leg, corner)
    if arrival is some(move) and departures.is_strained(map, leg, move, first) {
      misfit += penalties.loose_turn
    }

    endings.find(map, leg, next, first)
      .map(ending => Way { first, last: ending.last, misfit: misfit + ending.count_penalty })
  })
}

// How the rest of the walk would go, for each block by which the walker may arrive.
type Prospects = Map<Move?, Fork<Move?>>

// The nearest of a leg's endings from which the rest of the walk fits. If it fits from none, they
// all stay, to explain why.
fn first_chance(take found: List<Ending>, prospects: Prospects) -> List<Ending> {
  claim every ending in result { (old found).has(ending) }

  outlooks = found.map(ending => prospects[some(ending.last)].outlook.after(ending.count_penalty))
  nearest = outlooks.find_min_by(ahead => ahead)
  if nearest is some(at) and outlooks[at].unreached == 0 { [found.remove(at)] } else { found }
}

fn Reading.moves(self, map: StreetMap) -> List<Move> {
  claim if is_block(map, @first) { is_on_map(map, result) }

  streets.follow(map, @first)[..@size]
}

// `layers` has the readings of each leg before this reading's last.
fn Reading.trace(self, map: StreetMap, layers: [List<Reading>]) -> Trace {
  proved require is_block(map, @first) and every layer in layers { begin_on_map(map, layer) }
  claim is_on_map(map, result.moves)

  var chain: List<Reading> = [self]
  for layer in reverse layers {
    invariant begin_on_map(map, chain)

    chain.push(layer[chain[chain.size - 1].earlier else panic("only a first leg has no link")])
  }

  var trace = Trace { moves: [], bounds: [0] }
  for reading in reverse chain {
    trace.moves.extend(reading.moves(map))
    trace.bounds.push(trace.moves.size)
  }

  trace
}

// Two readings can divide one route into legs differently. This only looks back to where they part.
fn Reading.has_same_route(self, other: Reading, map: StreetMap, layers: [List<Reading>]) -> Bool {
  var mine = @moves(map), theirs = other.moves(map), links = (@earlier, other.earlier)
  for layer in reverse layers {
    (some(my_link), some(their_link)) = links else panic("only a first leg has no link")
    if my_link == their_link { break }
    (mine, theirs) = (layer[my_link].moves(map) + mine, layer[their_link].moves(map) + theirs)
    links = (layer[my_link].earlier, layer[their_link].earlier)
  }

  mine == theirs
}

// The leg at which two readings part because its words don't say which way to go. A few metres in
// a rounded distance are no reason to prefer either, but a landmark is.
fn Reading.parts_by_guess(self, other: Reading) -> Int? {
  if (@penalty - other.penalty).abs() >= penalties.landmark_gap { return none }
  for at, mine in @guesses {
    theirs = try other.guesses.get(at)
    if mine == theirs { continue }
    return if mine.leg == theirs.leg and mine.exit.from == theirs.exit.from {
      mine.leg
    } else {
      none
    }
  }

  none
}

// Keeps the better of two readings, and records a tie between different routes.
fn Reading.compete(edit self, other: Reading, map: StreetMap, layers: [List<Reading>]) {
  claim @first == old @first or @first == other.first

  var tie = @parts_by_guess(other)
  if other.penalty == @penalty {
    differs = not @has_same_route(other, map, layers)
    tie = tie else other.ambiguous_leg else if differs { layers.size } else { none }
  }

  if other.penalty < @penalty { self = other }
  @ambiguous_leg = @ambiguous_leg else tie
}

// Whether the walk is known to fit, but not by this reading, so that it isn't worth carrying on.
fn is_blind_alley(prospects: [Prospects], leg: Int, ending: Ending) -> Bool {
  not prospects.is_empty()
    and prospects[0][none].outlook.unreached == 0
    and prospects[leg + 1][some(ending.last)].outlook.unreached > 0
}

// Where the walker may be before a leg: each reading so far, or else the start.
fn positions(guide: Guide, layers: [List<Reading>]) -> List<(CornerId, Reading?)> {
  layer = layers.last() else return [(guide.start.corner, none)]
  layer.map(reading => (reading.last.to, some(reading)))
}

// Extends the readings by one leg. Of those that arrive by the same block, only the best matters.
fn next_layer(
  map: StreetMap,
  guide: Guide,
  layers: [List<Reading>],
  prospects: [Prospects],
) -> List<Reading> {
  claim begin_on_map(map, result)

  leg = layers.size
  (direction, next) = (guide.legs[leg].direction, guide.legs.get(leg + 1)?.direction)
  var best = Map<Move, Reading>()
  for index, (corner, before) in positions(guide, layers) {
    invariant every _, reading in best { is_block(map, reading.first) }

    exits = departures.find(map, direction, corner, before?.last)
    for (first, penalty) in exits {
      var guesses: List<Guess> = before?.guesses else []
      if exits.count(((_, other)) => other == penalty) > 1 {
        guesses.push(Guess { leg, exit: first })
      }

      var found = endings.find(map, direction, next, first)
      if stated_distance(guide, leg) is none { found = first_chance(found, prospects[leg + 1]) }
      for ending in found {
        if is_blind_alley(prospects, leg, ending) { continue }
        reading = Reading {
          earlier: before.map(_ => index),
          first: ending.first,
          last: ending.last,
          size: ending.size,
          penalty: ending.penalty + penalty + (before?.penalty else 0),
          guesses,
          ambiguous_leg: before?.ambiguous_leg,
        }

        if edit best.get(reading.last) is some(rival) {
          rival.compete(reading, map, layers)
        } else {
          best[reading.last] = reading
        }
      }
    }
  }

  best.values().sorted_by(reading => reading.penalty)
}

// Says why no reading survives the leg after `layers`.
fn explain(map: StreetMap, guide: Guide, layers: [List<Reading>]) -> Text {
  direction = guide.legs[layers.size].direction
  places = positions(guide, layers)
  for (corner, before) in places {
    (first, _) = departures.find(map, direction, corner, before?.last)
        .min_by(((_, penalty)) => penalty)
      else continue
    reason = endings.explain(map, direction, guide.legs.get(layers.size + 1)?.direction, first)
    return "from {map.describe(corner)}, {map.streets[first.street].name} {reason}"
  }

  for (corner, before) in places {
    arriving = before?.last else continue
    exits = map.corners[corner].exits.filter(exit => direction.street == exit.street)
    exit = exits.min_by(exit => exit.undoes(arriving)) else continue
    return "at {map.describe(corner)}, the walker would {map.turn(arriving, exit).phrase} "
      + "for {map.streets[exit.street].name}"
  }

  way = direction.street.map(street => "along {map.streets[street].name}") else "on"
  "there's no such way {way} from {map.describe(places[0].0)}"
}

fn problem(guide: Guide, leg: Int, reason: Str) -> Problem {
  Problem {
    line: guide.legs[leg].line,
    message: "can't follow step {guide.legs[leg].step}: {reason}",
  }
}

// The prospects before each leg, and after the last. Only a leg with no distance needs them.
fn look_ahead(map: StreetMap, guide: Guide) -> List<Prospects> {
  lengths = List.filled_by(guide.legs.size, leg => stated_distance(guide, leg))
  if lengths.all(length => length is not none) { return [] }
  outlook.survey<Move?>(none, guide.legs.size, (leg, arrival) => {
    next = guide.legs.get(leg + 1)?.direction
    ways(map, guide.legs[leg].direction, next, guide.start.corner, arrival)
      .map(way => (some(way.last), way.misfit))
  })
}

pub fn trace(map: StreetMap, guide: Guide) -> Trace {
  claim if succeeds { is_on_map(map, result.moves) }

  last_leg = guide.legs.size - 1
  prospects = look_ahead(map, guide)
  var layers = List<List<Reading>>()
  for leg in 0..guide.legs.size {
    layer = next_layer(map, guide, layers, prospects)
    if layer.is_empty() { fail problem(guide, leg, explain(map, guide, layers)) }
    layers.push(layer)
  }

  if not guide.legs[last_leg].direction.says_where_to_stop() {
    fail problem(guide, last_leg, "the last direction needs a distance, or a place to stop at")
  }

  var best = copy layers[last_leg][0]
  for other in layers[last_leg][1..] { best.compete(other, map, layers[..last_leg]) }
  if best.ambiguous_leg is some(leg) {
    fail problem(
      guide,
      leg,
      "two routes fit the directions up to here; add a turn, a compass point or a distance",
    )
  }

  best.trace(map, layers[..last_leg])
}
