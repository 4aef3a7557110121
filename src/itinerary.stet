// Divides the revised route into legs, and gives each its turn and its distance.
import ./directions { Direction }
import ./geometry { Turn, points_to }
import ./guide { Guide }
import ./misleading
import ./penalties
import ./rounding { Rounding, is_rounded, round_off }
import ./splice { Spliced }
import ./streets { Move, Named, PlaceId, StreetMap, heading_of }
import ./tracing { Trace }

// A leg walks moves[first..end]. Only the first has no turn.
pub data Course { first: Int, end: Int, turn: Turn? }

// The courses take every move once, in order.
spec fn covers(courses: [Course], size: Int) -> Bool {
  if courses.size == 0 { return size == 0 }
  courses[0].first == 0
    and courses[courses.size - 1].end == size
    and (every course in courses { 0 <= course.first < course.end <= size })
    and (every at in 1..courses.size { courses[at - 1].end == courses[at].first })
}

// Cuts the moves before each one that `starts_leg` marks.
fn divide(map: StreetMap, moves: [Move], starts_leg: [Bool]) -> List<Course> {
  claim covers(result, moves.size)
  claim every course in result { has_true_turn(map, moves, course) }

  var courses = List<Course>()
  for at, move in moves {
    if at == 0 {
      courses.push(Course { first: 0, end: 1, turn: none })
    } else if starts_leg[at] {
      courses.push(Course { first: at, end: at + 1, turn: map.turn(moves[at - 1], move) })
    } else {
      courses[courses.size - 1].end = at + 1
    }
  }

  courses
}

// The turn points along the leg's first block, for a walker who comes from the block before it.
spec fn has_true_turn(map: StreetMap, moves: [Move], course: Course) -> Bool {
  turn = course.turn else return course.first == 0
  0 < course.first < moves.size
    and heading_of(map, moves[course.first - 1]) is some(arriving)
    and heading_of(map, moves[course.first]) is some(leaving)
    and points_to(turn.side, arriving, leaving)
}

pub data Leg {
  course: Course,
  source: Int?,                // The author's leg that this is all or part of, or none in a detour.
  is_whole: Bool,              // It's all of the author's leg.
  arrives_anew: Bool = false,  // The walker doesn't get to its start as the author meant.
  keeps_words: Bool = false,   // The author's direction still serves, once it's corrected.
  metres: Int,                 // The distance to print.
  stays_exact: Bool = false,   // It isn't rounded, since that could send the walker wrong.
}

pub type Itinerary { pub readonly legs: List<Leg>, pub readonly total: Int }
  claim @total == @legs.sum(leg => leg.metres)

// A leg's distance is the length of its blocks, rounded unless it's marked as exact, and never to
// nothing. Only a whole leg of the author's can have the author's figure instead, and that's out by
// no more than a fifth, or 15 m.
spec fn has_true_metres(guide: Guide, moves: [Move], rounding: Rounding, leg: Leg) -> Bool {
  if not 0 <= leg.course.first <= leg.course.end <= moves.size { return false }
  measured = moves[leg.course.first..leg.course.end].sum(move => Int(move.metres))
  error = (leg.metres - measured).abs()
  if leg.stays_exact { return error == 0 }
  (is_rounded(leg.metres, measured, rounding) and (leg.metres != 0 or measured == 0))
    or (leg.is_whole and has_authors_figure(guide, leg) and (error <= 15 or 5 * error <= measured))
}

// The leg has the length of its blocks, and its figure is still to be settled.
spec fn is_measured(moves: [Move], leg: Leg) -> Bool {
  0 <= leg.course.first <= leg.course.end <= moves.size
    and leg.metres == moves[leg.course.first..leg.course.end].sum(move => Int(move.metres))
    and not leg.stays_exact
}

spec fn has_authors_figure(guide: Guide, leg: Leg) -> Bool {
  source = leg.source else return false
  own = guide.legs.get(source) else return false
  if own.direction.distance is some(stated) { return stated.metres == leg.metres }
  guide.legs.get(source + 1) is some(next)
    and next.direction.approach is some(stated)
    and stated.metres == leg.metres
}

// The legs take every move once, in order, and each has the right turn and distance.
pub spec fn describes(
  legs: [Leg],
  map: StreetMap,
  guide: Guide,
  moves: [Move],
  rounding: Rounding,
) -> Bool {
  covers(legs.map(leg => leg.course), moves.size)
    and (every leg in legs { has_true_turn(map, moves, leg.course) })
    and (every leg in legs { has_true_metres(guide, moves, rounding, leg) })
}

// Whether this leg stays in the author's words, and so does the whole of the author's leg before
// it.
pub fn follows_on(legs: [Leg], index: Int) -> Bool {
  (some(before), some(leg)) = (legs.get(index - 1), legs.get(index)) else return false
  before.is_whole and before.keeps_words and leg.keeps_words and not leg.arrives_anew
}

// For each move of the revised route, the author's leg that it's in.
fn sources(trace: Trace, spliced: Spliced) -> List<Int?> {
  spliced.originals.map(original => {
    original.map(at => trace.bounds.partition_point(bound => bound <= at) - 1)
  })
}

// Whether the move at `at` comes after the same move as it did in the author's route.
fn arrives_as_before(spliced: Spliced, at: Int) -> Bool {
  original = spliced.originals[at] else return false
  if at == 0 { original == 0 } else { spliced.originals[at - 1] == original - 1 }
}

fn starts_leg(map: StreetMap, spliced: Spliced, sources: [Int?], at: Int) -> Bool {
  if at == 0 or sources[at - 1] != sources[at] { return true }
  if sources[at] is not none { return not arrives_as_before(spliced, at) }
  map.onward(spliced.moves[at - 1]) != spliced.moves[at]
}

// Whether a direction can be cut down to the moves from..to of the author's route. One that has
// only stock words isn't worth the risk.
fn can_shorten(
  map: StreetMap,
  guide: Guide,
  trace: Trace,
  source: Int,
  from: Int,
  to: Int,
) -> Bool {
  own = guide.legs[source]
  if own.ties.is_plain or own.parts > 1 or own.direction.distance?.is_exact == false {
    return false
  }

  headings = trace.moves[from..to].map(move => map.heading(move))
  own.direction.further_bearings().all(compass => headings.any(heading => compass.is_near(heading)))
    and (from == trace.bounds[source] or not own.describes_start())
    and (to == trace.bounds[source + 1] or not own.ties.describes_end)
}

// `earlier` has the revised legs before this one.
fn can_keep_words(
  map: StreetMap,
  guide: Guide,
  trace: Trace,
  spliced: Spliced,
  earlier: [Leg],
  leg: Leg,
) -> Bool {
  (some(source), some(from)) = (leg.source, spliced.originals[leg.course.first]) else return false
  own = guide.legs[source]
  if not leg.is_whole {
    is_first_part = earlier.last_where(other => other.source is not none)?.source != source
    to = from + leg.course.end - leg.course.first
    if not is_first_part or not can_shorten(map, guide, trace, source, from, to) { return false }
  }

  if leg.arrives_anew and (own.needs_its_arrival() or earlier.is_empty() or source == 0) {
    return false
  }

  // "Turn back at the crossroads" wouldn't be read as a direction.
  if own.turns_in_lead_in() and leg.course.turn == :back { return false }

  has_same_approach = not leg.arrives_anew
    and (earlier.last().map(before => before.is_whole and before.keeps_words) else true)
  has_same_approach or not (own.ties.measures_approach or trace.looks_back(map, guide, source))
}

// Only the cue can be corrected, so any other "back" would still turn the walker round.
fn turns_round_wrongly(guide: Guide, trace: Trace, leg: Leg) -> Bool {
  source = leg.source else return false
  own = guide.legs[source]
  leg.arrives_anew and trace.turns_round(source) and not own.ties.turns_by_cue_alone(own.direction)
}

// What "back" means depends on how the walker arrives. And a compass point no longer means turning
// round once the leg before it has been given a distance.
fn may_be_misread(guide: Guide, leg: Leg) -> Bool {
  direction = guide.legs[leg.source else return false].direction
  (leg.arrives_anew and direction.says_back)
    or (direction.turns_round and direction.cue is :compass(_))
}

// The author's distance for a leg, if it's in whole metres and near enough to the map's.
fn authors_figure(guide: Guide, moves: [Move], leg: Leg) -> Int? {
  claim if leg.is_whole and not leg.stays_exact and result is some(metres) {
    every rounding: Rounding {
      has_true_metres(guide, moves, rounding, Leg { ..leg, metres })
    }
  }

  stated = try tracing.stated_distance(guide, try leg.source)
  measured = streets.length(moves[leg.course.first..leg.course.end])
  is_near = penalties.for_distance(stated.metres, measured) is not none
  if stated.is_exact and is_near { Int(stated.metres) } else { none }
}

// Where a course stops: at the next street to take, or else at a place.
pub fn destination(map: StreetMap, moves: [Move], course: Course) -> Named? {
  last = moves[course.end - 1]
  if moves.get(course.end) is some(next) and next.street != last.street {
    return :street(next.street)
  }

  :place(PlaceId.at(map.places, try map.places.find_where(place => place.corner == last.to)))
}

// What the words for a leg will tell the walker, apart from how far to go.
fn as_told(map: StreetMap, guide: Guide, moves: [Move], leg: Leg) -> Direction {
  first = moves[leg.course.first]
  fresh = Direction {
    cue: if leg.course.turn is some(turn) {
      :side(turn.side)
    } else {
      :compass(map.heading(first).compass())
    },
    street: first.street,
    destination: destination(map, moves, leg.course),
  }

  (some(source), true) = (leg.source, leg.keeps_words) else return fresh
  var own = copy guide.legs[source].direction
  if leg.arrives_anew { (own.cue, own.turns_round) = (fresh.cue, false) }
  if own.destination is some(named) and not map.is_at(moves[leg.course.end - 1].to, named) {
    own.destination = fresh.destination
  }

  own
}

// Gives a leg its round figure, unless that's 0 m or `misleads`. Getting there comes first.
fn Leg.rounded(self, rounding: Rounding, misleads: fn() -> Bool) -> Leg {
  claim result == Leg { ..self, stays_exact: true }
    or (result == Leg { ..self, metres: result.metres }
      and is_rounded(result.metres, @metres, rounding)
      and (result.metres != 0 or @metres == 0))
  claim if rounding == 1 { result == self }

  figure = round_off(@metres, rounding)
  if figure != @metres and (figure == 0 or misleads()) {
    Leg { ..self, stays_exact: true }
  } else {
    Leg { ..self, metres: figure }
  }
}

// Whether rounding this leg could send the walker wrong, with its words and the next leg's.
fn misleads(
  map: StreetMap,
  guide: Guide,
  moves: [Move],
  legs: [Leg],
  index: Int,
  rounding: Rounding,
) -> Bool {
  course = legs[index].course
  misleading.could_mislead(
    map,
    as_told(map, guide, moves, legs[index]),
    legs.get(index + 1).map(next => as_told(map, guide, moves, next)),
    moves.get(course.first - 1),
    moves[course.first..course.end],
    rounding,
  )
}

// The same for one of the author's legs, with nothing closed.
fn misleads_as_written(
  map: StreetMap,
  guide: Guide,
  trace: Trace,
  source: Int,
  rounding: Rounding,
) -> Bool {
  misleading.could_mislead(
    map,
    guide.legs[source].direction,
    guide.legs.get(source + 1)?.direction,
    trace.moves.get(trace.bounds[source] - 1),
    trace.leg(source),
    rounding,
  )
}

// With `spells_out`, the legs that may be misread get new directions.
pub fn plan(
  map: StreetMap,
  guide: Guide,
  trace: Trace,
  spliced: Spliced,
  rounding: Rounding = 1,
  spells_out: Bool = false,
) -> Itinerary {
  claim describes(result.legs, map, guide, spliced.moves, rounding)

  leg_of = sources(trace, spliced)
  cuts = List.filled_by(spliced.moves.size, at => starts_leg(map, spliced, leg_of, at))
  courses = divide(map, spliced.moves, cuts)
  var exact = List<Leg>()
  for index, course in courses {
    invariant exact.map(leg => leg.course) == courses[..index]
    invariant every leg in exact { is_measured(spliced.moves, leg) }

    leg = Leg {
      course,
      source: leg_of[course.first],
      is_whole: leg_of[course.first] is some(source)
        and trace.leg(source).size == course.end - course.first,
      arrives_anew: not arrives_as_before(spliced, course.first),
      metres: streets.length(spliced.moves[course.first..course.end]),
    }

    exact.push(Leg { ..leg, keeps_words: can_keep_words(map, guide, trace, spliced, exact, leg) })
  }

  // Away from the detours, the author's own figures stay. The rest are rounded.
  var legs = List<Leg>()
  for index, leg in exact {
    invariant legs.map(done => done.course) == courses[..index]
    invariant every done in legs { has_true_metres(guide, spliced.moves, rounding, done) }

    is_last = index == exact.size - 1 and leg.source == guide.legs.size - 1
    is_untouched = follows_on(exact, index + 1) or (is_last and leg.is_whole and leg.keeps_words)
    if is_untouched and authors_figure(guide, spliced.moves, leg) is some(metres) {
      legs.push(Leg { ..leg, metres })
    } else {
      legs.push(
        leg.rounded(rounding, () => misleads(map, guide, spliced.moves, exact, index, rounding))
      )
    }
  }

  // This comes after the figures are settled, so that a way back's wording can't change the total.
  for index in 0..legs.size {
    invariant legs.map(leg => leg.course) == courses
    invariant every leg in legs { has_true_metres(guide, spliced.moves, rounding, leg) }

    if turns_round_wrongly(guide, trace, legs[index])
        or (spells_out and may_be_misread(guide, legs[index])) {
      legs[index].keeps_words = false
    }
  }

  total = legs.sum(leg => leg.metres)
  Itinerary { legs, total }
}

// The legs for a visitor who has the old leaflet and a slip. Those of the author's that aren't
// skipped have to be whole, and count as they do with nothing closed. The rest of the route is
// divided and measured as a detour is.
pub fn with_slip(
  map: StreetMap,
  guide: Guide,
  trace: Trace,
  spliced: Spliced,
  is_skipped: [Bool],
  rounding: Rounding,
) -> Itinerary {
  claim describes(result.legs, map, guide, spliced.moves, rounding)

  leg_of = sources(trace, spliced).map(source => if is_skipped[try source] { none } else { source })
  cuts = List.filled_by(spliced.moves.size, at => starts_leg(map, spliced, leg_of, at))
  exact = divide(map, spliced.moves, cuts).map(course => {
    source = leg_of[course.first]
    Leg {
      course,
      source,
      is_whole: source is some(own) and trace.leg(own).size == course.end - course.first,
      keeps_words: source is not none,
      metres: streets.length(spliced.moves[course.first..course.end]),
    }
  })

  legs = List.filled_by(exact.size, index => {
    leg = exact[index]
    if leg.is_whole and authors_figure(guide, spliced.moves, leg) is some(metres) {
      Leg { ..leg, metres }
    } else if leg.source is some(source) {
      leg.rounded(rounding, () => misleads_as_written(map, guide, trace, source, rounding))
    } else {
      leg.rounded(rounding, () => misleads(map, guide, spliced.moves, exact, index, rounding))
    }
  })

  total = legs.sum(leg => leg.metres)
  Itinerary { legs, total }
}
