// Walks are made up in many wordings, in a town whose corners are out of true, and revised. A
// visitor who has none of the program's reader or geometry then follows them. The visitor heeds
// every turn and compass point, so a word that the program skips can't get past.
import ./guide
import ./leaflet
import ./map_file
import ./proofreading
import ./revision { Revision }
import ./revisions
import ./rounding { Rounding }
import ./routes { Blocks }
import ./slip_text
import ./slips
import ./streets { Move, StreetMap }
import ./town
import ./tracing

table Wording     | text: Str {
  turn            | "TURN along STREET for FAR"
  turn_then_point | "TURN along leafy STREET and walk POINT for FAR"
  turn_then_it    | "TURN along leafy STREET and follow it POINT for FAR"
  turn_then_far   | "TURN and walk FAR POINT along STREET"
  turn_with_point | "TURN (POINT) along STREET for FAR"
  two_sentences   | "TURN along STREET. Follow it POINTwards for FAR"
  at_a_spot       | "at the pump, TURN down STREET, heading POINT, for FAR"
  head            | "head POINT along STREET for FAR"
  due             | "go due POINT on leafy STREET for about FAR"
  after_name      | "follow STREET POINT for FAR"
  wards           | "take leafy STREET POINTwards for FAR"
  bound           | "join STREET POINTbound and walk FAR"
  to_the          | "follow STREET to the POINT for FAR"
  after_far       | "walk FAR POINT along leafy STREET"
  at_the_end      | "follow STREET for FAR, heading POINT"
  erly            | "walk along STREET in a POINTerly direction for FAR"
  carry_on        | "carry on POINT along STREET for FAR"
  point_first     | "turn POINT and follow leafy STREET for FAR"
  run_on          | "take STREET and head POINT for FAR"
  side_after      | "follow leafy STREET SIDE for FAR"
  on_your_side    | "take STREET, on your SIDE, for FAR"
}

data Style { wording: Wording, stops_early: Bool }

type Shift = Int where -6 <= it <= 6

// The test town, with each corner moved by a few metres.
fn crooked_town(shifts: [(Shift, Shift); 14]) -> StreetMap {
  grid = town.map()
  var text: Text = town.map_text[town.map_text.find_bytes("street") else panic("it has streets")..]
  for at, (east, north) in shifts {
    corner = grid.corners[at]
    text.add("\ncorner {corner.label} {corner.point.east + east} {corner.point.north + north}")
  }

  map_file.read(text + "\nsight Stocks: c\nsight Well: f\nsight Trough: f")
}

fn offset(map: StreetMap, move: Move) -> (Int, Int) {
  (from, to) = (map.corners[move.from].point, map.corners[move.to].point)
  (to.east - from.east, to.north - from.north)
}

fn paces(map: StreetMap, move: Move) -> Int {
  (east, north) = offset(map, move)
  F64(east * east + north * north).sqrt().round().to_int() else panic("it's a small town")
}

// Whether a visitor who read this word could leave by `exit`.
fn allows(map: StreetMap, word: Str, arrival: Move?, exit: Move) -> Bool {
  (east, north) = offset(map, exit)
  if word.starts_with("north") { return north > east.abs() }
  if word.starts_with("south") { return -north > east.abs() }
  if word.starts_with("east") { return east > north.abs() }
  if word.starts_with("west") { return -east > north.abs() }

  last = arrival else return true
  facing = offset(map, last)
  (ahead, left) = (facing.0 * east + facing.1 * north, facing.0 * north - facing.1 * east)
  match word {
    "straight" => ahead > left.abs()
    "back" => exit.to == last.from
    "left" => left > 0
    "right" => left < 0
    else => true
  }
}

const points: List<Text> = ["north", "east", "south", "west"]

// Words the leg route[first..end]. With `is_wrong`, its compass point is the opposite one.
fn direction(
  map: StreetMap,
  route: [Move],
  first: Int,
  end: Int,
  wording: Wording,
  is_wrong: Bool,
) -> Text {
  (arrival, exit) = (route.get(first - 1), route[first])
  point = points.find_where(word => allows(map, word, arrival, exit)) else panic("it's near one")
  side = ["straight", "back", "left", "right"].first_where(word => allows(map, word, arrival, exit))
    else panic("there's no other way to turn")
  is_unfit = (wording.text.contains("SIDE") and side is "straight" | "back")
    or (is_wrong and not wording.text.contains("POINT"))
  text = (if is_unfit { Wording.after_name } else { wording }).text
    .replace("TURN", if side == "straight" { "go straight on" } else { "turn {side}" })
    .replace("SIDE", side)
    .replace("POINT", points[if is_wrong { (point + 2) % 4 } else { point }])
    .replace("STREET", map.streets[exit.street].name)
    .replace("FAR", "{route[first..end].sum(move => paces(map, move))} m")
  text[..1].upper_ascii() + text[1..]
}

// Each leg gets a step and a story. The one that has the move at `wrong` points the wrong way.
fn compose(map: StreetMap, route: [Move], styles: [Style], wrong: Int? = none) -> Text {
  var text = "Start at Market Cross.", first = 0, step = 0
  while first < route.size {
    style = styles[step % styles.size]
    var end = first + 1
    while not style.stops_early and end < route.size and map.onward(route[end - 1]) == route[end] {
      end += 1
    }

    step += 1
    is_wrong = wrong is some(at) and first <= at < end
    text.add("\n{step}. {direction(map, route, first, end, style.wording, is_wrong)}. Tale {step}.")
    first = end
  }

  text
}

fn words_of(leg: Str) -> List<Str> { leg.split_in(ascii_set(" \n(),")) }

fn figure_of(leg: Str) -> Int {
  words = words_of(leg)
  words[(words.find("m") else panic("a unit")) - 1].to_int() else panic("a distance")
}

// The ways to set out on a leg, along the first street that it names.
fn ways_out(map: StreetMap, arrival: Move?, leg: Str) -> List<Move> {
  street = map.streets.min_by(street => leg.find_bytes(street.name) else leg.size)
    else panic("it has streets")
  words = words_of(leg)
  map.corners[arrival?.to else town.corner(map, "a")].exits.filter(exit => {
    map.streets[exit.street].name == street.name
      and words.all(word => allows(map, word, arrival, exit))
  })
}

// The blocks from where a leg begins to the end of its street. Its words have to leave just one way
// to go.
fn street_ahead(map: StreetMap, arrival: Move?, leg: Str) -> List<Move> {
  var ahead = ways_out(map, arrival, leg)
  if ahead.size != 1 { panic("{ahead.size} ways fit: {leg}") }
  loop {
    last = ahead[ahead.size - 1]
    ahead.push(
      map.corners[last.to].exits.first_where(
        exit => exit.street == last.street and exit.to != last.from
      ) else return ahead
    )
  }
}

fn legs_of(steps: Str) -> List<Text> {
  var legs = List<Text>(), leg = ""
  for sentence in leaflet.outside_notes(steps).split('.') {
    leg.add(sentence)
    if sentence.split_in(ascii_set(" ),")).has("m") { legs.push(replace(edit leg, "")) }
  }

  legs
}

fn walk(map: StreetMap, steps: Str) -> List<Move> {
  var route = List<Move>()
  for leg in legs_of(steps) {
    var left = figure_of(leg)
    for move in street_ahead(map, route.last(), leg) {
      route.push(move)
      left -= paces(map, move)
      if left <= 0 { break }
    }

    expect left == 0
  }

  route
}

// Follows round figures. Each leg stops at any destination that it names, and where the next can
// begin. Of those corners, one has to be the nearest to the figure, which is exact or a multiple.
fn walk_roughly(map: StreetMap, steps: Str, rounding: Int) -> List<Move> {
  var route = List<Move>()
  legs = legs_of(steps)
  for at, leg in legs {
    (ahead, figure) = (street_ahead(map, route.last(), leg), figure_of(leg))
    goal = leg.cut_text(" m to ").1.map(name => {
      // The text is cut at each full stop, even that of "St. Anne's Church".
      map.names.values().first_where(named => map.name_of(named).cut('.').0 == name)
        else panic("{name} is on the map")
    })

    var stops = List<(Int, Int)>(), walked = 0
    for size, move in ahead {
      walked += paces(map, move)
      if goal is some(named) and not map.is_at(move.to, named) { continue }
      if legs.get(at + 1) is some(next) and ways_out(map, move, next).is_empty() { continue }
      stops.push(((figure - walked).abs(), size + 1))
    }

    stops.sort()
    (error, size) = stops[0]
    expect figure > 0 and stops.get(1)?.0 != error
    expect error == 0 or (figure % rounding == 0 and 2 * error <= rounding)
    route.extend(ahead[..size])
  }

  route
}

// Each sight that's missed is said to be. Those that no notice names come in the author's order.
fn expect_sights_told(map: StreetMap, route: [Move], walked: [Move], text: Str) {
  missed = leaflet.missed(text)
  var position = 0
  for move in route {
    for sight in map.places.filter(place => place.is_sight and place.corner == move.to) {
      expect missed.contains(sight.name) == walked.all(other => other.to != sight.corner)
      if text.split('[')
          .list()[1..]
          .any(note => note.starts_with("Detour") and note.cut(']').0.contains(sight.name)) {
        continue
      }

      position += walked[position..].find_where(other => other.to == sight.corner)
        else panic("{sight.name} comes out of order")
    }
  }
}

// The leaflet and its slip lead along `revised`, which is the route of the revised steps.
fn expect_slip_followed(found: Revision, source: Str, route: [Move], revised: [Move]) {
  (map, planned) = (found.map, slips.plan(found))
  expect proofreading.unclear_turn(found, planned) is none

  slip = slip_text.text(found, planned)
  expect walk(map, leaflet.read_with(source, slip)) == revised
  expect slip.ends_with(
    "Total distance: {revised.sum(move => paces(map, move)).with_commas()} m.\n"
  )
  for sight in map.places.filter(place => place.is_sight) {
    is_missed =
      route.any(move => move.to == sight.corner) and revised.all(move => move.to != sight.corner)
    expect leaflet.missed(slip).contains(sight.name) == is_missed
  }
}

fn expect_followed(map: StreetMap, route: [Move], styles: [Style], closed: [Move]) {
  source = compose(map, route, styles)
  written = revisions.traced(map, source)
  expect written.trace.moves == route

  found = written.revised_if_open(closed) else return
  text = revisions.proofread(found)

  (steps, total) = text.cut_text("Total distance: ")
  walked = walk(map, steps)
  expect walked.last()?.to == route.last()?.to
  expect not walked.any(move => closed.has(move) or closed.has(move.reversed()))
  expect total == "{walked.sum(move => paces(map, move)).with_commas()} m."
  expect text.count("leafy") == source.count("leafy")

  tales = text.split_text("Tale ")[1..].map(rest => rest.cut('.').0.to_int())
  expect tales == List.filled_by(source.count("Tale "), at => some(at + 1))
  expect_sights_told(map, route, walked, text)
  expect_slip_followed(found, source, route, walked)
}

test "a visitor who heeds every word can follow any revised walk" (
  shifts: [(Shift, Shift); 14],
  turns: List<u8>,
  styles: [Style; 7],
  shut: List<u8>,
) {
  set_time_limit(120s)
  map = crooked_town(shifts)
  route = town.wander(map, turns)
  expect_followed(map, route, styles, town.some_blocks(map, route, shut))
}

fn expect_followed_roughly(map: StreetMap, text: Str, rounding: Int, route: [Move], total: Str) {
  expect walk_roughly(map, text, rounding) == route
  expect total == "{legs_of(text).sum(leg => figure_of(leg)).with_commas()} m."
}

test "round figures lead along the same route, and a slip skips the same steps" (
  shifts: [(Shift, Shift); 14],
  turns: List<u8>,
  styles: [Style; 7],
  shut: List<u8>,
  rounding: Rounding,
) {
  set_time_limit(120s)
  map = crooked_town(shifts)
  route = town.wander(map, turns)
  source = compose(map, route, styles)
  (written, closed) = (revisions.traced(map, source), town.some_blocks(map, route, shut))
  exact = written.revised_if_open(closed) else return
  found = written.revised(Blocks.of(closed), rounding)
  text = revisions.printed(found)
  (steps, some(total)) = text.cut_text("Total distance: ") else panic("it has a total")
  expect_followed_roughly(map, steps, rounding, exact.spliced.moves, total)

  planned = slips.plan(found)
  expect planned.sections == slips.plan(exact).sections
  (note, some(slip_total)) =
    slip_text.text(found, planned).cut_text("Total distance: ") else panic("it has a total")
  both = leaflet.read_with(source, note)
  expect_followed_roughly(map, both, rounding, exact.spliced.moves, slip_total.trim())
}

test "each wording can be followed, whichever block is closed" {
  set_time_limit(120s)
  map = town.map()

  // This has both turns, a change of leg along one street, and a side trip.
  route = town.moves(map, "a b m b c d h g f j")
  styles = [Style { wording: each(Wording.all), stops_early: each(false, true) }]
  for move in route { expect_followed(map, route, styles, [move]) }
}

test "a compass point that's the wrong way round is never skipped" (
  shifts: [(Shift, Shift); 14],
  turns: List<u8>,
  styles: [Style; 7],
  wrong: u8,
) {
  set_time_limit(120s)
  map = crooked_town(shifts)
  route = town.wander(map, turns)
  written = guide.read(map, compose(map, route, styles, Int(wrong) % route.size))
  traced: List<Move>? = tracing.trace(map, written).moves catch _ { none }
  expect traced != route
}
