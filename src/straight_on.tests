// Made-up walks say "go straight on" at some corners, with no street, distance or destination. A
// visitor who obeys every turn, and has none of the program's reader, follows what's printed.
import ./leaflet
import ./pacing { pace_out }
import ./revisions
import ./sentences
import ./skips
import ./streets { Move, StreetMap }
import ./town

// What comes between one leg's distance and the "follow" of the next, which goes straight on.
// "#" begins a step.
table Joint      | text: Str {
  silent         | ".#Now "
  own_step       | ".#Go straight on at the crossroads.#Now "
  plain          | ". Keep straight ahead.#Now "
  opening        | ".#At the pump go straight on. Now "
  no_verb        | ".#Straight on at the lights. Now "
  closing_clause | " and go straight on.#Now "
  middle_clause  | ", go straight over the road and "
  before_story   | ", then carry straight on. A tale.#A tale.#Now "
}

// Each leg is one block. Its figure is followed by "go straight on" only if the next block does.
fn compose(map: StreetMap, route: [Move], joints: [Joint]) -> Text {
  var steps = "#Head east along High Street for 100 m"
  for at in 1..route.size {
    turn = map.turn(route[at - 1], route[at])
    order = if turn == :straight { "{joints[at].text}follow" } else { ".#Now {turn.phrase} along" }
    steps.add("{order} {map.streets[route[at].street].name} for {route[at].metres} m")
  }

  var text = "Start at Market Cross."
  for at, step in steps.split('#').list()[1..] { text.add("\n{at + 1}. {step}") }
  "{text}."
}

fn expect_followed(route: [Move], joints: [Joint], closed: [Move]) {
  map = town.map()
  source = compose(map, route, joints)
  walk = revisions.traced(map, source)
  expect walk.trace.moves == route

  found = walk.revised_if_open(closed) else return
  text = revisions.proofread(found)
  expect text.count("A tale") == source.count("A tale")
  if found.changes.is_empty() { expect text.starts_with(source) }

  points = pace_out(text.cut_text("Total").0)
  corners = found.spliced.moves.map(move => map.corners[move.to].point)
  expect points.size == 1 + streets.length(found.spliced.moves) / 50
  expect corners.all(point => points.has((point.east, point.north)))
  expect pace_out(leaflet.read_with(source, revisions.slip(found))) == points
}

test "a visitor is never told to go straight on where the revised walk turns" (
  turns: [u8; 9],
  joints: [Joint; 10],
  shut: List<u8>,
) {
  set_time_limit(120s)
  map = town.map()
  route = town.wander(map, turns)
  expect_followed(route, joints, town.some_blocks(map, route, shut))
}

test "each way to say 'straight on' can be followed, whichever block is closed" {
  set_time_limit(120s)
  route = town.moves(town.map(), "a b m f j k g c d q")
  joint = each(Joint.all)
  for move in route { expect_followed(route, [joint; 9], [move]) }
}

// The revised steps, and the first and last of those that a slip skips.
fn text_and_skips(steps: Str, closures: Str) -> (Text, List<(Int, Int)>) {
  found = revisions.in_town(steps, closures)
  text = revisions.proofread(found)
  (text, skips.find(found).map(run => (run.first_step + 1, run.end_step)))
}

const first_step = "Start at Market Cross.\n1. Head east along leafy High Street for"

test "words before a turn belong to the leg before, and go if any of it does" {
  bare = "straight on at the crossroads"
  (joint, last_skipped) =
    each((".\n2. Go {bare}. Now", 2), (" and go {bare}.\n2. Now", 1), (".\n2. Go {bare}, then", 2))
  steps = "{first_step} 300 m{joint} turn left into East Street for 100 m."
  expect text_and_skips(steps, "").0.starts_with(steps)

  block = each("a and b", "b and c", "c and d")
  (text, skipped) = text_and_skips(steps, "High Street between {block}")
  expect text.contains(bare) and not sentences.without_notes(text).contains(bare)

  // The detour round the last block reaches step 2 by another way.
  expect skipped == [(1, if block == "c and d" { 2 } else { last_skipped })]
}

test "words that still hold are kept" {
  steps = "{first_step} 200 m.\n2. Go straight on at the pump.\n3. Follow High Street for 100 m."
  (text, skipped) = text_and_skips(steps, "High Street between a and b")
  expect text.contains(". Go straight on at the pump.\n") and skipped == [(1, 1)]
}

test "words that can't take another turn are replaced with their leg" {
  bare = each(". Go straight over Middle Row", ", cross Middle Row and go straight on")
  steps = "{first_step} 100 m. Turn left for 100 m{bare}. Follow Mill Lane for 100 m."
  text = sentences.without_notes(text_and_skips(steps, "Mill Lane between m and f").0)
  expect text.contains("into Mill Lane and follow it for 100 m.\n")
  expect not text.contains("over Middle Row") and not text.contains("cross Middle Row")
}

test "a story after the words still belongs with the leg before" {
  steps = "{first_step} 100 m.\n2. Turn left for 100 m and go straight on. The Old Mill is tall.\n"
    + "3. Follow Mill Lane for 100 m."
  expect text_and_skips(steps, "Mill Lane between b and f").0
    .contains("[Missed: the Old Mill.] The Old Mill is tall.\n2. Turn right")
}

expect text_and_skips(
  "1. Start at Market Cross and go straight ahead.\n2. Follow High Street for 100 m.",
  "High Street between a and b",
).0.contains("Start at Market Cross and head north")

expect text_and_skips(
  "{first_step} 100 m and go straight on to see the view.\n2. Follow High Street for 100 m.",
  "High Street between b and c",
).0.contains("leafy High Street for 100 m.\n")
