// Made-up walks say "go straight on" at some corners, with no street, distance or destination. A
// visitor who obeys every turn, and has none of the program's reader, follows what's printed.
import ./guide
import ./layout
import ./leaflet
import ./printing
import ./proofreading
import ./revision { Revision }
import ./routes { Blocks }
import ./slip_text
import ./slips
import ./streets { Move, StreetMap }
import ./town
import ./tracing

// What comes between one leg's distance and the "follow" of the next, which goes straight on.
// "#" begins a step.
table Joint      | text: Str {
  silent         | ".#Now "
  own_step       | ".#Go straight on at the crossroads.#Now "
  plain          | ". Keep straight ahead.#Now "
  opening        | ".#At the pump go straight on. Now "
  no_verb        | ".#Straight on at the lights. Now "
  closing_clause | " and go straight on.#Now "
  middle_clause  | ", go straight over the road and "
  before_story   | ", then carry straight on. A tale.#A tale.#Now "
}

// Each leg is one block. Its figure is followed by "go straight on" only if the next block does.
fn compose(map: StreetMap, route: [Move], joints: [Joint]) -> Text {
  var steps = "#Head east along High Street for 100 m"
  for at in 1..route.size {
    turn = map.turn(route[at - 1], route[at])
    order = if turn == :straight { "{joints[at].text}follow" } else { ".#Now {turn.phrase} along" }
    steps.add("{order} {map.streets[route[at].street].name} for {route[at].metres} m")
  }

  var text = "Start at Market Cross."
  for at, step in steps.split('#').list()[1..] { text.add("\n{at + 1}. {step}") }
  "{text}."
}

// The points that the visitor comes to. After "straight", they won't turn until they've walked.
fn pace_out(text: Str) -> List<(Int, Int)> {
  outside_notes = text.split('[').map(part => part.cut(']').1 else part).join(" ")
  words = outside_notes.cut_text("Total").0
    .lower_ascii()
    .split_in(ascii_set(" \n,."))
    .map(word => copy word)
  var points: List<(Int, Int)> = [(0, 0)], facing = (0, 0), is_told_straight = false
  for at, word in words {
    before = facing
    match word {
      "left" => facing = (-facing.1, facing.0)
      "right" => facing = (facing.1, -facing.0)
      "back" => facing = (-facing.0, -facing.1)
      "east" if words[at - 1] == "head" => facing = (1, 0)
      "north" if words[at - 1] == "head" => facing = (0, 1)
      "straight" => is_told_straight = true
      "m" => {
        for _ in 0..(words[at - 1].to_int() else panic("a distance")) / 50 {
          last = points[points.size - 1]
          points.push((last.0 + 50 * facing.0, last.1 + 50 * facing.1))
        }

        is_told_straight = false
      }
      else => {}
    }

    if is_told_straight and facing != before {
      panic("told to go straight on, and to turn: {text}")
    }
  }

  points
}

fn expect_followed(route: [Move], joints: [Joint], closed: [Move]) {
  map = town.map()
  source = compose(map, route, joints)
  walk = guide.read(map, source)
  trace = tracing.trace(map, walk)
  expect trace.moves == route

  // See sights.tests.
  found = Revision(map, walk, trace, Blocks.of(closed)) catch _ { return }
  text = printing.text(found, layout.lay_out(found))
  expect proofreading.is_faithful(found, text)
  expect text.count("A tale") == source.count("A tale")
  if found.changes.is_empty() { expect text.starts_with(source) }

  points = pace_out(text)
  corners = found.spliced.moves.map(move => map.corners[move.to].point)
  expect points.size == 1 + streets.length(found.spliced.moves) / 50
  expect corners.all(point => points.has((point.east, point.north)))
  expect pace_out(leaflet.read_with(source, slip_text.text(found, slips.plan(found)))) == points
}

test "a visitor is never told to go straight on where the revised walk turns" (
  turns: [u8; 9],
  joints: [Joint; 10],
  shut: List<u8>,
) {
  set_time_limit(120s)
  map = town.map()
  route = town.wander(map, turns)
  expect_followed(route, joints, town.some_blocks(map, route, shut))
}

test "each way to say 'straight on' can be followed, whichever block is closed" {
  set_time_limit(120s)
  route = town.moves(town.map(), "a b m f j k g c d q")
  joint = each(Joint.all)
  for move in route { expect_followed(route, [joint; 9], [move]) }
}
