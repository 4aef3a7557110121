import ./map_file
import ./revision { Revision }
import ./revisions
import ./routes { Blocks }
import ./skips
import ./streets { StreetMap }
import ./town

// Long Lane runs east from Home through c1, c2 and so on, 100 m apart. Each corner has a street to
// the north if `lefts` says so, and one to the south if `rights` does. Round Way is a way round
// each block, which meets the side streets' far ends.
fn lane(lefts: [Bool], rights: [Bool]) -> StreetMap {
  var text = "corner c0 0 0\ncorner n0 0 100\nstreet Left 0: c0 n0\nplace Home: c0\n"
  for at, has_left in lefts {
    n = at + 1
    text.add("corner c{n} {100 * n} 0\nstreet Long Lane: c{at} c{n}\n")
    text.add("corner n{n} {100 * n} 100\nstreet Round Way: n{at} n{n}\n")
    if has_left { text.add("street Left {n}: c{n} n{n}\n") }
    if rights[at] {
      text.add("corner s{n} {100 * n} -100\nstreet Right {n}: c{n} s{n}\n")
    }
  }

  map_file.read(text)
}

fn walk_with(turn: Str, far: Str = "") -> Text {
  "Start at Home.\n1. Head east along Long Lane{far}.\n2. {turn} and walk 95 m."
}

// The label of the corner where the walker turns.
fn turning_point(map: StreetMap, turn: Str) -> Text {
  map.corners[revisions.traced(map, walk_with(turn)).trace.leg(1)[0].from].label
}

table Counting  | text: Str                                  | is_of_junctions: Bool {
  taken         | "Take the NTH left"                        | false
  into          | "Turn left into the NTH street"            | false
  on_that_side  | "Turn left down the NTH road on your left" | false
  junction      | "At the NTH junction, turn left"           | true
  late_junction | "Turn left at the NTH junction"            | true
  parted        | "Turn left, at the NTH crossroads"         | true
}

const ordinals: List<Text> = ["first", "second", "3rd", "fourth", "fifth", "sixth"]

test "a count leads to that turning, and junctions are counted on either side" (
  lefts: [Bool; 6],
  rights: [Bool; 6],
) {
  set_time_limit(120s)
  (map, counting) = (lane(lefts, rights), each(Counting.all))
  var count = 0
  for at, has_left in lefts {
    if has_left or (counting.is_of_junctions and rights[at]) { count += 1 }
    if not has_left { continue }
    expect turning_point(map, counting.text.replace("NTH", ordinals[count - 1])) == "c{at + 1}"
  }
}

test "a count begins at the street that's passed" {
  counting = each(Counting.all).text.replace("NTH", "second")
  turn = each("Pass Left 1, then {counting.lower_ascii()}", "{counting} after Left 1")
  expect turning_point(lane([true; 4], [false; 4]), turn) == "c3"
}

expect turning_point(
  lane([true; 4], [false; 4]),
  "Turn left at the second junction to Round Way, then turn right",
) == "c2"

test "a count can be of any size" {
  (ordinal, count) = each(("twelfth", 12), ("twentieth", 20), ("twenty-first", 21), ("22nd", 22))
  turn = each(Counting.all).text.replace("NTH", ordinal)
  expect turning_point(lane([true; 23], [false; 23]), turn) == "c{count}"
}

// The walk goes along Long Lane to its third turning, with one block of that closed.
fn round_block(turn: Str, far: Str, block: Int) -> (Revision, Text) {
  walk = revisions.traced(lane([true; 4], [false; 4]), walk_with(turn, far))
  expect town.labels(walk.map, walk.trace.moves) == "c0 c1 c2 c3 n3"
  found = walk.revised(Blocks.of([walk.trace.moves[block]]))
  (found, revisions.proofread(found))
}

test "each way to count gives the same walk and slip as 'Take the third left'" {
  set_time_limit(120s)
  turn = each(Counting.all).text.replace("NTH", "third")
  (far, block) = (each("", " for 300 m"), each(0..4))
  (found, text) = round_block(turn, far, block)
  (plain, wanted) = round_block("Take the third left", far, block)
  expect text == wanted
  expect revisions.slip(found) == revisions.slip(plain)
}

test "no words about the turnings on the way are left once that way has changed" {
  set_time_limit(120s)
  (turn, telltale) = each(
    ("Turn left into Left 3 at the third junction", "third"),
    ("When you reach the third junction, turn left", "third"),
    ("**At the third junction**, turn left", "third"),
    ("Turn left at the third junction you come to", "third"),
    ("At the third junction, head north", "third"),
    ("After two turnings, turn left into Left 3", "two"),
    ("Pass the second left, then turn left into Left 3", "second"),
    ("Pass Left 2 and take the next left", "Pass"),
    ("Pass Left 2 and turn left into Left 3", "Pass"),
    ("Take the second left after Left 1", "after"),
    ("Turn left into Left 3 after Left 2", "after"),
  )
  (found, text) = round_block(turn, " for 300 m", each(0..3))
  expect not sentences.without_notes(text).contains(telltale)
  expect skips.find(found).map(run => (run.first_step, run.end_step)) == [(0, 2)]
}

test "a leg that's cut short keeps no words about the turnings on it" {
  map = lane([true; 4], [false; 4])
  words = each(", pass Left 2", ", crossing Left 2", " and ignore two turnings")
  walk = revisions.traced(map, "Start at Home.\n1. Follow leafy Long Lane for 300 m{words}.")
  found = walk.revised(Blocks.of([walk.trace.moves[each(0, 2)]]))
  expect not sentences.without_notes(revisions.printed(found)).contains(words)
}
