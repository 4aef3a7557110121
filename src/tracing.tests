import ./map_file
import ./town

fn route_on(map: StreetMap, text: Str) -> Text {
  found = trace(map, guide.read(map, text)) catch problem { return problem.message }
  List.filled_by(found.bounds.size - 1, leg => town.labels(map, found.leg(leg))).join(", ")
}

fn route(steps: Str) -> Text { route_on(town.map(), "Start at Market Cross.\n1. {steps}") }

test "a leg ends by its distance, its destination or the next street" {
  first = each("Head east for 90 m.", "Follow High Street to Mill Lane.", "Take High Street.")
  expect route("{first} Turn left into Mill Lane for 200 m.") == "a b, b m f j"
  expect route("Follow High Street. After 200 m, turn left. Walk 100 m.") == "a b c, c g"
  expect route("Follow High Street. Take the third left and walk to Castle.") == "a b c d, d h l"
}

test "a walk can carry on along a street, and turn back" {
  expect route("Follow High Street for 100 m. Continue to the Quay. Return for 100 m.")
    == "a b, b c d q, q d"

  expect route("Follow High Street. At the Quay, turn back and walk to Fish Street.")
    == "a b c d q, q d c"
}

test "a direction that only carries on is measured from the turn" {
  turn = "Follow High Street for 100 m. Turn left into Mill Lane.{each(" ", "\n2. ")}"
  onward = each("Head north", "Head north-east", "From here, go on", "After the turn, follow it")
  expect route("{turn}{onward} for 100 m.") == "a b, b m f"
  expect route("{turn}At the pump, continue to Middle Row.") == "a b, b m f"
}

test "a direction that says where it begins, or leaves the street, is a leg of its own" {
  first = "Follow High Street.{each(" ", "\n2. ")}"
  start = each("At Mill Lane", "After 100 m", "At the crossroads", "When you reach the pump")
  expect route("{first}{start}, continue for 200 m.") == "a b, b c d"
  expect route("{first}Head north for 50 m.") == "a b, b m"
}

test "a compass point after 'it' never leads into another street" {
  expect route("Follow High Street for 100 m. Follow it west for 100 m.") == "a b, b a"
  expect route("Follow High Street{each("", " for 100 m")}. Follow it north for 50 m.")
    .starts_with("can't follow")
}

test "a compass point after a turn has to fit the leg" {
  wording = each(
    "Turn left into Mill Lane and walk POINT for 100 m.",
    "Turn left into Mill Lane and follow it POINT for 100 m.",
    "Turn left (POINT) into Mill Lane for 100 m.",
    "Turn left and head POINT along Mill Lane to Middle Row.",
    "Turn left.\n2. Follow Mill Lane POINT for 100 m.",
  )

  expect route("Head east for 100 m. {wording.replace("POINT", "north")}") == "a b, b m f"
  expect route("Head east for 100 m. {wording.replace("POINT", "south")}")
    .ends_with("Mill Lane doesn't run south that way")
}

test "a compass point decides which way to go, even in a later part of the leg" {
  out = "Head east for 100 m. Turn left for 100 m. Take Middle Row{each(". Now", ", then", " and")}"
  expect route("{out} walk west for 100 m.") == "a b, b m f, f e"
  expect route("{out} walk east for 100 m.") == "a b, b m f, f g"
}

test "a compass point can leave a street in the middle of a sentence" {
  expect route("Follow High Street, then head north for 100 m.") == "a b, b m f"
}

test "a left or right after the street's name has to fit" {
  out =
    "Head east for 100 m. Turn left for 100 m. Follow Middle Row{each("", " to the", ", on your")}"
  expect route("{out} left for 100 m.") == "a b, b m f, f e"
  expect route("{out} right for 100 m.") == "a b, b m f, f g"
  expect route("{out} left for 200 m.").starts_with("can't follow")
}

test "a right that's no turn is left alone" {
  words = each(
    " right to",
    " right up to",
    " on the right-hand pavement to",
    "; on your right, a wall runs to",
  )
  expect route("Head east for 100 m. Follow Mill Lane{words} North Road.") == "a b, b m f j"
}

test "a ring can be walked once round, and is left at the first chance" {
  map = map_file.read("""
    corner a 0 0
    corner b 100 0
    corner c 100 100
    corner d 0 100
    street Ring: a b c d a
    street Cut: b d
    place Home: a
    """)

  expect route_on(map, "Start at Home.\n1. Head east along Ring to Home.") == "a b c d a"
  expect route_on(map, "Start at Home.\n1. Head east on Ring, then take Cut to Ring.") == "a b, b d"
  expect route_on(map, "Start at Home.\n1. Follow Ring to Home.").contains("two routes fit")
}

test "directions that don't fit the map are refused, with what the map says" {
  expect route("Follow High Street.\n2. Turn right into Mill Lane for 100 m.")
    == "can't follow step 2: at the corner of High Street and Mill Lane, "
      + "the walker would turn left for Mill Lane"

  expect route("Follow High Street for 150 m.").ends_with("has no corner at about that distance")
  expect route("Follow High Street for 200 m to the Quay.").ends_with("the Quay after 400 m")
  expect route("Follow High Street to Castle.").ends_with("doesn't lead to Castle that way")
  expect route("Head west along High Street for 100 m.")
    .ends_with("there's no such way along High Street from Market Cross")

  expect route("Follow High Street to the Quay. Continue along High Street for 100 m.")
    .ends_with("the walker would turn back for High Street")

  expect route("Follow High Street.").ends_with("needs a distance, or a place to stop at")
}

test "a distance may be out by a fifth, or by 15 m, and no more" {
  for metres in 30..130 {
    found = route("Head east for 100 m. Turn left into Mill Lane for {metres} m.")
    expect (found == "a b, b m") == (35 <= metres <= 65)
    expect (found == "a b, b m f") == (80 <= metres <= 120)
  }
}

test "a few metres don't decide which way to go" {
  map = map_file.read("""
    corner a 0 0
    corner east 100 0
    corner west -110 0
    street Long Lane: west a east
    place Home: a
    """)

  expect route_on(map, "Start at Home.\n1. Follow Long Lane for 100 m.").contains("two routes fit")
  expect route_on(map, "Start at Home.\n1. Go west on Long Lane for 100 m.") == "a west"
}

// Any of these may be written as 100 m.
type AboutHundred = Int where 85 <= it <= 120

// Long Lane runs east from Home through c1 to c4. From each, a street goes north to n1 to n4, and
// those in `has_alley` have an alley going east from there.
fn comb(blocks: [AboutHundred; 4], teeth: [AboutHundred; 4], has_alley: [Bool; 4]) -> StreetMap {
  var text = "corner c0 0 0\n", east = 0
  for at in 0..4 {
    n = at + 1
    east += blocks[at]
    text.add("corner c{n} {east} 0\ncorner n{n} {east} {teeth[at]}\nstreet Tooth {n}: c{n} n{n}\n")
    if has_alley[at] {
      text.add("corner e{n} {east + 40} {teeth[at]}\nstreet Alley {n}: n{n} e{n}\n")
    }
  }

  map_file.read(text + "street Long Lane: c0 c1 c2 c3 c4\nplace Home: c0")
}

test "a leg with no distance ends at the nearest corner from which the rest fits" (
  blocks: [AboutHundred; 4],
  teeth: [AboutHundred; 4],
  has_alley: [Bool; 4],
) {
  map = comb(blocks, teeth, has_alley)
  out = "Start at Home.\n1. Follow Long Lane."
  expect route_on(map, "{out} Turn back for 100 m.") == "c0 c1, c1 c0"
  expect route_on(map, "{out} Turn back for 200 m.") == "c0 c1 c2, c2 c1 c0"
  expect route_on(map, "{out} Turn left for 100 m.") == "c0 c1, c1 n1"
  expect route_on(map, "{out} Head north for 100 m.") == "c0 c1, c1 n1"
  expect route_on(map, "{out} Take the second left for 100 m.") == "c0 c1 c2, c2 n2"

  found = route_on(map, "{out} Turn left for 100 m.\n2. Turn right for 40 m.")
  if has_alley.find(true) is some(at) {
    expect found.ends_with("n{at + 1} e{at + 1}")
  } else {
    expect found.starts_with("can't follow step 2")
  }
}

test "a slight bend in the street is no chance to turn, unless there's no other" {
  map = map_file.read("""
    corner a 0 0
    corner b 100 0
    corner c 200 10
    corner d 200 110
    street Long Lane: a b c
    street Cut: c d
    place Home: a
    """)

  out = "Start at Home.\n1. Follow Long Lane. {each("Turn left", "Head north")} for 100 m"
  expect route_on(map, "{out}.") == "a b c, c d"
  expect route_on(map, "{out}. Turn left into Cut for 100 m.") == "a b, b c, c d"
}

// The tooth of a comb that these words turn into, or none if they're refused.
fn tooth_taken(map: StreetMap, words: Str) -> Int? {
  found = route_on(map, "Start at Home.\n1. {words} Walk 100 m.")
  found.cut_last('n').1?.to_int()
}

table Passing | text: Str {
  pass        | ". Pass TOOTH and TURN"
  go_past     | ". Go past Home and TOOTH, then TURN"
  cross       | ".\n2. Cross busy TOOTH, then TURN"
  having      | ". Having passed the turning into TOOTH on your left, TURN"
  ignore      | ". Ignore TOOTH and TURN"
  after_first | ". Just after TOOTH, TURN"
  after       | ". Now TURN after TOOTH"
  once        | ". Now TURN once you have crossed TOOTH"
  just_past   | ". Now TURN just past TOOTH"
  straight_at | ". Go straight on at TOOTH and TURN"
  at_straight | ". At TOOTH, keep straight on, then TURN"
  keep_going  | ". Keep going past TOOTH and TURN"
  same_leg    | " past TOOTH and TURN"
  own_clause  | ", cross TOOTH, then TURN"
}

test "a turn that names no street is the one beyond the street that's passed, or is refused" {
  set_time_limit(120s)
  map = comb([100; 4], [100; 4], [false; 4])
  passed = each(1..=4)
  (turn, count) = each(("turn left", 1), ("take the next left", 1), ("take the second left", 2))
  words = each(Passing.all).text.replace("TOOTH", "Tooth {passed}").replace("TURN", turn)
  wanted = passed + count
  expect tooth_taken(map, "Head east along Long Lane{words}.")
    == if wanted <= 4 { some(wanted) } else { none }
}

test "a turn at the end is where the street goes no further, unless other words settle it" (
  blocks: [AboutHundred; 4],
  settled: u8,
) {
  set_time_limit(120s)
  map = comb(blocks, [100; 4], [false; 4])
  words = each(
    "Follow Long Lane[FAR]. At the end of Long Lane, turn left[INTO].",
    "Follow Long Lane[FAR].\n2. Turn left at the end of Long Lane[INTO].",
    "Follow Long Lane[FAR], at its east end turn left[INTO].",
    "Follow Long Lane[FAR]. When you reach the end of the road, turn left[INTO].",
    "Follow Long Lane to the end[FAR]. Turn left[INTO].",
    "Follow Long Lane. Follow it right to the very end[FAR] and turn left[INTO].",
  )
  tooth = Int(settled) % 4 + 1
  (far, into, wanted) = each(
    ("", "", 4),
    (" for {blocks[..tooth].sum(metres => metres)} m", "", tooth),
    (" as far as Tooth {tooth}", "", tooth),
    ("", " into Tooth {tooth}", tooth),
  )
  expect tooth_taken(map, words.replace("[FAR]", far).replace("[INTO]", into)) == wanted
}

test "a turn that isn't beyond the street that's passed is refused" {
  (steps, reason) = each(
    ("Head east for 100 m. Pass Mill Lane and turn left", "no turn beyond Mill Lane that fits"),
    ("Follow High Street. Pass Mill Lane and turn right", "no turn beyond Mill Lane that fits"),
    ("Follow High Street. Pass North Road and turn left", "no turn beyond North Road that fits"),
    ("Pass Mill Lane and turn left", "there's no such way on from Market Cross"),
    ("Follow High Street. At the end, turn left", "there's no such way on from the Quay"),
  )
  expect route("{steps} for 100 m.").ends_with(reason)
}

test "a compass point leads beyond the street that's crossed, or straight across it" {
  out = "Follow High Street. Cross Mill Lane and head"
  expect route("{out} north for 100 m.") == "a b c, c g"
  expect route("{out} east for 100 m.") == "a b, b c"
}

test "a street that isn't passed first doesn't move the turn" {
  turn = each(
    "Follow High Street. Just before crossing Mill Lane, turn left and walk 200 m.",
    "Follow High Street. Cross High Street and turn left for 200 m.",
    "Follow High Street. Pass the pump and, at Mill Lane, turn left for 200 m.",
    "Follow High Street. Turn left past Middle Row to North Road.",
    "Follow High Street. Turn left, cross Middle Row and walk 200 m.",
    "Follow High Street, with a view across Fish Street, and turn left for 200 m.",
    "Follow High Street. Cross Mill Lane and turn left into Mill Lane for 200 m.",
    "Follow High Street. At the end of {each("Mill Lane", "the wall")}, turn left for 200 m.",
  )
  expect route(turn) == "a b, b m f j"
}

test "'to the end' can end a walk or a side trip, but not a ring" {
  expect route("Follow High Street to the end.") == "a b c d q"
  expect route("Head east for 100 m. Continue to the end of the street.") == "a b, b c d q"
  back =
    each("Turn back along High Street for 100 m", "Walk west for 100 m", "Go back to East Street")
  expect route("Follow High Street to the end. {back}.") == "a b c d q, q d"

  ring = map_file.read(
    "corner a 0 0\ncorner b 100 0\ncorner c 0 100\nstreet Ring: a b c a\nplace Home: a"
  )
  expect route_on(ring, "Start at Home.\n1. Head east along Ring to the end.").ends_with("no end")
}

expect route(
  "Take High Street. Follow it for 200 m, go straight on at Mill Lane and turn left. Walk 100 m."
) == "a b c, c g"
