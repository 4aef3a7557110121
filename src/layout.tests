import ./map_file
import ./revisions
import ./routes { Blocks }
import ./streets { Move, StreetMap }
import ./town

fn new_steps(steps: Str, closures: Str) -> Text {
  found = revisions.in_town("Start at Market Cross.\n{steps}", closures)
  printed = revisions.printed(found).trim_prefix("Start at Market Cross.\n")
  printed.cut_text("\n\nTotal distance").0
}

test "with no closure on the route, the steps are as they were" {
  steps = """
    Step 1: Follow High Street for 100 m,  then turn left into Mill Lane. Lovely.
      Follow it for 100 m.


    Step 2:
      Rest.
    Step 3: Look up. Turn right into Middle Row for 100 m
    """

  expect new_steps(steps, "North Road") == steps
}

test "a leg that's cut gives way to its parts, and the later steps are renumbered" {
  steps = """
    1) Follow High Street for 400 m, past the bank. It has shops.

    2) Turn back along High Street for 100 m.
    """

  expect new_steps(steps, "High Street between b and c") == """
    1) Head east along High Street for 100 m to Mill Lane.
       [Before the detour, this read: Follow High Street for 400 m, past the bank.]
       It has shops.

    2) [Detour: the way along High Street is closed.]
       Turn left into Mill Lane and follow it for 100 m to Middle Row.

    3) Turn right into Middle Row and follow it for 100 m to Fish Street.

    4) Turn right into Fish Street and follow it for 100 m to High Street.

    5) Turn left into High Street and follow it for 200 m to the Quay.

    6) Turn back along High Street for 100 m.
    """
}

test "a sentence whose middle clause goes is closed and begun again" {
  steps =
    "1. Follow High Street, then left into Mill Lane, and turn left into Middle Row for 100 m."
  expect new_steps(steps, "Mill Lane\nWest Street") == """
    1. Follow High Street (100 m).
    2. [Detour: the way along Mill Lane is closed. Missed: the Old Mill.]
       Go straight on along High Street and follow it for 100 m to Fish Street.
    3. Turn left into Fish Street and follow it for 100 m to Middle Row.
    4. Turn left into Middle Row and follow it for 100 m.
    5. Go straight on along Middle Row for 100 m.
    """
}

test "each story goes where its sight now comes, and is flagged if that's missed" {
  steps = """
    1. Follow High Street for 100 m.
    2. Turn left into Mill Lane for 100 m. It is cobbled. The Old Mill is old. It ground corn.
    3. Turn right into Middle Row for 200 m. St Anne's Church is older.
    4. Rest here.
    """

  expect new_steps(steps, "Mill Lane\nWest Street") == """
    1. Follow High Street for 100 m.
    2. [Detour: the way along Mill Lane is closed. Missed: the Old Mill.]
       Go straight on along High Street and follow it for 100 m to Fish Street.
       [No longer on the route.] It is cobbled.
       [Missed: the Old Mill.] The Old Mill is old. It ground corn.
    3. Turn left into Fish Street and follow it for 100 m to Middle Row.
    4. Turn right into Middle Row and follow it for 100 m.
       St Anne's Church is older.
    5. Rest here.
    """
}

test "a story moves to the far side of a closure with its sight" {
  steps = "1. Follow West Street for 200 m.\n2. Turn right into North Road for 300 m. Flat. Castle!"
  expect new_steps(steps, "North Road between j and k").ends_with("""
       Flat.
    3. [Detour: the way along North Road is closed.]
       Turn right into Mill Lane and follow it for 100 m to Middle Row.
    4. Turn left into Middle Row and follow it for 100 m to Fish Street.
    5. Turn left into Fish Street and follow it for 100 m to North Road.
    6. Turn right into North Road and follow it for 100 m to Castle.
       Castle!
    """)
}

test "a sight is flagged though no story names it, and no new leg is needed" {
  steps = """
    1. Follow High Street for 100 m.
    2. Turn left into Mill Lane for 50 m.
    3. Turn back along Mill Lane for 50 m.
    """

  expect new_steps(steps, "Mill Lane") == """
    1. Follow High Street for 100 m.
       [Detour: the way along Mill Lane is closed. Missed: the Old Mill.]
    """
}

test "a story that names no sight goes with its direction's destination" {
  steps = "1. Follow West Street.\n2. Turn right into North Road to Castle. It has a moat."
  expect new_steps(steps, "North Road between j and k").ends_with("to Castle.\n   It has a moat.")
}

test "a reference follows the step's story" {
  steps = "1. Follow West Street. See step 2.\n2. Turn right into North Road to Castle. A moat!"
  printed = new_steps(steps, "North Road between j and k")
  expect printed.contains("See step 6.") and printed.contains("6. Turn right into North Road")
}

test "a story step in the middle of a leg that's gone is flagged under its detour" {
  steps = """
    1. Follow High Street for 100 m.
    2. Turn left into Mill Lane.
    3. It was a cart track.
    4. Follow it for 100 m.
    5. Turn left into Middle Row for 100 m. Turn back along Middle Row for 300 m.
    """

  expect new_steps(steps, "Mill Lane\nWest Street").contains("""
       Go straight on along High Street and follow it for 100 m to Fish Street.
    3. [No longer on the route.] It was a cart track.
    4. Turn left into Fish Street
    """)
}

test "a story about a later sight doesn't bring a detour into the middle of a leg" {
  steps = """
    1. Follow High Street for 100 m. Turn left into Mill Lane.
    2. Castle is our goal. Follow it for 100 m. Turn right into Middle Row for 100 m.
       Turn left into Fish Street for 100 m. Turn right into North Road for 100 m.
    """

  expect new_steps(steps, "Middle Row\nFish Street").starts_with("""
    1. Follow High Street for 100 m. Turn left into Mill Lane.
    2. Castle is our goal. Follow it for 100 m.
    3. [Detour: the way along Middle Row and Fish Street is closed.
    """)
}

test "a figure in the middle of the last leg isn't taken for the total" {
  steps = "1. Follow High Street. The old walk was 350 m.{each(" ", "\n2. ")}Follow it for 400 m."
  expect new_steps(steps, "") == steps
}

// How a made-up leg is written.
data Telling {
  names_start: Bool,  // "At the Old Mill, head north"
  named: List<u8>,    // The places that its direction mentions, on the leg or not.
  has_destination: Bool,
  story_has_own_step: Bool,
  second_names_place: Bool,  // Its second story names Market Cross.
}

// A walk with two stories after each direction. Where they're about a sight by README.md's rule,
// the first has that sight's name in braces.
fn tell(map: StreetMap, route: [Move], tellings: [Telling]) -> Text {
  var text = "Start at Market Cross.", step = 0, first = 0
  while first < route.size {
    telling = tellings[first % tellings.size]
    var end = first + 1
    while end < route.size and map.onward(route[end - 1]) == route[end] { end += 1 }
    leg = route[first..end]

    start = map.places.first_where(place => telling.names_start and place.corner == leg[0].from)
    goal =
      map.places.first_where(place => telling.has_destination and place.corner == route[end - 1].to)
    named = telling.named.first_items(3).map(choice => map.places[Int(choice) % map.places.size])
    passed = named.filter(place => {
      place.is_sight and leg.any(move => move.from == place.corner or move.to == place.corner)
    })

    step += 1
    text.add("\n{step}. " + (start.map(place => "At {place.name}, head") else "Head"))
    text.add(" {map.heading(leg[0]).compass().word} along {map.streets[leg[0].street].name}")
    text.add(" for {streets.length(leg)} m" + (goal.map(place => " to {place.name}") else ""))
    text.add(named.map(place => ", seeing {place.name}").join("") + ".")
    if telling.story_has_own_step {
      step += 1
      text.add("\n{step}.")
    }

    subject = if telling.second_names_place { none } else { goal?.name else passed.last()?.name }
    text.add(" It is old" + (subject.map(name => " \{{name}}") else "") + ".")
    text.add(if telling.second_names_place { " So is Market Cross." } else { " Very old." })
    first = end
  }

  text
}

fn without_names(text: Str) -> Text {
  text.split_text(" \{").map(part => part.cut('}').1 else part).join("")
}

test "stories are placed and flagged alike whether they or their direction name the sight" (
  turns: List<u8>,
  telling: Telling,
  more: List<Telling>,
  shut: List<u8>,
) {
  set_time_limit(120s)
  map = map_file.read(town.map_text + "\nsight Pump: b\nsight Stocks: c\nsight Well: f")
  route = town.wander(map, turns)
  closed = town.some_blocks(map, route, shut)
  text = tell(map, route, [telling] + more)
  named = revisions.traced(map, text).revised_if_open(closed) else return
  unnamed = revisions.traced(map, without_names(text)).revised(Blocks.of(closed))
  expect revisions.printed(unnamed) == without_names(revisions.printed(named))
}
