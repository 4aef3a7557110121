// These tests run the real main on a simulated machine.
import random
import server/scenarios { CommandResult, run_command, write_file }
import ./town

const example_walk: [u8] = embed "../examples/walk.txt"
const example_map: [u8] = embed "../examples/old-town.map"
const example_closures: [u8] = embed "../examples/closures.txt"
const example_revised: [u8] = embed "../examples/revised.txt"
const example_slip: [u8] = embed "../examples/slip.txt"

fn with_tool(scene: fn()) {
  scenarios.run(main, autostart: false, () => {
    write_file("walk", example_walk)
    write_file("map", example_map)
    write_file("closures", example_closures)
    scene()
  })
}

fn refusal(exit_code: u8, message: Str) -> CommandResult {
  CommandResult { exit_code, stderr: "detour: {message}\n" }
}

test "trace lists the legs" with scenarios {
  with_tool(() => {
    expect run_command("trace walk map") == CommandResult {
      stdout: """
        From Market Cross, 1,152 m on the map:
        Step  Street         Metres  To
           1  High Street       182  the corner of High Street and Mill Lane
           2  Mill Lane         180  the corner of Mill Lane and Dyers Row
           3  Dyers Row         262  the Town Quay
           4  Dyers Row         262  the corner of Mill Lane and Dyers Row
           4  Bridge Street     140  the corner of Bridge Street and Castle Hill
           5  Castle Hill       126  Wexcombe Castle

        """,
    }
  })
}

test "a fault in a file is reported with the file's name and line" with scenarios {
  with_tool(() => {
    expect run_command("trace x map") == refusal(2, "x: no such file or folder")
    write_file("bad", "\ncorner a 0")
    expect run_command("trace walk bad") == refusal(2, "bad:2: expected: corner LABEL EAST NORTH")
    expect run_command("trace bad map")
      == refusal(2, "bad: no line begins with a step number, such as 1.")

    write_file("lost", "Start at Market Cross.\n1. Follow Mill Lane for 50 m.")
    expect run_command("trace lost map") == refusal(
      1,
      "lost:2: can't follow step 1: there's no such way along Mill Lane from Market Cross",
    )
  })
}

test "revise prints nothing if it can't make a whole, open walk" with scenarios {
  with_tool(() => {
    write_file("shut", "Castle Hill\nFord Lane")
    expect run_command("revise walk map shut")
      == refusal(1, "no open way leads from Market Cross to the finish at Wexcombe Castle")

    write_file("shut", "Mill Lane between High Street and Fish Street")
    expect run_command("revise walk map shut")
      == refusal(2, "shut:1: Mill Lane doesn't meet Fish Street")
  })
}

test "revise prints the walk, and reports to the author" with scenarios {
  with_tool(() => {
    expect run_command("revise walk map closures") == CommandResult {
      stdout: example_revised.utf8_lossy(),
      stderr: """
        Closed: Mill Lane. A detour of 306 m replaces 316 m.
        Missed: the Old Mill.
        Check step 4: its words were written for a stretch that's now only partly walked.
        Total: 1,144 m.

        """,
    }
  })
}

test "a walk that needs no change comes out as it went in" with scenarios {
  with_tool(() => {
    walk = each(example_walk, example_revised).utf8_lossy().replace("\n", each("\n", "\r\n"))
    write_file("walk", each("", "\u{feff}") + walk)
    write_file("closures", "West Street\r\n")
    expect run_command("revise walk map closures").stdout == walk
  })
}

test "a walk with nothing in reach is refused" with scenarios {
  with_tool(() => {
    write_file("walk", "1. From the Old Mill, head north for 90 m. Turn back for 90 m.")
    expect run_command("revise walk map closures")
      == refusal(1, "the closures leave none of the walk within reach of the Old Mill")
  })
}

// The steps begin on line 3.
fn from_market_cross(steps: Str) -> Text { "Start at Market Cross.\n\n{steps}\n" }

// Writes a walk from Market Cross, and what's closed.
fn write_walk(steps: Str, closures: Str = "") {
  write_file("walk", from_market_cross(steps))
  write_file("closures", closures)
}

// Runs "revise" or "slip", which has to print these lines. Returns its report.
fn expect_printed(
  command: Str,
  walk: Str,
  closures: Str,
  wanted: Str,
  map: [u8] = example_map,
  round: Int? = none,
) -> Text {
  var report_text = ""
  option = round.map(metres => " --round {metres}") else ""
  with_tool(() => {
    write_file("walk", walk)
    write_file("map", map)
    write_file("closures", closures)
    outcome = run_command("{command} walk map closures{option}")
    expect (outcome.exit_code, outcome.stdout) == (0, "{wanted}\n")
    report_text = outcome.stderr
  })

  report_text
}

// The same for "revise" and the steps of a walk from Market Cross.
fn expect_revised(steps: Str, closures: Str, revised: Str) {
  _ = expect_printed(
    "revise",
    from_market_cross(steps),
    closures,
    "Start at Market Cross.\n\n{revised}",
  )
}

// All three commands refuse a walk from Market Cross, whatever is closed. `opening` begins its
// first line.
fn expect_refused(steps: Str, wanted: CommandResult, opening: Str = "") {
  with_tool(() => {
    write_file("walk", opening + from_market_cross(steps))
    expect run_command("trace walk map") == wanted
    for closures in ["", "Ford Lane", "Mill Lane", "Dyers Row"] {
      write_file("closures", closures)
      expect run_command("revise walk map closures") == wanted
      expect run_command("slip walk map closures") == wanted
    }
  })
}

test "a turn that ends a step is one leg with the distance in the next" with scenarios {
  steps = """
    1. Head east along High Street for 180 m, then turn left into Mill Lane.
    2. Follow Mill Lane for 90 m. The walk ends by the wheel.
    """

  expect_revised(steps, "", "{steps}\n\nTotal distance: 270 m.")
}

test "a leg in two steps is replaced as a whole" with scenarios {
  steps = """
    1. Head east along High Street for 180 m, then turn left into Mill Lane.
    2. Follow Mill Lane for 180 m to Dyers Row.
    3. Turn right into Dyers Row and walk 260 m to the Town Quay.
    """

  expect_revised(
    steps,
    "Mill Lane",
    """
      1. Head east along High Street for 182 m.
      2. [Detour: the way along Mill Lane is closed. Missed: the Old Mill.]
         Go straight on along High Street and follow it for 120 m to Fish Street.
      3. Turn left into Fish Street and follow it for 186 m to Dyers Row.
      4. Turn right into Dyers Row and follow it for 126 m to the Town Quay.

      Total distance: 614 m.
      """,
  )
}

test "each part of a leg is corrected in its own step" with scenarios {
  steps = """
    1. Head east along High Street for 300 m.
    2. Turn left into Fish Street and walk 190 m.
    3. Turn left into Dyers Row and walk 140 m.
    4. Turn right into Bridge Street.
    5. Follow Bridge Street for 70 m to the Packhorse Bridge.
    """

  expect_revised(
    steps,
    "Dyers Row between Mill Lane and Fish Street\nFish Street",
    """
      1. Head east along High Street for 182 m to Mill Lane.
      2. [Detour: the way along Fish Street and Dyers Row is closed. Missed: St Anne's Church.]
         Turn left into Mill Lane and follow it for 180 m to Bridge Street.
      3. Go straight on into Bridge Street.
      4. Follow Bridge Street for 70 m to the Packhorse Bridge.

      Total distance: 432 m.
      """,
  )
}

test "trace lists a leg under the step where it begins" with scenarios {
  with_tool(() => {
    write_walk("""
      1. Head east along High Street for 180 m.
      2. Turn left into Mill Lane. It was once a cart track.
      3. Follow it for 180 m.
      4. Turn right into Dyers Row.
      5. Walk 260 m to the Town Quay.
      """)

    expect run_command("trace walk map") == CommandResult {
      stdout: """
        From Market Cross, 624 m on the map:
        Step  Street       Metres  To
           1  High Street     182  the corner of High Street and Mill Lane
           2  Mill Lane       180  the corner of Mill Lane and Dyers Row
           4  Dyers Row       262  the Town Quay

        """,
    }
  })
}

test "a direction that says where it begins is a leg of its own" with scenarios {
  steps = """
    1. Head east along High Street for 180 m.
    2. Turn left into Mill Lane.
    3. At the Old Mill, continue along Mill Lane for 90 m to Dyers Row.
    """

  expect_revised(
    steps,
    "",
    """
      1. Head east along High Street for 180 m.
      2. Turn left into Mill Lane (90 m).
      3. At the Old Mill, continue along Mill Lane for 90 m to Dyers Row.

      Total distance: 360 m.
      """,
  )
}

test "a distance that doesn't fit when it's counted from the turn is refused" with scenarios {
  with_tool(() => {
    write_walk("""
      1. Head east along High Street for 180 m.
      2. Turn left into Mill Lane.
      3. Follow it for 90 m to Dyers Row.
      """)

    reason = "from the corner of High Street and Mill Lane, Mill Lane reaches Dyers Row after 180 m"
    expect run_command("revise walk map closures")
      == refusal(1, "walk:4: can't follow step 2: {reason}")
  })
}

test "a story is flagged for the missed sight that its direction passes" with scenarios {
  steps = """
    1. Head east along High Street for 420 m, passing the Corn Exchange. It was paid for by a brewer.
    2. Turn left into Wall Walk and walk 210 m to the Town Quay.
    """

  revised = """
    1. [Detour: the way along High Street is closed. Missed: the Corn Exchange.]
       Head north along West Street for 190 m to Dyers Row.
    2. Turn right into Dyers Row and follow it for 180 m to Mill Lane.
    3. Turn right into Mill Lane and follow it for 180 m to High Street.
    4. Turn left into High Street and follow it for 240 m to Wall Walk.
       [Before the detour, this read: Head east along High Street for 420 m, passing the Corn Exchange.]
       [Missed: the Corn Exchange.] It was paid for by a brewer.
    5. Turn left into Wall Walk and walk 210 m to the Town Quay.

    Total distance: 1,000 m.
    """

  expect_revised(steps, "High Street between Market Cross and Mill Lane", revised)
}

test "a street as the destination doesn't hide the sight that's passed" with scenarios {
  steps = """
    1. Head east along High Street for 180 m.
    2. Turn left into Mill Lane and walk 180 m to Dyers Row, passing the Old Mill. It ground flour until 1920. Its wheel still turns.
    3. Turn right into Dyers Row and walk 260 m to the Town Quay.
    """

  revised = """
    1. Head east along High Street for 182 m.
    2. [Detour: the way along Mill Lane is closed. Missed: the Old Mill.]
       Go straight on along High Street and follow it for 120 m to Fish Street.
       [Before the detour, this read: Turn left into Mill Lane and walk 180 m to Dyers Row, passing the Old Mill.]
       [Missed: the Old Mill.] It ground flour until 1920. Its wheel still turns.
    3. Turn left into Fish Street and follow it for 186 m to Dyers Row.
    4. Turn right into Dyers Row and follow it for 126 m to the Town Quay.

    Total distance: 614 m.
    """

  expect_revised(steps, "Mill Lane", revised)
}

const to_the_mill = """
  1. Head east along High Street for 180 m.
  2. Turn left into Mill Lane and walk 90 m to the Old Mill.
  """

const west_high_street = "High Street between Market Cross and Mill Lane"

const to_the_mill_from_dyers_row = """
  1. [Detour: the way along High Street is closed. Missed: the Corn Exchange.]
     Head north along West Street for 190 m to Dyers Row.
  2. Turn right into Dyers Row and follow it for 180 m to Mill Lane.
  3. Turn right into Mill Lane and follow it for 90 m to the Old Mill.
  """

test "an order to go back is corrected when a detour arrives from the other side" with scenarios {
  order = each("Turn back", "Walk back", "Go back", "Head back", "Return")
  ending = "Turn left into High Street and walk 120 m."
  expect_revised(
    "{to_the_mill}\n3. {order} along Mill Lane for 90 m.\n4. {ending}",
    west_high_street,
    "{to_the_mill_from_dyers_row}\n4. Go straight on along Mill Lane for 90 m.\n5. {ending}"
      + "\n\nTotal distance: 670 m.",
  )
}

test "a way back that ends the walk is corrected, or else replaced" with scenarios {
  fresh = "Go straight on along Mill Lane and follow it for 90 m."
  (written, revised) = each(
    (
      "At the Old Mill, return along Mill Lane for 90 m.",
      "At the Old Mill, go straight on along Mill Lane for 90 m.",
    ),
    (
      "Walk back along Mill Lane for 90 m, past the back of the inn.",
      "Go straight on along Mill Lane for 90 m, past the back of the inn.",
    ),
    ("Follow Mill Lane back to High Street.", fresh),
    ("Turn round and walk back along Mill Lane for 90 m.", fresh),
    ("At the Old Mill, turn back. Walk back along Mill Lane for 90 m.", fresh),
  )

  quote = if written.contains("round") {
    "\n   [Before the detour, this read: {written}]"
  } else {
    ""
  }

  expect_revised(
    "{to_the_mill}\n3. {written}",
    west_high_street,
    "{to_the_mill_from_dyers_row}\n4. {revised}{quote}\n\nTotal distance: 550 m.",
  )
}

fn expect_traced(steps: Str, legs: Str) {
  with_tool(() => {
    write_walk(steps)
    expect run_command("trace walk map") == CommandResult { stdout: "{legs}\n" }
  })
}

test "a rounded distance back doesn't move the turning point" with scenarios {
  expect_traced(
    """
      1. Head east along High Street for 300 m.
      2. Turn left into Fish Street. St Anne's Church has a Norman font.
      3. Turn back along Fish Street for 100 m.
      """,
    """
      From Market Cross, 484 m on the map:
      Step  Street       Metres  To
         1  High Street     302  the corner of High Street and Fish Street
         2  Fish Street      91  St Anne's Church
         3  Fish Street      91  the corner of High Street and Fish Street
      """,
  )
}

const into_mill_lane = """
  1. Head east along High Street for 180 m.
  2. Turn left into Mill Lane. The Old Mill ground flour.
  """

test "a side trip with no distance out keeps its way back" with scenarios {
  measured = into_mill_lane.replace("Lane.", "Lane (90 m).")
  back = each("Walk back along Mill Lane for 90 m.", "Walk south for 90 m.")
  expect_revised(
    "{into_mill_lane}\n3. {back}",
    "",
    "{measured}\n3. {back}\n\nTotal distance: 360 m.",
  )
}

test "a side trip needs no distance either way" with scenarios {
  expect_revised(
    "{into_mill_lane}\n3. Return to High Street.\n4. Turn left into High Street and walk 120 m.",
    "",
    """
      1. Head east along High Street for 180 m.
      2. Turn left into Mill Lane (90 m). The Old Mill ground flour.
      3. Return to High Street (90 m).
      4. Turn left into High Street and walk 120 m.

      Total distance: 480 m.
      """,
  )
}

test "the opposite compass point, or a destination behind, turns the walker round" with scenarios {
  (back, step) =
    each((" Walk south for 90 m.", 2), ("\n3. Follow Mill Lane back to High Street.", 3))
  expect_traced(
    "{into_mill_lane}{back}\n{step + 1}. Turn left into High Street and walk 120 m.",
    """
      From Market Cross, 482 m on the map:
      Step  Street       Metres  To
         1  High Street     182  the corner of High Street and Mill Lane
         2  Mill Lane        90  the Old Mill
         {step}  Mill Lane        90  the corner of High Street and Mill Lane
         {step + 1}  High Street     120  the corner of High Street and Fish Street
      """,
  )
}

test "an order to go back turns round, even if going on fits the figure more closely"
    with scenarios {
  with_tool(() => {
    write_walk("1. Head east for 300 m. Turn left into Fish Street for 90 m. Walk back for 100 m.")
    expect run_command("trace walk map").stdout.ends_with("High Street and Fish Street\n")
  })
}

test "back means homeward where the destination lies ahead" with scenarios {
  expect_traced(
    """
      1. Head east along High Street for 180 m.
      2. Turn left into Mill Lane and walk to Dyers Row.
      3. Turn right into Dyers Row and walk 135 m.
      4. Turn right into Fish Street.
      5. Follow it back to High Street.
      6. Turn right into High Street.
      7. Walk back to the Corn Exchange.
      """,
    """
      From Market Cross, 895 m on the map:
      Step  Street       Metres  To
         1  High Street     182  the corner of High Street and Mill Lane
         2  Mill Lane       180  the corner of Mill Lane and Dyers Row
         3  Dyers Row       136  the corner of Fish Street and Dyers Row
         4  Fish Street     186  the corner of High Street and Fish Street
         6  High Street     211  the Corn Exchange
      """,
  )
}

// Directions from Market Cross, a block at a time, and the last block, which is given no distance.
fn way_out(map: StreetMap, turns: [u8]) -> (Text, streets.Move) {
  var text = "1. Head east along High Street", last = town.moves(map, "market exchange")[0]
  for choice in turns.first_items(8) {
    exits = map.corners[last.to].exits.filter(exit => not exit.undoes(last))
    next = exits[Int(choice) % exits.size]
    turn = map.turn(last, next).phrase
    text.add(" for {last.metres} m, then {turn} along {map.streets[next.street].name}")
    last = next
  }

  (text, last)
}

table Pause | text: Str {
  clause    | ", then "
  sentence  | ". Now "
  story     | ". It is very old. Now "
  step      | ".\n2. Now "
  own_step  | ".\n2. It is very old.\n3. Now "
}

table WayBack | text: Str {
  walk_back   | "walk back along STREET for FAR"
  go_back     | "go back for FAR"
  head_back   | "head back along STREET. Follow it for FAR"
  returning   | "return along STREET for FAR"
  compass     | "walk POINT along STREET for FAR"
  bare        | "turn POINT and walk FAR"
  follow      | "follow STREET back to GOAL for FAR"
  after_name  | "follow STREET POINT for FAR"
  after_it    | "follow it POINTwards for FAR"
  after_far   | "walk FAR POINT"
  heading     | "take STREET, heading POINT, for FAR"
  turn_first  | "turn POINT and follow STREET for FAR"
  both        | "walk back POINT along STREET for FAR"
}

test "a side trip has the same route and total however its way back is worded" (
  turns: List<u8>,
  pause: Pause,
  back: WayBack,
  rounding: u8,
  shut: u8,
) with scenarios {
  set_time_limit(120s)

  // So that each corner has a name.
  map_text = example_map.utf8_lossy() + "place the Old Ford: ford\n"
  map = map_file.read(map_text)
  (out, last) = way_out(map, turns)
  street = map.streets[last.street].name
  far = "{Int(last.metres) + Int(rounding) % 31 - 15} m"
  crossing = map.corners[last.from].exits.first_where(exit => exit.street != last.street)
  goal: Text = if crossing is some(exit) {
    map.streets[exit.street].name
  } else {
    map.describe(last.from)
  }

  point = map.heading(last.reversed()).compass().word
  worded = back.text
    .replace("STREET", street)
    .replace("FAR", far)
    .replace("GOAL", goal)
    .replace("POINT", point)
  twin = "turn back{if back.text.contains("STREET") { " along {street}" } else { "" }} for {far}"
  closures = ["", "Mill Lane", west_high_street, "Fish Street", "Bridge Street"][Int(shut) % 5]
  with_tool(() => {
    write_file("map", map_text)
    var results = List<(Text, Text?)>()
    for way in [worded, twin] {
      write_walk("{out}{pause.text}{way}.", closures)
      traced = run_command("trace walk map").stdout
      expect traced.ends_with(" {last.metres}  {map.describe(last.from)}\n")
      revised = run_command("revise walk map closures").stdout
      results.push((traced, revised.cut_text("Total distance").1))
    }

    expect results[0] == results[1]
  })
}

test "a compass point that only says which way to follow a street is no turn" with scenarios {
  with_tool(() => {
    write_walk("""
      1. Follow West Street, then turn right into Dyers Row.
      2. Turn right for 210 m.
      3. Follow High Street. Head west to Mill Lane.
      """)

    expect run_command("trace walk map").stdout.starts_with("From Market Cross, 812 m")
  })
}

test "a way back keeps the author's round figure, even if it's reworded" with scenarios {
  order = each("Turn back along Mill Lane", "Follow Mill Lane back")
  with_tool(() => {
    write_walk("{to_the_mill}\n3. {order} to High Street for 100 m.", west_high_street)
    expect run_command("revise walk map closures").stdout.ends_with("Total distance: 560 m.\n")
  })
}

test "a way back that would be misread once it's printed is put in plain words" with scenarios {
  (steps, closures, ending) = each(
    // With a distance out, the compass point would lead along Dyers Row.
    (
      "1. Head east for 420 m.\n2. Turn left into Wall Walk.\n3. Walk south-west for 240 m.",
      "",
      "Turn back along Wall Walk and follow it for 240 m.\n\nTotal distance: 870 m.\n",
    ),
    // "Turn left to High Street" would be a turn into it.
    (
      "1. Head east for 180 m. Turn left for 180 m. Turn right for 136 m.\n"
        + "2. Go back to Mill Lane along Dyers Row.",
      "Mill Lane",
      "Turn left into Dyers Row and follow it for 136 m.\n\nTotal distance: 624 m.\n",
    ),
  )

  with_tool(() => {
    write_walk(steps, closures)
    expect run_command("revise walk map closures").stdout.ends_with(ending)
  })
}

test "a compass point is compared with the way into the street, even a leg earlier" with scenarios {
  with_tool(() => {
    write_walk("""
      1. Follow West Street, then go straight on into Ford Lane for 100 m.
      2. Continue along Ford Lane, which bends north-east.
      3. Walk south-east for 110 m.
      """)

    expect run_command("trace walk map").stdout.ends_with("108  corner ford\n")
  })
}

test "a compass point after the street's name never points into the closed block" with scenarios {
  expect_revised(
    "{to_the_mill}\n3. Follow Mill Lane south for 90 m.",
    "Mill Lane between High Street and the Old Mill",
    """
      1. Head east along High Street for 182 m.
      2. [Detour: the way along Mill Lane is closed.]
         Go straight on along High Street and follow it for 120 m to Fish Street.
      3. Turn left into Fish Street and follow it for 186 m to Dyers Row.
      4. Turn left into Dyers Row and follow it for 136 m to Mill Lane.
      5. Turn left into Mill Lane and follow it for 90 m to the Old Mill.
      6. Turn back along Mill Lane and follow it for 90 m to Dyers Row.
      7. Turn right into Dyers Row and follow it for 136 m to Fish Street.
      8. Turn right into Fish Street and follow it for 186 m to High Street.
      9. Turn right into High Street and follow it for 120 m.

      Total distance: 1,246 m.
      """,
  )
}

test "a compass point that the street doesn't run towards is refused" with scenarios {
  with_tool(() => {
    write_walk("1. Follow High Street west for 180 m.")
    reason = "there's no such way along High Street from Market Cross"
    expect run_command("revise walk map closures")
      == refusal(1, "walk:3: can't follow step 1: {reason}")
  })
}

test "a compass point isn't left in a leg that's cut short of its bend" with scenarios {
  bend = "Turn right into leafy Ford Lane and follow it east for 210 m."
  with_tool(() => {
    write_file("map", example_map.utf8_lossy() + "street Ford Path: ford bridge\n")
    write_walk(
      "1. Head east for 180 m. Turn left for 180 m. Turn left for 180 m.\n2. {bend}",
      "Ford Lane between ford and castle\nBridge Street between Dyers Row and bridge",
    )

    printed = run_command("revise walk map closures").stdout
    expect printed.contains("2. Turn right into Ford Lane and follow it for 100 m to Ford Path.")
    expect printed.contains("[Before the detour, this read: {bend}]")
  })
}

test "a text that fails its proofreading isn't printed" with scenarios {
  with_tool(() => {
    // Both arms of the crescent are on the left, and are equally long.
    write_file(
      "map",
      """
        corner a 0 0
        corner b 100 0
        corner c 200 0
        corner near 140 50
        corner far 160 50
        street High Street: a b c
        street Twin Crescent: b near c far b
        place Market Cross: a
        """,
    )

    write_walk("1. Follow High Street for 200 m.", "High Street between b and c")
    outcome = run_command("revise walk map closures")
    expect (outcome.exit_code, outcome.stdout) == (1, "")
    expect outcome.stderr.starts_with("detour: the revised steps could be read as another route")
    expect run_command("slip walk map closures") == outcome
  })
}

table Fragment | text: Str {
  turn_left    | " Turn left "
  then_right   | ", then right into "
  follow       | " and follow "
  back         | " turn back "
  street       | " Mill Lane "
  to_street    | " to Dyers Row "
  sight        | " the Old Mill "
  after        | " After 90 m, "
  figure       | " 90 m"
  stop         | ". "
  step         | "\n3. "
  reference    | " step 2"
  paragraph    | "\n\n"
  opening      | "["
  closing      | "]"
  dash         | "—"
  digits       | "99999999999999999999"
}

// Puts each fragment in at a place, in place of a few bytes.
fn damaged(text: [u8], harms: [(u16, Fragment, u8)]) -> List<u8> {
  var bytes = copy text
  for (position, fragment, removed) in harms.first_items(3) {
    at = Int(position) % bytes.size
    bytes = concat([bytes[..at], fragment.text, bytes[min(at + Int(removed) % 16, bytes.size)..]])
  }

  bytes
}

test "a damaged file is revised or refused, and never crashes the program" (
  walk_harms: List<(u16, Fragment, u8)>,
  harms_map: Bool,
  street: u8,
) with scenarios {
  set_time_limit(120s)
  closures = ["Mill Lane", "High Street", "Bridge Street", "Dyers Row between Fish Street and quay"]
  with_tool(() => {
    write_file("closures", closures[Int(street) % closures.size])
    if harms_map {
      write_file("map", damaged(example_map, walk_harms))
    } else {
      write_file("walk", damaged(example_walk, walk_harms))
    }

    outcome = run_command("revise walk map closures")
    expect outcome.exit_code <= 2 and outcome.stdout.is_empty() == (outcome.exit_code != 0)

    note = run_command("slip walk map closures")
    if outcome.exit_code != 0 {
      expect note == outcome
    } else {
      has_repeat = note.stderr.contains("is used twice")
      expect note.exit_code == if has_repeat { 2 } else { 0 }
      expect note.stdout.is_empty() == (has_repeat or outcome.stderr.contains("No closure"))
    }
  })
}

const to_dyers_row = """
  1. Head east along High Street for 180 m.
  2. Turn left into Mill Lane and walk 180 m to Dyers Row.
  """

fn not_understood(line: Int, sentence: Str) -> CommandResult {
  advice = "reword it as a plain order or, if it's a story, put it in [square brackets]"
  refusal(1, "walk:{line}: \"{sentence}\" looks like a direction, but wasn't understood; {advice}")
}

test "a last direction that isn't understood stops the walk" with scenarios {
  last = each(
    "Make your way along Dyers Row for 260 m to the Town Quay.",
    "Turning right, follow Dyers Row for 260 m to the Town Quay.",
    "Wander along Dyers Row to the Town Quay.",
  )
  expect_refused(
    "{to_dyers_row}\n3. {last}",
    not_understood(5, last),
    opening: "Total distance: 620 m. ",
  )
}

test "the unread end of a direction stops the walk" with scenarios {
  expect_refused(
    "1. Head east along High Street for 180 m,\n   then north along Mill Lane for 180 m.",
    not_understood(
      3,
      "Head east along High Street for 180 m, then north along Mill Lane for 180 m.",
    ),
  )
}

test "a side trip that isn't understood stops the walk" with scenarios {
  trip = "Wander up Mill Lane for 90 m to the Old Mill, and come back the same way."
  expect_refused(
    "1. Head east along High Street for 180 m.\n2. {trip}\n3. Continue along High Street for 120 m.",
    not_understood(4, trip),
    opening: "Total distance: 480 m. ",
  )
}

test "views, stories and notes don't stop the walk" with scenarios {
  steps = """
    1. Head east along High Street for 180 m, with a view down Mill Lane.
       Carts once rolled up Mill Lane to the Old Mill.
    2. Turn left into Mill Lane and walk 180 m to Dyers Row.
    3. Turn right into Dyers Row and walk 260 m to the Town Quay. Dyers Row is 440 m long.
       Wool came along Dyers Row to the Town Quay. [The tea room is 50 m along Wall Walk.]

    Total distance: 620 m.
    """

  expect_revised(steps, "Ford Lane", steps)
}

test "a plain last direction is corrected after a detour" with scenarios {
  expect_revised(
    "{to_dyers_row}\n3. Turn right into Dyers Row and follow it for 260 m to the Town Quay.",
    "Mill Lane",
    """
      1. Head east along High Street for 182 m.
      2. [Detour: the way along Mill Lane is closed. Missed: the Old Mill.]
         Go straight on along High Street and follow it for 120 m to Fish Street.
      3. Turn left into Fish Street and follow it for 186 m to Dyers Row.
      4. Turn right into Dyers Row and follow it for 126 m to the Town Quay.

      Total distance: 614 m.
      """,
  )
}

test "a turn and 'walk back' are one direction" with scenarios {
  expect_traced(
    """
      {to_dyers_row}
      3. Turn left into Dyers Row and walk 180 m.
      4. Turn left into West Street and walk back 190 m.
      """,
    """
      From Market Cross, 732 m on the map:
      Step  Street       Metres  To
         1  High Street     182  the corner of High Street and Mill Lane
         2  Mill Lane       180  the corner of Mill Lane and Dyers Row
         3  Dyers Row       180  the corner of Dyers Row and West Street
         4  West Street     190  Market Cross
      """,
  )
}

// Ways to word a leg. The reader knows the first two, and must never pass over the others.
table Phrasing | text: Str {
  plain        | "TURN along STREET for FAR"
  with_a_view  | "TURN along STREET for FAR, with a view down North Road"
  make_way     | "make your way LINK STREET for FAR"
  far_first    | "wander FAR LINK the STREET"
  point        | "POINT LINK STREET for FAR"
  facing       | "facing POINT, follow STREET for FAR"
  now          | "now amble LINK STREET for FAR"
  yards        | "it's YARDS LINK **STREET**"
}

table Link | word: Str {
  along    | "along"
  up       | "up"
  down     | "down"
  into     | "into"
  onto     | "onto"
}

table Joint | text: Str {
  step      | ".\nSTEP. "
  sentence  | ". "
  story     | ". It is very old.\nSTEP. "
  clause    | ", then "
}

data Manner { phrasing: Phrasing?, link: Link, joint: Joint }

// A walk in the test town with a leg for each block. It begins with a plain order.
fn in_manners(map: StreetMap, route: [streets.Move], manners: [Manner]) -> Text {
  var text = "1. Head east along High Street for 100 m", step = 1
  for at in 1..route.size {
    (manner, move) = (manners[at - 1], route[at])
    if manner.joint.text.contains("STEP") { step += 1 }
    leg = (manner.phrasing else :plain).text
      .replace("TURN", map.turn(route[at - 1], move).phrase)
      .replace("POINT", map.heading(move).compass().word)
      .replace("LINK", manner.link.word)
      .replace("STREET", map.streets[move.street].name)
      .replace("FAR", "{move.metres} m")
      .replace("YARDS", "{move.metres * 11 / 10} yards")
    text.add(manner.joint.text.replace("STEP", "{step}"))
    text.add(if manner.joint == :clause { leg } else { leg[..1].upper_ascii() + leg[1..] })
  }

  text + "."
}

test "a walk is printed with every leg that its author wrote, or not at all" (
  turns: List<u8>,
  manners: [Manner; 3],
) with scenarios {
  set_time_limit(120s)
  map = town.map()
  route = town.wander(map, turns.first_items(3))
  is_plain = manners[..route.size - 1].all(manner => manner.phrasing is none | some(:plain))
  steps = in_manners(map, route, manners)

  // After "then", the "follow" is read as an order, and only the compass point is skipped.
  skips_point = steps.contains("then facing")
  with_tool(() => {
    write_file("map", town.map_text)
    write_walk(steps)
    (traced, revised) = (run_command("trace walk map"), run_command("revise walk map closures"))
    if is_plain or traced.exit_code == 0 or revised.exit_code == 0 {
      expect traced.stdout.starts_with("From Market Cross, {streets.length(route)} m on the map")
      expect traced.stdout.ends_with("{map.describe(route[route.size - 1].to)}\n")
        or (skips_point and revised.stderr.contains("a compass point that wasn't taken"))
      expect revised.stdout.ends_with("Total distance: {streets.length(route)} m.\n")
    } else {
      expect (traced.exit_code, traced.stdout) == (1, "") and revised == traced
      expect traced.stderr.contains("wasn't understood")
        or (skips_point and traced.stderr.contains("can't follow step"))
    }
  })
}

test "a leg that only skips a compass point is warned of, or refused for its route" with scenarios {
  with_tool(() => {
    write_walk("{to_the_mill.trim_suffix(".")}, then facing south, follow Mill Lane for 90 m.")
    outcome = run_command("revise walk map closures")
    expect outcome.exit_code == 0 and outcome.stderr.contains("a compass point that wasn't taken")

    write_file("map", town.map_text)
    write_walk(
      "1. Head east for 100 m. Turn left for 100 m, then facing east, follow Middle Row for 100 m."
    )
    expect run_command("trace walk map").stderr.contains("two routes fit the directions")
  })
}

test "a story that a detour leaves after the last direction doesn't stop the walk" with scenarios {
  expect_revised(
    """
      1. Head east along High Street for 300 m. Pilgrims came up Fish Street to St Anne's Church.
      2. Turn left into Fish Street for 90 m.
      3. Turn back along Fish Street for 90 m.
      """,
    "Fish Street",
    """
      1. Head east along High Street for 302 m. Pilgrims came up Fish Street to St Anne's Church.
         [Detour: the way along Fish Street is closed. Missed: St Anne's Church.]

      Total distance: 302 m.
      """,
  )
}

test "a direction that isn't understood is blamed for the steps that then don't fit"
    with scenarios {
  onward = "Turn right into Dyers Row for 260 m."
  (before, sentence, after) = each(
    ("", "Make your way up Mill Lane for 180 m.", onward),
    ("", "Return north along Mill Lane for 180 m.", onward),
    ("Turn left. ", "Make your way up Mill Lane for 180 m.", onward),
    ("Turn left into Mill Lane. ", "Wander along Dyers Row for 260 m.", "Have tea."),
    ("Turn left into Mill Lane. ", "Wander along Dyers Row to the Town Quay.", "Have tea."),
    ("", "Turn left and walk 180 m, then east along Dyers Row for 260 m.", "Have tea."),
    ("", "Turn left into Mill Lane for 180 m, then along Dyers Row to the Town Quay.", "Have tea."),
  )
  steps = "1. Head east along High Street for 180 m.\n2. {before}{sentence}\n3. {after}"
  expect_refused(steps, not_understood(4, sentence))
}

test "a walk with another fault is still refused for that fault" with scenarios {
  ending = each(
    "Return south along Mill Lane for 90 m.",
    "Carts rolled up Mill Lane to the Old Mill.",
    "This 270 m walk has led you up Mill Lane.",
  )
  no_way = "can't follow step 1: there's no such way along High Street from Market Cross"
  (right, wrong, expected) = each(
    ("east", "west", refusal(1, "walk:3: {no_way}")),
    ("High", "Hihg", refusal(2, "walk:3: Hihg Street isn't a street on the map")),
  )

  with_tool(() => {
    write_walk("{to_the_mill}\n3. {ending}")
    expect run_command("trace walk map").exit_code == 0
    write_walk("{to_the_mill.replace(right, wrong)}\n3. {ending}")
    expect run_command("trace walk map") == expected
  })
}

test "an order isn't taken for the end of a street's name" with scenarios {
  lead = each("Note the plaque on the wall. Walk", "At the wall, walk")
  with_tool(() => {
    write_walk("{to_the_mill}\n3. {lead} 90 m to Dyers Row.")
    expect run_command("trace walk map").stdout.starts_with("From Market Cross, 362 m")
  })
}

test "a year that ends a sentence isn't a distance" with scenarios {
  steps = """
    1. Head east along High Street, laid out in 1820. Feet have worn it smooth.
    2. Turn left into Mill Lane for 90 m.
    """

  expect_revised(steps, "", "{steps.replace("1820", "1820 (182 m)")}\n\nTotal distance: 272 m.")
}

test "what a direction describes doesn't decide where its leg ends" with scenarios {
  step = each(
    "Walk 180 m east along High Street, passing the Corn Exchange after 90 m.",
    "Head east along High Street, cobbled for 90 m, for 180 m.",
    "Head east along High Street to Mill Lane, which is similar to the Corn Exchange.",
    "Head east for 90 m. Continue for 90 m, with a view up Mill Lane.",
  )
  with_tool(() => {
    write_walk("1. {step}")
    expect run_command("trace walk map").stdout.starts_with("From Market Cross, 182 m")
  })
}

test "the size of a building isn't changed to the length of the leg" with scenarios {
  hall = "whose hall is 80 m long"
  with_tool(() => {
    write_walk(
      "1. Head east along High Street to the Corn Exchange, {hall}.\n2. Continue for 90 m.",
      "High Street between the Corn Exchange and Mill Lane",
    )

    expect run_command("revise walk map closures").stdout.contains(hall)
  })
}

test "a street that's crossed isn't walked along" with scenarios {
  with_tool(() => {
    write_walk("{to_dyers_row}\n3. Continue over Dyers Row for 140 m.")
    expect run_command("trace walk map").stdout.ends_with("Bridge Street and Castle Hill\n")
  })
}

test "'turn left after 180 m' gives the length of the leg before" with scenarios {
  expect_traced(
    "1. Head east along High Street for 180 m.\n2. Turn left after 180 m into Mill Lane and walk 90 m.",
    """
      From Market Cross, 272 m on the map:
      Step  Street       Metres  To
         1  High Street     182  the corner of High Street and Mill Lane
         2  Mill Lane        90  the Old Mill
      """,
  )
}

test "no word of the old turn is left where a detour arrives by another way" with scenarios {
  step = each(
    "Continue along Dyers Row, turning right, for 260 m.",
    "At the junction, turning right, follow Dyers Row east for 260 m.",
    "On your right, take Dyers Row for 260 m.",
  )
  with_tool(() => {
    write_walk("{to_dyers_row}\n3. {step}", "Mill Lane\nFish Street")
    fresh = "5. Go straight on along Dyers Row and follow it for 262 m to the Town Quay."
    quote = if step.contains("your") { "\n   [Before the detour, this read: {step}]" } else { "" }
    expect run_command("revise walk map closures").stdout
      .ends_with("{fresh}{quote}\n\nTotal distance: 814 m.\n")
  })
}

test "a leg that's cut short doesn't keep its old length in yards" with scenarios {
  with_tool(() => {
    write_walk(
      "{to_dyers_row}\n3. Turn right into leafy Dyers Row for 285 yards (260 m).",
      "Mill Lane",
    )
    expect run_command("revise walk map closures").stdout
      .contains("4. Turn right into Dyers Row and follow it for 126 m to the Town Quay.")
  })
}

test "a distance goes inside a sentence that ends with a quotation mark or in bold" with scenarios {
  (step, measured) = each(
    ("**Turn left into Mill Lane.**", "**Turn left into Mill Lane (180 m).**"),
    ("Turn left into “Mill Lane.”", "Turn left into “Mill Lane (180 m).”"),
  )
  steps = "1. Head east for 180 m.\n2. {step}\n3. Turn right into Dyers Row for 260 m."
  expect_revised(steps, "", "{steps.replace(step, measured)}\n\nTotal distance: 620 m.")
}

test "a story's figure isn't changed to the walk's total" with scenarios {
  story = each(
    "The station is a 400 m walk from here.",
    "Barges took a route of 300 m to the sea lock.",
    "The quay wall has a total length of 90 m.",
  )
  steps = "{to_dyers_row} {story}\n\nTotal distance: 360 m."
  expect_revised(steps, "", steps)
}

test "a last leg that's told as a story isn't taken for the total" with scenarios {
  last = "The route goes up Mill Lane for 180 m."
  expect_refused("1. Head east along High Street for 180 m.\n2. {last}", not_understood(4, last))
}

test "a number that begins a line of a story isn't renumbered" with scenarios {
  steps = """
    1. Head east along High Street for 180 m. The brewer lived at number
    7. His door is green.
    2. Turn left into Mill Lane for 90 m.

    Notes

    1. The mill is shut on Mondays.
    2. Dogs are welcome.
    3. So are cats.

    Total distance: 270 m.
    """

  expect_revised(steps, "", steps)
}

test "a numbered list before the steps doesn't take their numbers" with scenarios {
  tips = "1. Wear boots.\n2. Bring water.\n3. Read step 3.\n\nThe walk\n\n"
  with_tool(() => {
    write_walk("{tips}{to_dyers_row}\n3. Turn right into Dyers Row for 260 m.", "Mill Lane")
    printed = run_command("revise walk map closures").stdout
    expect printed.contains("{tips.replace("step 3", "step 4")}1. Head east along High Street")
    expect printed.contains(" m.\n2. [Detour: ")
  })
}

test "a step in square brackets isn't walked" with scenarios {
  steps = "{to_dyers_row}\n[Summer only:\n3. Turn right into Dyers Row for 260 m.]"
  expect_revised(steps, "", "{steps}\n\nTotal distance: 360 m.")
}

test "a direction whose number is out of order is refused, and not left with it" with scenarios {
  with_tool(() => {
    write_walk("{to_dyers_row}\n\nPart two\n\n1. Turn right into Dyers Row for 260 m.", "Mill Lane")
    expect run_command("revise walk map closures")
      == refusal(2, "walk:8: step 1 comes after step 2; number the steps in one sequence")
  })
}

const circus_map = """
  corner station 0 0
  corner west 100 0
  corner nw 100 100
  corner north 200 100
  corner ne 300 100
  corner east 300 0
  corner se 300 -100
  corner south 200 -100
  corner sw 100 -100
  corner museum 400 0
  street West Road: station west
  street The Circus: west nw north ne east se south sw west
  street East Road: east museum
  place the Station: station
  place the Museum: museum
  place the Statue: south
  """

const round_the_circus = """
  Total distance: 600 m. Start at the Station.

  1. Head east along West Road for 100 m.
  2. Turn right into The Circus and follow it for 400 m to East Road.
  3. Turn right into East Road and follow it for 100 m to the Museum.

  """

test "a closure that could mean either side of a ring is refused, wherever the walk goes"
    with scenarios {
  with_tool(() => {
    walk = each(
      round_the_circus,
      round_the_circus.replace("right", "left"),
      "1. From the Station, head east for 100 m.",
    )
    write_file("map", circus_map)
    write_file("walk", walk)
    write_file("closures", "# Gas main.\nThe Circus between West Road and East Road")
    expect run_command("revise walk map closures") == refusal(
      2,
      "closures:2: The Circus has two ways between West Road and East Road; "
        + "close it in parts, by naming a corner on the side that you mean",
    )
  })
}

test "a corner on one side of a ring says which side is closed" with scenarios {
  wanted = """
    Total distance: 600 m. Start at the Station.

    1. Head east along West Road for 100 m.
    2. [Detour: the way along The Circus is closed.]
       Turn left into The Circus and follow it for 400 m to East Road.
    3. Turn left into East Road and follow it for 100 m to the Museum.
    """

  closures = "The Circus between West Road and the Statue"
  _ = expect_printed("revise", round_the_circus, closures, wanted, circus_map)
}

fn stray_number(line: Int, number: Str) -> CommandResult {
  advice = "line the steps up and number them in one sequence"
  refusal(2, "walk:{line}: the direction numbered \"{number}\" isn't one of the steps; {advice}")
}

test "a direction whose number has a letter is refused" with scenarios {
  number = each("3a.", "3a)", "Step 3a:")
  onward = each("Continue for 125 m to the Town Quay.", "Walk along Dyers Row for 125 m.")
  steps = "{to_dyers_row}\n3. Turn right into Dyers Row and walk 135 m to Fish Street."
  expect_refused("{steps}\n{number} {onward}", stray_number(6, number))
}

test "a direction whose number is indented is refused" with scenarios {
  steps = "{to_dyers_row}\n 3. Turn right into Dyers Row and walk 260 m to the Town Quay."
  expect_refused(steps, stray_number(5, "3."))
}

// Steps up and down High Street, numbered like "N.". `extra` comes at the end of step `place`.
fn to_and_fro(steps: Int, style: Str, stop: Str, place: Int, extra: Str) -> Text {
  List
    .filled_by(steps, at => {
      order = "Head {if at % 2 == 0 { "east" } else { "west" }} along High Street for 180 m"
      "{style.replace("N", "{at + 1}")} {order}{stop}{if at + 1 == place { extra } else { "" }}"
    })
    .join("\n")
}

table Numbering | style: Str {
  dotted        | "N."
  bracketed     | "N)"
  worded        | "Step N:"
  indented      | "  N."
  bold          | "**N.**"
}

// Ways to put a number out of line. STYLE is how the steps have theirs.
table Misalignment | style: Str    | letter: Str {
  small            | "STYLE"       | "a"
  capital          | "STYLE"       | "B"
  space            | " STYLE"      | ""
  tab              | "\tSTYLE"     | ""
  no_break         | "\u{a0}STYLE" | ""
  nested           | "   N)"       | ""
  both             | "   STYLE"    | "c"
  heading          | "### Step N:" | ""
}

fn Misalignment.of(self, numbering: Numbering, number: Int) -> Text {
  @style.replace("STYLE", numbering.style).replace("N", "{number}{@letter}")
}

test "no direction is printed with a number that's out of line" (
  size: u8,
  at: u8,
  numbering: Numbering,
  misalignment: Misalignment,
  seed: u64,
) with scenarios {
  set_time_limit(120s)
  var rng = random.new(seed)
  steps = Int(size) % 11 + 1
  place = Int(at) % steps + 1
  stop = ["", "."][rng.below(2)]
  lead = ["", "\n", " [Steep.]", " It is a fine street.", " Do this:"][rng.below(5)]
  order = ["Turn back for 90 m", "Now turn left", "[Steep.] Climb Mill Lane"][rng.below(3)]
  number = misalignment.of(numbering, if lead.ends_with(":") { 1 } else { rng.below(13) })
  extra = "{if stop.is_empty() and lead.size > 9 { "." } else { "" }}{lead}\n{number} {order}{stop}"
  expect_refused(
    to_and_fro(steps, numbering.style, stop, place, extra),
    stray_number(2 + place + extra.count("\n"), number.replace("\u{a0}", " ").trim()),
  )
}

test "a number that's due is no part of a heading, or of a story with no full stop" with scenarios {
  before = each(" It is a fine street", " (It is steep)", "\n\n## The harbour", " See Broad St.")
  (number, after) = each((" 3.", ""), (" 3.", "\n4. Rest."), ("2a.", "\n3. Rest."), ("3a)", ""))
  steps = "{to_dyers_row}{before}\n{number} Turn right into Dyers Row for 260 m.{after}"
  expect_refused(steps, stray_number(5 + before.count("\n"), number.trim()))
}

test "a direction in an indented list with no full stops is refused" with scenarios {
  list = "Look for:\n   1. A crane\n   2. Turn right into Dyers Row for 260 m"
  expect_refused("{to_dyers_row} {list}", stray_number(6, "2."))
}

test "a way back with a stray number is refused only if it turns the walker round" with scenarios {
  number = each("2a)", "   1.")
  expect_refused(
    "{to_dyers_row}\n{number} Return via Mill Lane for 90 m.",
    stray_number(5, number.trim()),
  )

  steps = "{to_dyers_row}\n\nTo get home:\n{number} Return via West Street."
  expect_revised(steps, "", "{steps}\n\nTotal distance: 360 m.")
}

// Lines that begin with a number N, though not with a direction's. The next direction follows.
table Prose | text: Str {
  house     | " He lived at number\nN"
  shortened | " He lived at No.\nN"
  reference | " See step\nN"
  year      | " It was built in\nN"
  list      | " Look for:\nN A crane.\nN A capstan."
  note      | " [In summer:\nN Turn back for 90 m.]"
}

test "a number that isn't a direction's stays as it is, wherever it stands" (
  at: u8,
  number: u8,
  prose: Prose,
  is_lettered: Bool,
) with scenarios {
  set_time_limit(120s)
  place = Int(at) % 3 + 1
  marker = "{Int(number) % 6}{if is_lettered { "a" } else { "" }}."
  story = prose.text.replace("\nN", "\n{if is_lettered { "" } else { "   " }}{marker}")
  steps = to_and_fro(3, "N.", ".", place, "{story} Turn back for 90 m. Turn back for 90 m.")
  expect_revised(steps, "", "{steps}\n\nTotal distance: 720 m.")
  with_tool(() => {
    write_walk(steps, "High Street between market and exchange")
    expect run_command("revise walk map closures").exit_code == 0
  })
}

test "a year, a reference or a distance that ends a sentence isn't a step's number" with scenarios {
  first = each(
    "for 180 m. It flooded last May\n   1820.",
    "for 180 m. The stone reads:\n   1820.",
    "for 180 m. It was paved in the\n1820s.",
    "for 180 m. For the shops, see\nstep 1.",
    "\n180m.",
  )
  steps = "1. Head east along High Street {first} Turn left into Mill Lane for 90 m."
  expect_revised(steps, "", "{steps}\n\nTotal distance: 270 m.")
}

const out_and_back = """
  1. Head east along High Street for 180 m.
  2. Turn left into Mill Lane and walk 180 m to Dyers Row.
  3. Turn right into Dyers Row and follow it for 260 m to the Town Quay.
  4. Turn back along Dyers Row for 440 m.
  """

test "a total in two units stays as written if it's still right" with scenarios {
  walk = """
    Total distance: 1 km 60 m. Start at Market Cross.

    1. Head east along High Street for 180 m. The miller lived at number
       7. Turn left into Mill Lane and walk 180 m to Dyers Row.
    2. Turn right into Dyers Row and walk 260 m to the Town Quay. Look for:
       1. A crane.
       2. A capstan.
    3. Turn back along Dyers Row for 440 m.

    """

  with_tool(() => {
    write_file("walk", walk)
    write_file("closures", each("", "Ford Lane"))
    expect run_command("revise walk map closures")
      == CommandResult { stdout: walk, stderr: "No closure is on the route.\nTotal: 1,060 m.\n" }
  })
}

test "a total in two units is replaced as a whole" with scenarios {
  revised = """
    1. Head east along High Street for 182 m.
    2. [Detour: the way along Mill Lane is closed. Missed: the Old Mill.]
       Go straight on along High Street and follow it for 120 m to Fish Street.
    3. Turn left into Fish Street and follow it for 186 m to Dyers Row.
    4. Turn right into Dyers Row and follow it for 126 m to the Town Quay.
    5. Turn back along Dyers Row for 440 m.
    """

  expect_revised(
    "Total distance: 1 km 60 m.\n{out_and_back}",
    "Mill Lane",
    "Total distance: 1.054 km.\n{revised}",
  )
}

test "a labeled total that's joined by 'and' or a comma is replaced as a whole" with scenarios {
  with_tool(() => {
    total = each("1 km and 150 m", "1 km, 150 m")
    write_file("walk", example_walk.utf8_lossy().replace("1.15 km", total))
    outcome = run_command("revise walk map closures")
    expect (outcome.exit_code, outcome.stdout) == (0, example_revised.utf8_lossy())
    expect not outcome.stderr.contains("missing leg")
  })
}

test "a total in words is left as it is, and the report says so" with scenarios {
  with_tool(() => {
    steps = out_and_back.cut_text("\n4.").0
    write_file("walk", "Total distance: a third of a mile. Start at Market Cross.\n\n{steps}\n")
    write_file("closures", "Mill Lane")
    expect run_command("revise walk map closures") == CommandResult {
      stdout: """
        Total distance: a third of a mile. Start at Market Cross.

        1. Head east along High Street for 182 m.
        2. [Detour: the way along Mill Lane is closed. Missed: the Old Mill.]
           Go straight on along High Street and follow it for 120 m to Fish Street.
        3. Turn left into Fish Street and follow it for 186 m to Dyers Row.
        4. Turn right into Dyers Row and follow it for 126 m to the Town Quay.

        Total distance: 614 m.

        """,
      stderr: """
        Closed: Mill Lane. A detour of 306 m replaces 316 m.
        Missed: the Old Mill.
        Check "Total distance: a third of a mile.": no total was read in it, so it wasn't updated.
        Total: 614 m.

        """,
    }
  })
}

test "a direction from a place where the walker isn't is printed, and reported" with scenarios {
  walk = """
    Total distance: 360 m. Start at Market Cross.

    1. Head east along High Street for 180 m.
    2. At Wexcombe Castle, turn left into Mill Lane and walk 180 m.

    """

  with_tool(() => {
    write_file("walk", walk)
    write_file("closures", "Ford Lane")
    expect run_command("revise walk map closures") == CommandResult {
      stdout: walk,
      stderr: """
        No closure is on the route.
        Check line 4 of your walk: the direction opens with Wexcombe Castle, but its leg begins at the corner of High Street and Mill Lane.
        Total: 360 m.

        """,
    }
  })
}

test "slip prints a note for the old leaflet, and reports to the author" with scenarios {
  with_tool(() => {
    line_end = each("\n", "\r\n")
    write_file("walk", example_walk.utf8_lossy().replace("\n", line_end))
    expect run_command("slip walk map closures") == CommandResult {
      stdout: example_slip.utf8_lossy().replace("\n", line_end),
      stderr: """
        Closed: Mill Lane. A detour of 306 m replaces 316 m.
        Missed: the Old Mill.
        Total: 1,142 m.

        """,
    }
  })
}

test "one section of a slip can hold two detours and a side trip" with scenarios {
  wanted = """
    A Walk Through Old Wexcombe

    Detour: the way along Dyers Row is closed.
    Skip the directions in steps 2 to 5.
    From the corner of High Street and Mill Lane:
    - Turn left into Mill Lane and follow it for 90 m to the Old Mill.
      See the Old Mill (step 2).
    - Turn back along Mill Lane and follow it for 90 m to High Street.
    - Turn left into High Street and follow it for 120 m to Fish Street.
    - Turn left into Fish Street and follow it for 186 m to Dyers Row.
      See St Anne's Church.
    - Turn right into Dyers Row and follow it for 126 m to the Town Quay.
      See the Town Quay (step 3).
    - Turn back along Dyers Row and follow it for 126 m to Fish Street.
    - Turn left into Fish Street and follow it for 186 m to High Street.
    - Turn right into High Street and follow it for 120 m to Mill Lane.
    - Turn right into Mill Lane and follow it for 180 m to Bridge Street.
    - Go straight on into Bridge Street and follow it for 140 m to Castle Hill.
      See the Packhorse Bridge (step 4).
    - Turn left into Castle Hill and follow it for 126 m to Wexcombe Castle.
      See Wexcombe Castle (step 5).
    That's the end of the walk.

    Total distance: 1,670 m.
    """

  _ = expect_printed(
    "slip",
    example_walk.utf8_lossy(),
    "Dyers Row between Mill Lane and Fish Street",
    wanted,
  )
}

const colleges_map = """
  corner carfax 0 0
  corner turl-s 170 10
  corner catte-s 330 20
  corner queens-s 520 0
  corner longwall-s 700 -60
  corner market-w -10 120
  corner turl-m 160 130
  corner brase-e 300 150
  corner camera 325 150
  corner ship-w -20 220
  corner turl-ship 155 225
  corner broad-w -25 290
  corner turl-n 145 310
  corner sheld 260 330
  corner catte-n 305 345
  corner sighs 315 280
  corner newcol 470 270
  corner longwall-n 690 300
  corner oriel 290 -130
  corner merton 450 -150
  corner merton-e 620 -130
  corner merton-n 625 -35
  corner bear-w 20 -120
  corner tom 35 -220
  corner oriel-n 280 17
  street High Street: carfax turl-s oriel-n catte-s queens-s merton-n longwall-s
  street Cornmarket Street: carfax market-w ship-w broad-w
  street Market Street: market-w turl-m
  street Turl Street: turl-s turl-m turl-ship turl-n
  street Ship Street: ship-w turl-ship
  street Brasenose Lane: turl-m brase-e camera
  street Broad Street: broad-w turl-n sheld catte-n
  street Catte Street: catte-s camera sighs catte-n
  street New College Lane: sighs newcol
  street Queen's Lane: newcol queens-s
  street Holywell Street: catte-n longwall-n
  street Longwall Street: longwall-n longwall-s
  street Oriel Street: oriel-n oriel
  street Merton Street: oriel merton merton-e merton-n
  street Bear Lane: bear-w oriel
  street St Aldate's: carfax bear-w tom
  place Carfax Tower: carfax
  sight the Sheldonian Theatre: sheld
  sight the Bridge of Sighs: sighs
  sight the Radcliffe Camera: camera
  sight New College: newcol
  sight Merton College: merton
  sight Tom Tower: tom
  sight the Saxon Tower: ship-w
  """

test "a slip has a section for each run of skipped steps" with scenarios {
  walk = """
    Colleges and Lanes

    Distance: 2.5 km. Allow about an hour. Start at Carfax Tower.

    1. Walk north up Cornmarket Street for 290 m. On your right you pass the Saxon Tower,
       the oldest building in the city. Its door once held three bishops.

    2. Turn right into Broad Street and continue for 340 m, passing the Sheldonian Theatre
       on your right. Wren designed it when he was 31. The stone heads outside have been
       replaced twice.

    3. At the crossroads turn right into Catte Street. After 65 m turn left under the
       Bridge of Sighs into New College Lane. The bridge dates only from 1914.

    4. Follow the lane for 155 m to New College. Its cloisters are worth the entry fee.

    5. Turn right into Queen's Lane and follow it for 275 m to the High Street. Look up for
       the gargoyles.

    6. Turn left along the High Street for 110 m, then turn right into Merton Street.
       Follow the cobbles for 430 m, past Merton College. Tolkien taught here. The
       library is the oldest in daily use.

    7. Continue straight ahead along Bear Lane for 270 m. The pub on the corner has a
       collection of ties.

    8. Turn left down St Aldate's for 100 m to finish at Tom Tower. The bell rings 101 times
       every night.
    """

  wanted = """
    Colleges and Lanes

    Detour: the way along Cornmarket Street is closed.
    Skip the directions in step 1.
    From Carfax Tower:
    - Head east along High Street for 170 m to Turl Street.
    - Turn left into Turl Street and follow it for 120 m to Market Street.
    - Turn left into Market Street and follow it for 170 m to Cornmarket Street.
    - Turn right into Cornmarket Street and follow it for 170 m to Broad Street.
      See the Saxon Tower (step 1).
    Then go on from step 2.

    Detour: the way along Merton Street is closed. Missed: Merton College.
    Skip the directions in steps 6 to 7.
    From the corner of High Street and Queen's Lane:
    - Turn right into High Street and follow it for 241 m to Oriel Street.
    - Turn left into Oriel Street and follow it for 147 m to Bear Lane.
    - Turn right into Bear Lane and follow it for 270 m to St Aldate's.
    Then go on from step 8.

    Total distance: 2,223 m.
    """

  report_text = expect_printed(
    "slip",
    walk,
    "Cornmarket Street between Carfax Tower and Market Street\nMerton Street",
    wanted,
    colleges_map,
  )
  expect report_text.contains("missing leg")
}

test "a slip skips a step that leans on a skipped one, and goes on from a story" with scenarios {
  walk = """
    Start at Market Cross.

    1. Head east along High Street.
    2. The Corn Exchange was paid for by a brewer.
    3. Turn left into Mill Lane and walk 180 m.
    5. Turn right into Dyers Row and walk 260 m to the Town Quay.
    6. Barges left here with flour.
    """

  wanted = """
    Detour: the way along Mill Lane is closed. Missed: the Old Mill.
    Skip the directions in steps 1 to 5.
    From Market Cross:
    - Head east along High Street for 302 m to Fish Street.
      See the Corn Exchange (step 2).
    - Turn left into Fish Street and follow it for 186 m to Dyers Row.
      See St Anne's Church.
    - Turn right into Dyers Row and follow it for 126 m to the Town Quay.
      See the Town Quay (step 5).
    Then go on from step 6.

    Total distance: 614 m.
    """

  _ = expect_printed("slip", walk, "Mill Lane", wanted)
}

test "a slip can leave nothing to walk" with scenarios {
  walk = """
    Mill Walk

    Start at Market Cross.

    1. Head east along High Street for 180 m.
    2. Turn left into Mill Lane and walk 90 m to the Old Mill. Its wheel still turns.
    3. Turn back along Mill Lane for 90 m.
    """

  wanted = """
    Mill Walk

    Detour: the way along Mill Lane is closed. Missed: the Old Mill.
    Skip the directions in steps 2 to 3.
    That's the end of the walk.

    Total distance: 180 m.
    """

  _ = expect_printed("slip", walk, "Mill Lane", wanted)
}

test "no slip is printed if no closure is on the route" with scenarios {
  with_tool(() => {
    write_file("closures", each("", "Wall Walk"))
    expect run_command("slip walk map closures")
      == CommandResult { stderr: "No closure is on the route.\nTotal: 1,150 m.\n" }
  })
}

const numbered_twice = """
  1. Head east along High Street for 180 m.
  2. Turn left into Mill Lane and walk 180 m.
  2. Turn right into Dyers Row and walk 260 m to the Town Quay.
  """

test "slip refuses a step number that's used twice, whatever is closed" with scenarios {
  with_tool(() => {
    steps = each(numbered_twice, numbered_twice.replace("2. Turn right", "2. Rest.\n3. Turn right"))
    write_walk(steps, each("Mill Lane", "Wall Walk"))
    expect run_command("slip walk map closures") == refusal(
      2,
      "walk:5: the step number 2 is used twice, so a slip can't say which step it means",
    )
  })
}

test "slip refuses what revise does, ahead of a number that's used twice" with scenarios {
  (more, closures) = each(
    ("", "Dyers Row\nWall Walk"),
    ("", "Nowhere Lane"),
    ("\n3. Turn left into Castle Hill for 50 m.", "Mill Lane"),
    ("\n3. Wander down Wall Walk for 210 m.", ""),
    ("\n   Step 3: Turn back for 260 m.", "Mill Lane"),
  )
  with_tool(() => {
    write_walk(numbered_twice + more, closures)
    refused = run_command("revise walk map closures")
    expect refused.exit_code != 0 and run_command("slip walk map closures") == refused
  })
}

test "a slip isn't printed if it would lose the words that tell two turnings apart" with scenarios {
  // Both arms of the crescent are on the left, and lead to Top Road. Unless the far end is moved,
  // they're equally long.
  (moved, is_refused) = each((0, true), (60, false))
  crescent = """
    corner a 0 0
    corner b 100 0
    corner near 70 100
    corner far 130 {100 + moved}
    corner east 230 100
    corner south 150 50
    street High Street: a b
    street Twin Crescent: near b far
    street Top Road: near far east
    street Back Lane: near south east
    place Market Cross: a
    place the Pump: near
    place the Gate: east
    """

  steps = """
    1. Head east along High Street for 100 m.
    2. Turn left into Twin Crescent and walk to the Pump. Turn right into Back Lane to the Gate.
    """

  with_tool(() => {
    write_file("map", crescent)
    write_walk(steps, "Back Lane")
    expect run_command("revise walk map closures").exit_code == 0
    outcome = run_command("slip walk map closures")
    expect run_command("slip walk map closures --round {each(10, 100)}").exit_code
      == outcome.exit_code
    if is_refused {
      expect outcome == refusal(
        1,
        "the slip's direction along Twin Crescent from the corner of High Street and Twin Crescent "
          + "could lead two ways, so it wasn't printed; use revise",
      )
    } else {
      expect outcome.stdout.contains(
        "- Turn left into Twin Crescent and follow it for 104 m to Top"
      )
    }
  })
}

const to_the_quay = """
  To the Quay

  Total distance: 0.62 km. Start at Market Cross.

  1. Head east along High Street for 300 m.
  2. Turn left into Fish Street and follow it for 190 m. St Anne's Church has a ship on its spire.
  3. Turn right into Dyers Row and walk 130 m to the Town Quay.
  """

const by_the_quay = "Dyers Row between Fish Street and the Town Quay"

test "a detour's figures are rounded, but not the report's lengths" with scenarios {
  wanted = """
    To the Quay

    Total distance: 0.63 km. Start at Market Cross.

    1. Head east along High Street for 180 m to Mill Lane.
    2. [Detour: the way along Fish Street is closed. Missed: St Anne's Church.]
       Turn left into Mill Lane and follow it for 180 m to Dyers Row.
       [Missed: St Anne's Church.] St Anne's Church has a ship on its spire.
    3. Turn right into Dyers Row and follow it for 140 m.
    4. Go straight on along Dyers Row and walk 130 m to the Town Quay.
    """

  expect expect_printed("revise", "{to_the_quay}\n", "Fish Street", wanted, round: 10) == """
    Closed: Fish Street. A detour of 316 m replaces 306 m.
    Missed: St Anne's Church.
    Total: 630 m.

    """
}

test "a leg that's cut short is rounded, and so is the way back from it" with scenarios {
  wanted = """
    To the Quay

    Total distance: 0.81 km. Start at Market Cross.

    1. Head east along High Street for 300 m.
    2. Turn left into Fish Street and follow it for 90 m to St Anne's Church.
       St Anne's Church has a ship on its spire.
    3. [Detour: the way along Dyers Row is closed.]
       Turn back along Fish Street and follow it for 90 m to High Street.
    4. Turn left into High Street and follow it for 120 m to Wall Walk.
    5. Turn left into Wall Walk and follow it for 210 m to the Town Quay.
    """

  expect expect_printed("revise", "{to_the_quay}\n", by_the_quay, wanted, round: 10)
    .ends_with("Total: 810 m.\n")
}

test "the metres in parentheses are rounded, and the author's own figures aren't" with scenarios {
  walk = """
    Start at Market Cross.

    1. Head east along High Street for 200 yards.
    2. Turn left into Mill Lane and follow it for 175 m.
    3. Turn right into Dyers Row and walk to the Town Quay.
    4. Turn back along Dyers Row for 125 m.
    """

  wanted = walk.replace("yards", "yards (180 m)").replace("Quay", "Quay (260 m)")
  _ = expect_printed("revise", "{walk}\n", "", "{wanted}\n\nTotal distance: 740 m.", round: 10)
}

test "figures can be rounded to an odd number of metres" with scenarios {
  walk = """
    Start at Market Cross.

    1. Head east along High Street to Mill Lane.
    2. Turn left into Mill Lane and walk to Dyers Row.
    """

  wanted = walk.replace("Lane.", "Lane (175 m).").replace("Row.", "Row (175 m).")
  _ = expect_printed("revise", "{walk}\n", "", "{wanted}\n\nTotal distance: 350 m.", round: 25)
}

test "a leg of 190 m goes up to 200 m" with scenarios {
  walk = """
    Total distance: 500 m. Start at Market Cross.

    1. Head east along High Street for 180 m.
    2. Turn left into Mill Lane and follow it for 180 m.
    3. Continue along Bridge Street for 140 m.
    """

  wanted = """
    Total distance: 520 m. Start at Market Cross.

    1. [Detour: the way along High Street and Mill Lane is closed. Missed: the Corn Exchange and the Old Mill.]
       Head north along West Street for 200 m to Dyers Row.
    2. Turn right into Dyers Row and follow it for 180 m to Bridge Street.
    3. Turn left and continue along Bridge Street for 140 m.
    """

  _ = expect_printed("revise", "{walk}\n", "High Street\nMill Lane", wanted, round: 20)
}

test "a figure that's measured afresh reads as it did, if it rounds to the same" with scenarios {
  (figure, now) = each(("180 m", "180 m"), ("0.180 km", "0.180 km"), ("182 m", "180 m"))
  with_tool(() => {
    write_file("walk", example_walk.utf8_lossy().replace_first("180 m", figure))
    outcome = run_command("revise walk map closures --round 10")
    expect outcome.stdout.contains("1. Head east along High Street for {now}. The Corn")
  })
}

test "rounding to 1 m changes nothing" with scenarios {
  command = "{each("revise", "slip")} walk map closures"
  with_tool(() => {
    expect run_command("{command} --round 1") == run_command(command)
  })
}

test "--round only takes whole metres from 1 to 100, and trace doesn't take it" with scenarios {
  value = each("0", "101", "-10", "2.5", "10m", "ten", "99999999999999999999", "")
  command = each(
    "revise walk map closures --round {value}",
    "slip walk map closures --round {value}",
    "trace walk map --round 10",
  )
  with_tool(() => {
    outcome = run_command(command.trim())
    expect (outcome.exit_code, outcome.stdout) == (2, "")
    expect outcome.stderr.lines()[0].contains("--round")
  })
}

test "a leg that would be rounded to the wrong corner stays exact, and is reported" with scenarios {
  walk = """
    Start at Market Cross.

    1. Head east along High Street to Mill Lane.
    2. Turn left into Mill Lane for 200 yards.
    """

  wanted = walk.replace("Lane.", "Lane (175 m).").replace("yards", "yards (180 m)")
  map = example_map.utf8_lossy().replace("mill mill-foot", "mill gate mill-foot")
    + "corner gate 170 193\n"
  expect expect_printed(
    "revise",
    "{walk}\n",
    "",
    "{wanted}\n\nTotal distance: 355 m.",
    map,
    round: 25,
  ) == """
    No closure is on the route.
    Not rounded: the 180 m along Mill Lane from the corner of High Street and Mill Lane, since 175 m could send a visitor wrong.
    Total: 355 m.

    """
}

test "a round figure may be further out than an author's may" with scenarios {
  walk = """
    Start at Market Cross.

    1. Head east along High Street to Mill Lane.
    2. Turn left into Mill Lane and walk to Dyers Row.
    3. Turn right into Dyers Row and walk to Fish Street.
    4. Walk back to Mill Lane.
    """

  // Dyers Row is 136 m each way, and it takes the map to tell that step 4 turns round.
  wanted = """
    Start at Market Cross.

    1. Head east along High Street to Mill Lane (200 m).
    2. Turn left into Mill Lane and walk to Dyers Row (200 m).
    3. Turn right into Dyers Row and walk to Fish Street (100 m).
    4. Walk back to Mill Lane (100 m).

    Total distance: 600 m.
    """

  _ = expect_printed("revise", "{walk}\n", "", wanted, round: 100)

  // The option gives the author's own figures no more room.
  with_tool(() => {
    write_file("walk", wanted)
    write_file("closures", "")
    outcome = run_command("revise walk map closures --round 100")
    expect outcome.exit_code == 1 and outcome == run_command("revise walk map closures")
  })
}

test "a slip's figures are rounded, but not its report's lengths" with scenarios {
  wanted = """
    To the Quay

    Detour: the way along Dyers Row is closed.
    Skip the directions in steps 2 to 3.
    From the corner of High Street and Fish Street:
    - Turn left into Fish Street and follow it for 90 m to St Anne's Church.
      See St Anne's Church (step 2).
    - Turn back along Fish Street and follow it for 90 m to High Street.
    - Turn left into High Street and follow it for 120 m to Wall Walk.
    - Turn left into Wall Walk and follow it for 210 m to the Town Quay.
      See the Town Quay (step 3).
    That's the end of the walk.

    Total distance: 810 m.
    """

  report_text = expect_printed("slip", "{to_the_quay}\n", by_the_quay, wanted, round: 10)
  expect report_text.contains("A detour of 421 m") and report_text.ends_with("Total: 810 m.\n")
}

test "a slip's leg that would be rounded to nothing stays exact, and is reported" with scenarios {
  with_tool(() => {
    write_file(
      "map",
      example_map.utf8_lossy().replace("corner fish-top  300", "corner fish-top  220"),
    )
    outcome = run_command("slip walk map closures --round 100")
    expect outcome.stdout.contains("- Go straight on along High Street and follow it for 41 m to")
    expect outcome.stderr.contains("Not rounded: the 41 m along High Street from the corner of")
  })
}

test "round figures that add up to another route aren't printed" with scenarios {
  // The walk goes 125 m out and back. Each "100 m" is nearest to its own corner, but together they
  // fit a walk that turns at the pump and ends at the inn better.
  street = """
    corner inn -40 0
    corner a 0 0
    corner pump 60 0
    corner gate 125 0
    street High Street: inn a pump gate
    place Market Cross: a
    """

  with_tool(() => {
    write_file("map", street)
    write_walk("1. Head east for 137 yards.\n2. Turn back for 137 yards.")
    command = "{each("revise", "slip")} walk map closures"
    expect run_command("{command} --round 10").exit_code == 0
    outcome = run_command("{command} --round 100")
    expect (outcome.exit_code, outcome.stdout) == (1, "")
    expect outcome.stderr.contains(
      "could be read as another route, so they weren't printed; try a smaller --round"
    )
  })
}

test "a total's two units are one distance just before a parenthesis" with scenarios {
  with_tool(() => {
    write_file("walk", example_walk.utf8_lossy().replace("1.15 km", "1 km and 150 m (20 minutes)"))
    expect run_command("revise walk map closures").stdout
      == example_revised.utf8_lossy().replace("1.144 km", "1.144 km (20 minutes)")
  })
}

const by_dyers_row = """
  1. Head east along High Street for 180 m.
  2. Turn left into Mill Lane and follow it for 180 m.
  3. Turn right into Dyers Row and walk
  """

test "a second figure isn't taken for the length in 'walk 260 m'" with scenarios {
  with_tool(() => {
    opening = "Total distance: 620 m. Start at Market Cross.\n\n"
    write_file("walk", "{opening}{by_dyers_row} 260 m, uphill for 130 m.\n")
    write_file("closures", by_the_quay)
    expect run_command("revise walk map closures").stdout == """
      Total distance: 1,012 m. Start at Market Cross.

      1. Head east along High Street for 180 m.
      2. Turn left into Mill Lane and follow it for 180 m.
      3. Turn right into Dyers Row and follow it for 136 m to Fish Street.
         [Before the detour, this read: Turn right into Dyers Row and walk 260 m, uphill for 130 m.]
      4. [Detour: the way along Dyers Row is closed.]
         Turn right into Fish Street and follow it for 186 m to High Street.
      5. Turn left into High Street and follow it for 120 m to Wall Walk.
      6. Turn left into Wall Walk and follow it for 210 m to the Town Quay.

      """
  })
}

test "'walk 250 m (275 yards)' stays as it was typed" with scenarios {
  steps = "{by_dyers_row} 250 m (275 yards) to the Town Quay.\n\nTotal distance: 610 m."
  expect_revised(steps, "", steps)
}

test "a title doesn't move the start" with scenarios {
  walk = """
    Meet the Merchants of the Corn Exchange

    Start at Market Cross.

    1. Head east along High Street to Mill Lane.
    2. Turn left into Mill Lane and follow it for 180 m.
    3. Turn right into Dyers Row and walk 260 m to the Town Quay.
    """

  wanted = """
    Meet the Merchants of the Corn Exchange

    Detour: the way along High Street is closed.
    Skip the directions in step 1.
    From Market Cross:
    - Head north along West Street for 190 m to Dyers Row.
    - Turn right into Dyers Row and follow it for 180 m to Mill Lane.
    - Turn right into Mill Lane and follow it for 180 m to High Street.
      See the Old Mill.
    - Turn right into High Street and follow it for 91 m to the Corn Exchange.
      See the Corn Exchange.
    - Turn back along High Street and follow it for 91 m to Mill Lane.
    Then go on from step 2.

    Total distance: 1,172 m.
    """

  _ = expect_printed("slip", walk, first_block, wanted)
}

const first_block = "High Street between Market Cross and the Corn Exchange"

test "a story that comes before the start doesn't bring a detour ahead of it" with scenarios {
  opening = "1. Start your day with coffee at the Corn Exchange. Start at Market Cross.\n"
  with_tool(() => {
    write_file("walk", "{opening}   Head east along High Street to Mill Lane.\n")
    write_file("closures", first_block)
    expect run_command("revise walk map closures").stdout.starts_with("{opening}   [Detour: ")
  })
}

test "three returns in a row keep their side trip" with scenarios {
  expect_traced(
    """
      1. Head east along High Street to Fish Street.
      2. Return along High Street.
      3. Return along High Street.
      4. Return along High Street for 120 m to Mill Lane.
      """,
    """
      From Market Cross, 662 m on the map:
      Step  Street       Metres  To
         1  High Street     302  the corner of High Street and Fish Street
         2  High Street     120  the corner of High Street and Mill Lane
         3  High Street     120  the corner of High Street and Fish Street
         4  High Street     120  the corner of High Street and Mill Lane
      """,
  )
}

test "a turn comes beyond the street that's passed first" with scenarios {
  walk = """
    Total distance: 620 m. Start at Market Cross.

    1. Head east along High Street.
    2. Pass Mill Lane and take the next left. Follow it to Dyers Row.
    3. Turn right into Dyers Row and walk to the Town Quay.
    """

  wanted = """
    Detour: the way along Fish Street is closed. Missed: St Anne's Church.
    Skip the directions in steps 1 to 3.
    From Market Cross:
    - Head east along High Street for 182 m to Mill Lane.
      See the Corn Exchange.
    - Turn left into Mill Lane and follow it for 180 m to Dyers Row.
      See the Old Mill.
    - Turn right into Dyers Row and follow it for 262 m to the Town Quay.
      See the Town Quay (step 3).
    That's the end of the walk.

    Total distance: 624 m.
    """

  _ = expect_printed("slip", walk, "Fish Street", wanted)
}

test "a turn at the end of a street comes where it goes no further" with scenarios {
  walk = """
    Start at Market Cross.

    1. Head east along High Street.
    2. At the end of High Street, turn left and walk to Dyers Row.
    """

  wanted = """
    Detour: the way along Wall Walk is closed.
    Skip the directions in steps 1 to 2.
    From Market Cross:
    - Head east along High Street for 302 m to Fish Street.
      See the Corn Exchange.
    - Turn left into Fish Street and follow it for 186 m to Dyers Row.
      See St Anne's Church.
    - Turn right into Dyers Row and follow it for 126 m to the Town Quay.
      See the Town Quay.
    That's the end of the walk.

    Total distance: 614 m.
    """

  _ = expect_printed("slip", walk, "Wall Walk", wanted)
}

const up_fish_street = "3. Turn right into Dyers Row and walk 130 m to the Town Quay."
const before_mill_lane = "High Street between the Corn Exchange and Mill Lane"

test "a slip that ends at the very corner skips 'At the second junction'" with scenarios {
  walk = """
    Start at Market Cross.

    1. Head east along High Street for 300 m.
    2. At the second junction, turn left and walk 190 m.
    {up_fish_street}
    """

  wanted = """
    Detour: the way along High Street is closed.
    Skip the directions in steps 1 to 2.
    From Market Cross:
    - Head east along High Street for 91 m to the Corn Exchange.
      See the Corn Exchange.
    - Turn back along High Street and follow it for 91 m to West Street.
    - Turn right into West Street and follow it for 190 m to Dyers Row.
    - Turn right into Dyers Row and follow it for 180 m to Mill Lane.
    - Turn right into Mill Lane and follow it for 180 m to High Street.
      See the Old Mill.
    - Turn left into High Street and follow it for 120 m to Fish Street.
    - Turn left into Fish Street and follow it for 186 m to Dyers Row.
      See St Anne's Church.
    Then go on from step 3.

    Total distance: 1,168 m.
    """

  _ = expect_printed("slip", walk, before_mill_lane, wanted)
}

test "a count or a street to pass isn't left after a detour" with scenarios {
  (turn, wanted) = each(
    ("Turn left into the second street and walk 190 m.", "Turn left and walk 190 m."),
    (
      "Pass Mill Lane and take the next left for 190 m.",
      "Turn left into Fish Street and follow it for 186 m to Dyers Row.\n"
        + "   [Before the detour, this read: Pass Mill Lane and take the next left for 190 m.]",
    ),
  )

  with_tool(() => {
    write_walk("1. Head east along High Street.\n2. {turn}\n{up_fish_street}", before_mill_lane)
    expect run_command("revise walk map closures").stdout
      .contains("120 m to Fish Street.\n7. {wanted}\n8. Turn right")
  })
}

const over_the_crossroads = """
  1. Head east along High Street for 180 m.
  2. Go straight on at the crossroads.
  3. Follow High Street for 240 m to Wall Walk.
  4. Turn left into Wall Walk and walk 210 m to the Town Quay.
  """

const after_mill_lane = "High Street between Mill Lane and Fish Street"

test "a bare 'straight on' isn't left to point into the closed block" with scenarios {
  expect_revised(over_the_crossroads, after_mill_lane, """
    1. Head east along High Street for 182 m.
    2. [Detour: the way along High Street is closed.]
       Turn left into Mill Lane and follow it for 180 m to Dyers Row.
    3. Turn right into Dyers Row and follow it for 136 m to Fish Street.
    4. Turn right into Fish Street and follow it for 186 m to High Street.
    5. Turn left into High Street and follow it for 120 m to Wall Walk.
       [Before the detour, this read: Go straight on at the crossroads.]
    6. Turn left into Wall Walk and walk 210 m to the Town Quay.

    Total distance: 1,014 m.
    """)
}

test "a slip skips a bare 'straight on' with its leg" with scenarios {
  with_tool(() => {
    write_walk(over_the_crossroads, after_mill_lane)
    expect run_command("slip walk map closures").stdout.contains("directions in steps 2 to 3.")
  })
}

test "a bare 'straight on' is corrected where a detour rejoins" with scenarios {
  steps = """
    1. Head east along High Street for 180 m.
    2. Turn left into Mill Lane and follow it for 180 m.
    3. At the crossroads, go straight on. Follow Bridge Street for 140 m to Castle Hill.
    """

  with_tool(() => {
    write_walk(steps, "Mill Lane")
    expect run_command("revise walk map closures").stdout.contains(
      "\n5. At the crossroads, turn right. Follow Bridge Street for 140 m to Castle Hill."
    )
  })
}
