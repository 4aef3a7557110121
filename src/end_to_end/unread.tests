// Directions that aren't understood, and the stories that mustn't be taken for them.
import server/scenarios { CommandResult, run_command, write_file }
import ../main { expect_refused, expect_revised, refusal, with_tool, write_walk }
import ../streets { StreetMap }
import ../town
import ./wexcombe { to_dyers_row, to_the_mill }

fn not_understood(line: Int, sentence: Str) -> CommandResult {
  advice = "reword it as a plain order or, if it's a story, put it in [square brackets]"
  refusal(1, "walk:{line}: \"{sentence}\" looks like a direction, but wasn't understood; {advice}")
}

test "a last direction that isn't understood stops the walk" with scenarios {
  last = each(
    "Make your way along Dyers Row for 260 m to the Town Quay.",
    "Turning right, follow Dyers Row for 260 m to the Town Quay.",
    "Wander along Dyers Row to the Town Quay.",
  )
  expect_refused(
    "{to_dyers_row}\n3. {last}",
    not_understood(5, last),
    opening: "Total distance: 620 m. ",
  )
}

test "the unread end of a direction stops the walk" with scenarios {
  expect_refused(
    "1. Head east along High Street for 180 m,\n   then north along Mill Lane for 180 m.",
    not_understood(
      3,
      "Head east along High Street for 180 m, then north along Mill Lane for 180 m.",
    ),
  )
}

test "a side trip that isn't understood stops the walk" with scenarios {
  trip = "Wander up Mill Lane for 90 m to the Old Mill, and come back the same way."
  expect_refused(
    "1. Head east along High Street for 180 m.\n2. {trip}\n3. Continue along High Street for 120 m.",
    not_understood(4, trip),
    opening: "Total distance: 480 m. ",
  )
}

test "a last leg that's told as a story isn't taken for the total" with scenarios {
  last = "The route goes up Mill Lane for 180 m."
  expect_refused("1. Head east along High Street for 180 m.\n2. {last}", not_understood(4, last))
}

test "a direction that isn't understood is blamed for the steps that then don't fit"
    with scenarios {
  onward = "Turn right into Dyers Row for 260 m."
  (before, sentence, after) = each(
    ("", "Make your way up Mill Lane for 180 m.", onward),
    ("", "Return north along Mill Lane for 180 m.", onward),
    ("Turn left. ", "Make your way up Mill Lane for 180 m.", onward),
    ("Turn left into Mill Lane. ", "Wander along Dyers Row for 260 m.", "Have tea."),
    ("Turn left into Mill Lane. ", "Wander along Dyers Row to the Town Quay.", "Have tea."),
    ("", "Turn left and walk 180 m, then east along Dyers Row for 260 m.", "Have tea."),
    ("", "Turn left into Mill Lane for 180 m, then along Dyers Row to the Town Quay.", "Have tea."),
  )
  steps = "1. Head east along High Street for 180 m.\n2. {before}{sentence}\n3. {after}"
  expect_refused(steps, not_understood(4, sentence))
}

test "a walk with another fault is still refused for that fault" with scenarios {
  ending = each(
    "Return south along Mill Lane for 90 m.",
    "Carts rolled up Mill Lane to the Old Mill.",
    "This 270 m walk has led you up Mill Lane.",
  )
  no_way = "can't follow step 1: there's no such way along High Street from Market Cross"
  (right, wrong, expected) = each(
    ("east", "west", refusal(1, "walk:3: {no_way}")),
    ("High", "Hihg", refusal(2, "walk:3: Hihg Street isn't a street on the map")),
  )

  with_tool(() => {
    write_walk("{to_the_mill}\n3. {ending}")
    expect run_command("trace walk map").exit_code == 0
    write_walk("{to_the_mill.replace(right, wrong)}\n3. {ending}")
    expect run_command("trace walk map") == expected
  })
}

// Ways to word a leg. The reader knows the first two, and must never pass over the others.
table Phrasing | text: Str {
  plain        | "TURN along STREET for FAR"
  with_a_view  | "TURN along STREET for FAR, with a view down North Road"
  make_way     | "make your way LINK STREET for FAR"
  far_first    | "wander FAR LINK the STREET"
  point        | "POINT LINK STREET for FAR"
  facing       | "facing POINT, follow STREET for FAR"
  now          | "now amble LINK STREET for FAR"
  yards        | "it's YARDS LINK **STREET**"
}

table Link | word: Str {
  along    | "along"
  up       | "up"
  down     | "down"
  into     | "into"
  onto     | "onto"
}

table Joint | text: Str {
  step      | ".\nSTEP. "
  sentence  | ". "
  story     | ". It is very old.\nSTEP. "
  clause    | ", then "
}

data Manner { phrasing: Phrasing?, link: Link, joint: Joint }

// A walk in the test town with a leg for each block. It begins with a plain order.
fn in_manners(map: StreetMap, route: [streets.Move], manners: [Manner]) -> Text {
  var text = "1. Head east along High Street for 100 m", step = 1
  for at in 1..route.size {
    (manner, move) = (manners[at - 1], route[at])
    if manner.joint.text.contains("STEP") { step += 1 }
    leg = (manner.phrasing else :plain).text
      .replace("TURN", map.turn(route[at - 1], move).phrase)
      .replace("POINT", map.heading(move).compass().word)
      .replace("LINK", manner.link.word)
      .replace("STREET", map.streets[move.street].name)
      .replace("FAR", "{move.metres} m")
      .replace("YARDS", "{move.metres * 11 / 10} yards")
    text.add(manner.joint.text.replace("STEP", "{step}"))
    text.add(if manner.joint == :clause { leg } else { leg[..1].upper_ascii() + leg[1..] })
  }

  text + "."
}

test "a walk is printed with every leg that its author wrote, or not at all" (
  turns: List<u8>,
  manners: [Manner; 3],
) with scenarios {
  set_time_limit(120s)
  map = town.map()
  route = town.wander(map, turns.first_items(3))
  is_plain = manners[..route.size - 1].all(manner => manner.phrasing is none | some(:plain))
  steps = in_manners(map, route, manners)

  // After "then", the "follow" is read as an order, and only the compass point is skipped.
  skips_point = steps.contains("then facing")
  with_tool(() => {
    write_file("map", town.map_text)
    write_walk(steps)
    (traced, revised) = (run_command("trace walk map"), run_command("revise walk map closures"))
    if is_plain or traced.exit_code == 0 or revised.exit_code == 0 {
      expect traced.stdout.starts_with("From Market Cross, {streets.length(route)} m on the map")
      expect traced.stdout.ends_with("{map.describe(route[route.size - 1].to)}\n")
        or (skips_point and revised.stderr.contains("a compass point that wasn't taken"))
      expect revised.stdout.ends_with("Total distance: {streets.length(route)} m.\n")
    } else {
      expect (traced.exit_code, traced.stdout) == (1, "") and revised == traced
      expect traced.stderr.contains("wasn't understood")
        or (skips_point and traced.stderr.contains("can't follow step"))
    }
  })
}

test "a leg that only skips a compass point is warned of, or refused for its route" with scenarios {
  with_tool(() => {
    write_walk("{to_the_mill.trim_suffix(".")}, then facing south, follow Mill Lane for 90 m.")
    outcome = run_command("revise walk map closures")
    expect outcome.exit_code == 0 and outcome.stderr.contains("a compass point that wasn't taken")

    write_file("map", town.map_text)
    write_walk(
      "1. Head east for 100 m. Turn left for 100 m, then facing east, follow Middle Row for 100 m."
    )
    expect run_command("trace walk map").stderr.contains("two routes fit the directions")
  })
}

test "views, stories and notes don't stop the walk" with scenarios {
  steps = """
    1. Head east along High Street for 180 m, with a view down Mill Lane.
       Carts once rolled up Mill Lane to the Old Mill.
    2. Turn left into Mill Lane and walk 180 m to Dyers Row.
    3. Turn right into Dyers Row and walk 260 m to the Town Quay. Dyers Row is 440 m long.
       Wool came along Dyers Row to the Town Quay. [The tea room is 50 m along Wall Walk.]

    Total distance: 620 m.
    """

  expect_revised(steps, "Ford Lane", steps)
}

test "a story that a detour leaves after the last direction doesn't stop the walk" with scenarios {
  expect_revised(
    """
      1. Head east along High Street for 300 m. Pilgrims came up Fish Street to St Anne's Church.
      2. Turn left into Fish Street for 90 m.
      3. Turn back along Fish Street for 90 m.
      """,
    "Fish Street",
    """
      1. Head east along High Street for 302 m. Pilgrims came up Fish Street to St Anne's Church.
         [Detour: the way along Fish Street is closed. Missed: St Anne's Church.]

      Total distance: 302 m.
      """,
  )
}
