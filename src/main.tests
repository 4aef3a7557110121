// These tests run the real main on a simulated machine. Here are the helpers, and the tests of the
// commands as a whole. end_to_end/ has the tests of each rule, by subject.
import server/scenarios { CommandResult, run_command, write_file }
import ./end_to_end/wexcombe { example_closures, example_map, example_revised, example_walk }

pub fn with_tool(scene: fn()) {
  scenarios.run(main, autostart: false, () => {
    write_file("walk", example_walk)
    write_file("map", example_map)
    write_file("closures", example_closures)
    scene()
  })
}

pub fn refusal(exit_code: u8, message: Str) -> CommandResult {
  CommandResult { exit_code, stderr: "detour: {message}\n" }
}

// The steps begin on line 3.
pub fn from_market_cross(steps: Str) -> Text { "Start at Market Cross.\n\n{steps}\n" }

// Writes a walk from Market Cross, and what's closed.
pub fn write_walk(steps: Str, closures: Str = "") {
  write_file("walk", from_market_cross(steps))
  write_file("closures", closures)
}

// Runs "revise" or "slip", which has to print these lines. Returns its report.
pub fn expect_printed(
  command: Str,
  walk: Str,
  closures: Str,
  wanted: Str,
  map: [u8] = example_map,
  round: Int? = none,
) -> Text {
  var report_text = ""
  option = round.map(metres => " --round {metres}") else ""
  with_tool(() => {
    write_file("walk", walk)
    write_file("map", map)
    write_file("closures", closures)
    outcome = run_command("{command} walk map closures{option}")
    expect (outcome.exit_code, outcome.stdout) == (0, "{wanted}\n")
    report_text = outcome.stderr
  })

  report_text
}

// The same for "revise" and the steps of a walk from Market Cross.
pub fn expect_revised(steps: Str, closures: Str, revised: Str) {
  _ = expect_printed(
    "revise",
    from_market_cross(steps),
    closures,
    "Start at Market Cross.\n\n{revised}",
  )
}

// All three commands refuse a walk from Market Cross, whatever is closed. `opening` begins its
// first line.
pub fn expect_refused(steps: Str, wanted: CommandResult, opening: Str = "") {
  with_tool(() => {
    write_file("walk", opening + from_market_cross(steps))
    expect run_command("trace walk map") == wanted
    for closures in ["", "Ford Lane", "Mill Lane", "Dyers Row"] {
      write_file("closures", closures)
      expect run_command("revise walk map closures") == wanted
      expect run_command("slip walk map closures") == wanted
    }
  })
}

pub fn expect_traced(steps: Str, legs: Str) {
  with_tool(() => {
    write_walk(steps)
    expect run_command("trace walk map") == CommandResult { stdout: "{legs}\n" }
  })
}

test "trace lists the legs" with scenarios {
  with_tool(() => {
    expect run_command("trace walk map") == CommandResult {
      stdout: """
        From Market Cross, 1,152 m on the map:
        Step  Street         Metres  To
           1  High Street       182  the corner of High Street and Mill Lane
           2  Mill Lane         180  the corner of Mill Lane and Dyers Row
           3  Dyers Row         262  the Town Quay
           4  Dyers Row         262  the corner of Mill Lane and Dyers Row
           4  Bridge Street     140  the corner of Bridge Street and Castle Hill
           5  Castle Hill       126  Wexcombe Castle

        """,
    }
  })
}

test "revise prints the walk, and reports to the author" with scenarios {
  with_tool(() => {
    expect run_command("revise walk map closures") == CommandResult {
      stdout: example_revised.utf8_lossy(),
      stderr: """
        Closed: Mill Lane. A detour of 306 m replaces 316 m.
        Missed: the Old Mill.
        Check step 4: its words were written for a stretch that's now only partly walked.
        Total: 1,144 m.

        """,
    }
  })
}

test "a walk that needs no change comes out as it went in" with scenarios {
  with_tool(() => {
    walk = each(example_walk, example_revised).utf8_lossy().replace("\n", each("\n", "\r\n"))
    write_file("walk", each("", "\u{feff}") + walk)
    write_file("closures", "West Street\r\n")
    expect run_command("revise walk map closures").stdout == walk
  })
}

test "a fault in a file is reported with the file's name and line" with scenarios {
  with_tool(() => {
    expect run_command("trace x map") == refusal(2, "x: no such file or folder")
    write_file("bad", "\ncorner a 0")
    expect run_command("trace walk bad") == refusal(2, "bad:2: expected: corner LABEL EAST NORTH")
    expect run_command("trace bad map")
      == refusal(2, "bad: no line begins with a step number, such as 1.")

    write_file("lost", "Start at Market Cross.\n1. Follow Mill Lane for 50 m.")
    expect run_command("trace lost map") == refusal(
      1,
      "lost:2: can't follow step 1: there's no such way along Mill Lane from Market Cross",
    )
  })
}

test "a map can give its corners in degrees" with scenarios {
  map = """
    corner a 51.7520N 1.2577W
    corner b 51.7520N 1.2548W
    corner c 51.7529N 1.2548W
    corner d 51.7529N 1.2577W
    street Long Street: a b
    street Church Lane: b c
    street Back Lane: d c
    street Well Lane: a d
    place the Clock Tower: a
    sight the Abbey: c
    """

  walk = """
    Start at the Clock Tower.

    1. Head east along Long Street for 200 m.
    2. Turn left into Church Lane and walk 100 m to the Abbey. Its bells are old.
    """

  wanted = """
    Start at the Clock Tower.

    1. [Detour: the way along Long Street is closed.]
       Head north along Well Lane for 100 m to Back Lane.
    2. Turn right into Back Lane and follow it for 200 m to the Abbey.
       Its bells are old.

    Total distance: 300 m.
    """

  _ = expect_printed("revise", "{walk}\n", "Long Street", wanted, map)
}

table Fragment | text: Str {
  turn_left    | " Turn left "
  then_right   | ", then right into "
  follow       | " and follow "
  back         | " turn back "
  street       | " Mill Lane "
  to_street    | " to Dyers Row "
  sight        | " the Old Mill "
  after        | " After 90 m, "
  figure       | " 90 m"
  stop         | ". "
  step         | "\n3. "
  reference    | " step 2"
  paragraph    | "\n\n"
  opening      | "["
  closing      | "]"
  dash         | "—"
  digits       | "99999999999999999999"
}

// Puts each fragment in at a place, in place of a few bytes.
fn damaged(text: [u8], harms: [(u16, Fragment, u8)]) -> List<u8> {
  var bytes = copy text
  for (position, fragment, removed) in harms.first_items(3) {
    at = Int(position) % bytes.size
    bytes = concat([bytes[..at], fragment.text, bytes[min(at + Int(removed) % 16, bytes.size)..]])
  }

  bytes
}

test "a damaged file is revised or refused, and never crashes the program" (
  walk_harms: List<(u16, Fragment, u8)>,
  harms_map: Bool,
  street: u8,
) with scenarios {
  set_time_limit(120s)
  closures = ["Mill Lane", "High Street", "Bridge Street", "Dyers Row between Fish Street and quay"]
  with_tool(() => {
    write_file("closures", closures[Int(street) % closures.size])
    if harms_map {
      write_file("map", damaged(example_map, walk_harms))
    } else {
      write_file("walk", damaged(example_walk, walk_harms))
    }

    outcome = run_command("revise walk map closures")
    expect outcome.exit_code <= 2 and outcome.stdout.is_empty() == (outcome.exit_code != 0)

    note = run_command("slip walk map closures")
    if outcome.exit_code != 0 {
      expect note == outcome
    } else {
      has_repeat = note.stderr.contains("is used twice")
      expect note.exit_code == if has_repeat { 2 } else { 0 }
      expect note.stdout.is_empty() == (has_repeat or outcome.stderr.contains("No closure"))
    }
  })
}
