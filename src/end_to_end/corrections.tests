// What becomes of the author's directions at a detour, and the proofreading of the result.
import server/scenarios { run_command, write_file }
import ../main { expect_revised, with_tool, write_walk }
import ./wexcombe { to_dyers_row }

test "a plain last direction is corrected after a detour" with scenarios {
  expect_revised(
    "{to_dyers_row}\n3. Turn right into Dyers Row and follow it for 260 m to the Town Quay.",
    "Mill Lane",
    """
      1. Head east along High Street for 182 m.
      2. [Detour: the way along Mill Lane is closed. Missed: the Old Mill.]
         Go straight on along High Street and follow it for 120 m to Fish Street.
      3. Turn left into Fish Street and follow it for 186 m to Dyers Row.
      4. Turn right into Dyers Row and follow it for 126 m to the Town Quay.

      Total distance: 614 m.
      """,
  )
}

test "a leg in two steps is replaced as a whole" with scenarios {
  steps = """
    1. Head east along High Street for 180 m, then turn left into Mill Lane.
    2. Follow Mill Lane for 180 m to Dyers Row.
    3. Turn right into Dyers Row and walk 260 m to the Town Quay.
    """

  expect_revised(
    steps,
    "Mill Lane",
    """
      1. Head east along High Street for 182 m.
      2. [Detour: the way along Mill Lane is closed. Missed: the Old Mill.]
         Go straight on along High Street and follow it for 120 m to Fish Street.
      3. Turn left into Fish Street and follow it for 186 m to Dyers Row.
      4. Turn right into Dyers Row and follow it for 126 m to the Town Quay.

      Total distance: 614 m.
      """,
  )
}

test "each part of a leg is corrected in its own step" with scenarios {
  steps = """
    1. Head east along High Street for 300 m.
    2. Turn left into Fish Street and walk 190 m.
    3. Turn left into Dyers Row and walk 140 m.
    4. Turn right into Bridge Street.
    5. Follow Bridge Street for 70 m to the Packhorse Bridge.
    """

  expect_revised(
    steps,
    "Dyers Row between Mill Lane and Fish Street\nFish Street",
    """
      1. Head east along High Street for 182 m to Mill Lane.
      2. [Detour: the way along Fish Street and Dyers Row is closed. Missed: St Anne's Church.]
         Turn left into Mill Lane and follow it for 180 m to Bridge Street.
      3. Go straight on into Bridge Street.
      4. Follow Bridge Street for 70 m to the Packhorse Bridge.

      Total distance: 432 m.
      """,
  )
}

test "no word of the old turn is left where a detour arrives by another way" with scenarios {
  step = each(
    "Continue along Dyers Row, turning right, for 260 m.",
    "At the junction, turning right, follow Dyers Row east for 260 m.",
    "On your right, take Dyers Row for 260 m.",
  )
  with_tool(() => {
    write_walk("{to_dyers_row}\n3. {step}", "Mill Lane\nFish Street")
    fresh = "5. Go straight on along Dyers Row and follow it for 262 m to the Town Quay."
    quote = if step.contains("your") { "\n   [Before the detour, this read: {step}]" } else { "" }
    expect run_command("revise walk map closures").stdout
      .ends_with("{fresh}{quote}\n\nTotal distance: 814 m.\n")
  })
}

test "a text that fails its proofreading isn't printed" with scenarios {
  with_tool(() => {
    // Both arms of the crescent are on the left, and are equally long.
    write_file(
      "map",
      """
        corner a 0 0
        corner b 100 0
        corner c 200 0
        corner near 140 50
        corner far 160 50
        street High Street: a b c
        street Twin Crescent: b near c far b
        place Market Cross: a
        """,
    )

    write_walk("1. Follow High Street for 200 m.", "High Street between b and c")
    outcome = run_command("revise walk map closures")
    expect (outcome.exit_code, outcome.stdout) == (1, "")
    expect outcome.stderr.starts_with("detour: the revised steps could be read as another route")
    expect run_command("slip walk map closures") == outcome
  })
}
