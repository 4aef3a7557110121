// The option --round.
import server/scenarios { run_command, write_file }
import ../main { expect_printed, with_tool, write_walk }
import ./wexcombe { by_the_quay, example_map, example_walk }

const to_the_quay = """
  To the Quay

  Total distance: 0.62 km. Start at Market Cross.

  1. Head east along High Street for 300 m.
  2. Turn left into Fish Street and follow it for 190 m. St Anne's Church has a ship on its spire.
  3. Turn right into Dyers Row and walk 130 m to the Town Quay.
  """

test "a detour's figures are rounded, but not the report's lengths" with scenarios {
  wanted = """
    To the Quay

    Total distance: 0.63 km. Start at Market Cross.

    1. Head east along High Street for 180 m to Mill Lane.
    2. [Detour: the way along Fish Street is closed. Missed: St Anne's Church.]
       Turn left into Mill Lane and follow it for 180 m to Dyers Row.
       [Missed: St Anne's Church.] St Anne's Church has a ship on its spire.
    3. Turn right into Dyers Row and follow it for 140 m.
    4. Go straight on along Dyers Row and walk 130 m to the Town Quay.
    """

  expect expect_printed("revise", "{to_the_quay}\n", "Fish Street", wanted, round: 10) == """
    Closed: Fish Street. A detour of 316 m replaces 306 m.
    Missed: St Anne's Church.
    Total: 630 m.

    """
}

test "a leg that's cut short is rounded, and so is the way back from it" with scenarios {
  wanted = """
    To the Quay

    Total distance: 0.81 km. Start at Market Cross.

    1. Head east along High Street for 300 m.
    2. Turn left into Fish Street and follow it for 90 m to St Anne's Church.
       St Anne's Church has a ship on its spire.
    3. [Detour: the way along Dyers Row is closed.]
       Turn back along Fish Street and follow it for 90 m to High Street.
    4. Turn left into High Street and follow it for 120 m to Wall Walk.
    5. Turn left into Wall Walk and follow it for 210 m to the Town Quay.
    """

  expect expect_printed("revise", "{to_the_quay}\n", by_the_quay, wanted, round: 10)
    .ends_with("Total: 810 m.\n")
}

test "the metres in parentheses are rounded, and the author's own figures aren't" with scenarios {
  walk = """
    Start at Market Cross.

    1. Head east along High Street for 200 yards.
    2. Turn left into Mill Lane and follow it for 175 m.
    3. Turn right into Dyers Row and walk to the Town Quay.
    4. Turn back along Dyers Row for 125 m.
    """

  wanted = walk.replace("yards", "yards (180 m)").replace("Quay", "Quay (260 m)")
  _ = expect_printed("revise", "{walk}\n", "", "{wanted}\n\nTotal distance: 740 m.", round: 10)
}

test "figures can be rounded to an odd number of metres" with scenarios {
  walk = """
    Start at Market Cross.

    1. Head east along High Street to Mill Lane.
    2. Turn left into Mill Lane and walk to Dyers Row.
    """

  wanted = walk.replace("Lane.", "Lane (175 m).").replace("Row.", "Row (175 m).")
  _ = expect_printed("revise", "{walk}\n", "", "{wanted}\n\nTotal distance: 350 m.", round: 25)
}

test "a leg of 190 m goes up to 200 m" with scenarios {
  walk = """
    Total distance: 500 m. Start at Market Cross.

    1. Head east along High Street for 180 m.
    2. Turn left into Mill Lane and follow it for 180 m.
    3. Continue along Bridge Street for 140 m.
    """

  wanted = """
    Total distance: 520 m. Start at Market Cross.

    1. [Detour: the way along High Street and Mill Lane is closed. Missed: the Corn Exchange and the Old Mill.]
       Head north along West Street for 200 m to Dyers Row.
    2. Turn right into Dyers Row and follow it for 180 m to Bridge Street.
    3. Turn left and continue along Bridge Street for 140 m.
    """

  _ = expect_printed("revise", "{walk}\n", "High Street\nMill Lane", wanted, round: 20)
}

test "a figure that's measured afresh reads as it did, if it rounds to the same" with scenarios {
  (figure, now) = each(("180 m", "180 m"), ("0.180 km", "0.180 km"), ("182 m", "180 m"))
  with_tool(() => {
    write_file("walk", example_walk.utf8_lossy().replace_first("180 m", figure))
    outcome = run_command("revise walk map closures --round 10")
    expect outcome.stdout.contains("1. Head east along High Street for {now}. The Corn")
  })
}

test "rounding to 1 m changes nothing" with scenarios {
  command = "{each("revise", "slip")} walk map closures"
  with_tool(() => {
    expect run_command("{command} --round 1") == run_command(command)
  })
}

test "--round only takes whole metres from 1 to 100, and trace doesn't take it" with scenarios {
  value = each("0", "101", "-10", "2.5", "10m", "ten", "99999999999999999999", "")
  command = each(
    "revise walk map closures --round {value}",
    "slip walk map closures --round {value}",
    "trace walk map --round 10",
  )
  with_tool(() => {
    outcome = run_command(command.trim())
    expect (outcome.exit_code, outcome.stdout) == (2, "")
    expect outcome.stderr.lines()[0].contains("--round")
  })
}

test "a leg that would be rounded to the wrong corner stays exact, and is reported" with scenarios {
  walk = """
    Start at Market Cross.

    1. Head east along High Street to Mill Lane.
    2. Turn left into Mill Lane for 200 yards.
    """

  wanted = walk.replace("Lane.", "Lane (175 m).").replace("yards", "yards (180 m)")
  map = example_map.utf8_lossy().replace("mill mill-foot", "mill gate mill-foot")
    + "corner gate 170 193\n"
  expect expect_printed(
    "revise",
    "{walk}\n",
    "",
    "{wanted}\n\nTotal distance: 355 m.",
    map,
    round: 25,
  ) == """
    No closure is on the route.
    Not rounded: the 180 m along Mill Lane from the corner of High Street and Mill Lane, since 175 m could send a visitor wrong.
    Total: 355 m.

    """
}

test "a round figure may be further out than an author's may" with scenarios {
  walk = """
    Start at Market Cross.

    1. Head east along High Street to Mill Lane.
    2. Turn left into Mill Lane and walk to Dyers Row.
    3. Turn right into Dyers Row and walk to Fish Street.
    4. Walk back to Mill Lane.
    """

  // Dyers Row is 136 m each way, and it takes the map to tell that step 4 turns round.
  wanted = """
    Start at Market Cross.

    1. Head east along High Street to Mill Lane (200 m).
    2. Turn left into Mill Lane and walk to Dyers Row (200 m).
    3. Turn right into Dyers Row and walk to Fish Street (100 m).
    4. Walk back to Mill Lane (100 m).

    Total distance: 600 m.
    """

  _ = expect_printed("revise", "{walk}\n", "", wanted, round: 100)

  // The option gives the author's own figures no more room.
  with_tool(() => {
    write_file("walk", wanted)
    write_file("closures", "")
    outcome = run_command("revise walk map closures --round 100")
    expect outcome.exit_code == 1 and outcome == run_command("revise walk map closures")
  })
}

test "a slip's figures are rounded, but not its report's lengths" with scenarios {
  wanted = """
    To the Quay

    Detour: the way along Dyers Row is closed.
    Skip the directions in steps 2 to 3.
    From the corner of High Street and Fish Street:
    - Turn left into Fish Street and follow it for 90 m to St Anne's Church.
      See St Anne's Church (step 2).
    - Turn back along Fish Street and follow it for 90 m to High Street.
    - Turn left into High Street and follow it for 120 m to Wall Walk.
    - Turn left into Wall Walk and follow it for 210 m to the Town Quay.
      See the Town Quay (step 3).
    That's the end of the walk.

    Total distance: 810 m.
    """

  report_text = expect_printed("slip", "{to_the_quay}\n", by_the_quay, wanted, round: 10)
  expect report_text.contains("A detour of 421 m") and report_text.ends_with("Total: 810 m.\n")
}

test "a slip's leg that would be rounded to nothing stays exact, and is reported" with scenarios {
  with_tool(() => {
    write_file(
      "map",
      example_map.utf8_lossy().replace("corner fish-top  300", "corner fish-top  220"),
    )
    outcome = run_command("slip walk map closures --round 100")
    expect outcome.stdout.contains("- Go straight on along High Street and follow it for 41 m to")
    expect outcome.stderr.contains("Not rounded: the 41 m along High Street from the corner of")
  })
}

test "round figures that add up to another route aren't printed" with scenarios {
  // The walk goes 125 m out and back. Each "100 m" is nearest to its own corner, but together they
  // fit a walk that turns at the pump and ends at the inn better.
  street = """
    corner inn -40 0
    corner a 0 0
    corner pump 60 0
    corner gate 125 0
    street High Street: inn a pump gate
    place Market Cross: a
    """

  with_tool(() => {
    write_file("map", street)
    write_walk("1. Head east for 137 yards.\n2. Turn back for 137 yards.")
    command = "{each("revise", "slip")} walk map closures"
    expect run_command("{command} --round 10").exit_code == 0
    outcome = run_command("{command} --round 100")
    expect (outcome.exit_code, outcome.stdout) == (1, "")
    expect outcome.stderr.contains(
      "could be read as another route, so they weren't printed; try a smaller --round"
    )
  })
}
