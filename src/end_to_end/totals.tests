// Which figure is the total, and how it is updated.
import server/scenarios { CommandResult, run_command, write_file }
import ../main { expect_printed, expect_revised, with_tool }
import ./wexcombe { example_revised, example_walk, to_dyers_row }

test "a story's figure isn't changed to the walk's total" with scenarios {
  story = each(
    "The station is a 400 m walk from here.",
    "Barges took a route of 300 m to the sea lock.",
    "The quay wall has a total length of 90 m.",
  )
  steps = "{to_dyers_row} {story}\n\nTotal distance: 360 m."
  expect_revised(steps, "", steps)
}

test "a total in two units stays as written if it's still right" with scenarios {
  walk = """
    Total distance: 1 km 60 m. Start at Market Cross.

    1. Head east along High Street for 180 m. The miller lived at number
       7. Turn left into Mill Lane and walk 180 m to Dyers Row.
    2. Turn right into Dyers Row and walk 260 m to the Town Quay. Look for:
       1. A crane.
       2. A capstan.
    3. Turn back along Dyers Row for 440 m.

    """

  with_tool(() => {
    write_file("walk", walk)
    write_file("closures", each("", "Ford Lane"))
    expect run_command("revise walk map closures")
      == CommandResult { stdout: walk, stderr: "No closure is on the route.\nTotal: 1,060 m.\n" }
  })
}

const out_and_back = """
  1. Head east along High Street for 180 m.
  2. Turn left into Mill Lane and walk 180 m to Dyers Row.
  3. Turn right into Dyers Row and follow it for 260 m to the Town Quay.
  4. Turn back along Dyers Row for 440 m.
  """

test "a total in two units is replaced as a whole" with scenarios {
  revised = """
    1. Head east along High Street for 182 m.
    2. [Detour: the way along Mill Lane is closed. Missed: the Old Mill.]
       Go straight on along High Street and follow it for 120 m to Fish Street.
    3. Turn left into Fish Street and follow it for 186 m to Dyers Row.
    4. Turn right into Dyers Row and follow it for 126 m to the Town Quay.
    5. Turn back along Dyers Row for 440 m.
    """

  expect_revised(
    "Total distance: 1 km 60 m.\n{out_and_back}",
    "Mill Lane",
    "Total distance: 1.054 km.\n{revised}",
  )
}

test "a labeled total that's joined by 'and' or a comma is replaced as a whole" with scenarios {
  with_tool(() => {
    total = each("1 km and 150 m", "1 km, 150 m")
    write_file("walk", example_walk.utf8_lossy().replace("1.15 km", total))
    outcome = run_command("revise walk map closures")
    expect (outcome.exit_code, outcome.stdout) == (0, example_revised.utf8_lossy())
    expect not outcome.stderr.contains("missing leg")
  })
}

test "a total's two units are one distance just before a parenthesis" with scenarios {
  with_tool(() => {
    write_file("walk", example_walk.utf8_lossy().replace("1.15 km", "1 km and 150 m (20 minutes)"))
    expect run_command("revise walk map closures").stdout
      == example_revised.utf8_lossy().replace("1.144 km", "1.144 km (20 minutes)")
  })
}

test "a total in words is left as it is, and the report says so" with scenarios {
  with_tool(() => {
    steps = out_and_back.cut_text("\n4.").0
    write_file("walk", "Total distance: a third of a mile. Start at Market Cross.\n\n{steps}\n")
    write_file("closures", "Mill Lane")
    expect run_command("revise walk map closures") == CommandResult {
      stdout: """
        Total distance: a third of a mile. Start at Market Cross.

        1. Head east along High Street for 182 m.
        2. [Detour: the way along Mill Lane is closed. Missed: the Old Mill.]
           Go straight on along High Street and follow it for 120 m to Fish Street.
        3. Turn left into Fish Street and follow it for 186 m to Dyers Row.
        4. Turn right into Dyers Row and follow it for 126 m to the Town Quay.

        Total distance: 614 m.

        """,
      stderr: """
        Closed: Mill Lane. A detour of 306 m replaces 316 m.
        Missed: the Old Mill.
        Check "Total distance: a third of a mile.": no total was read in it, so it wasn't updated.
        Total: 614 m.

        """,
    }
  })
}

test "a total in miles is updated with the references, and one in metres is added" with scenarios {
  walk = """
    Total distance: 0.4 miles. Start at Market Cross. The quay is in step 3.

    Step 1: Head east along High Street for 180 m.
    Step 2: Turn left into Mill Lane and follow it for 180 m.
    Step 3: Turn right into Dyers Row and walk 260 m to the Town Quay.

    Steps 1 and 3 are cobbled.
    """

  wanted = """
    Total distance: 0.38 miles. Start at Market Cross. The quay is in step 4.

    Step 1: Head east along High Street for 182 m.
    Step 2: [Detour: the way along Mill Lane is closed. Missed: the Old Mill.]
            Go straight on along High Street and follow it for 120 m to Fish Street.
    Step 3: Turn left into Fish Street and follow it for 186 m to Dyers Row.
    Step 4: Turn right into Dyers Row and follow it for 126 m to the Town Quay.

    Steps 1 and 4 are cobbled.

    Total distance: 614 m.
    """

  _ = expect_printed("revise", "{walk}\n", "Mill Lane", wanted)
}
