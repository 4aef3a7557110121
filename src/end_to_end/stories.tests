// The flags on stories, and the report's warning about a place.
import server/scenarios { CommandResult, run_command, write_file }
import ../main { expect_revised, with_tool }

test "a story is flagged for the missed sight that its direction passes" with scenarios {
  steps = """
    1. Head east along High Street for 420 m, passing the Corn Exchange. It was paid for by a brewer.
    2. Turn left into Wall Walk and walk 210 m to the Town Quay.
    """

  revised = """
    1. [Detour: the way along High Street is closed. Missed: the Corn Exchange.]
       Head north along West Street for 190 m to Dyers Row.
    2. Turn right into Dyers Row and follow it for 180 m to Mill Lane.
    3. Turn right into Mill Lane and follow it for 180 m to High Street.
    4. Turn left into High Street and follow it for 240 m to Wall Walk.
       [Before the detour, this read: Head east along High Street for 420 m, passing the Corn Exchange.]
       [Missed: the Corn Exchange.] It was paid for by a brewer.
    5. Turn left into Wall Walk and walk 210 m to the Town Quay.

    Total distance: 1,000 m.
    """

  expect_revised(steps, "High Street between Market Cross and Mill Lane", revised)
}

test "a street as the destination doesn't hide the sight that's passed" with scenarios {
  steps = """
    1. Head east along High Street for 180 m.
    2. Turn left into Mill Lane and walk 180 m to Dyers Row, passing the Old Mill. It ground flour until 1920. Its wheel still turns.
    3. Turn right into Dyers Row and walk 260 m to the Town Quay.
    """

  revised = """
    1. Head east along High Street for 182 m.
    2. [Detour: the way along Mill Lane is closed. Missed: the Old Mill.]
       Go straight on along High Street and follow it for 120 m to Fish Street.
       [Before the detour, this read: Turn left into Mill Lane and walk 180 m to Dyers Row, passing the Old Mill.]
       [Missed: the Old Mill.] It ground flour until 1920. Its wheel still turns.
    3. Turn left into Fish Street and follow it for 186 m to Dyers Row.
    4. Turn right into Dyers Row and follow it for 126 m to the Town Quay.

    Total distance: 614 m.
    """

  expect_revised(steps, "Mill Lane", revised)
}

test "a direction from a place where the walker isn't is printed, and reported" with scenarios {
  walk = """
    Total distance: 360 m. Start at Market Cross.

    1. Head east along High Street for 180 m.
    2. At Wexcombe Castle, turn left into Mill Lane and walk 180 m.

    """

  with_tool(() => {
    write_file("walk", walk)
    write_file("closures", "Ford Lane")
    expect run_command("revise walk map closures") == CommandResult {
      stdout: walk,
      stderr: """
        No closure is on the route.
        Check line 4 of your walk: the direction opens with Wexcombe Castle, but its leg begins at the corner of High Street and Mill Lane.
        Total: 360 m.

        """,
    }
  })
}
