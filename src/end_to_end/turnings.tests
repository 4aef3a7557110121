// Which turning is meant by a count, a street to pass or a street's end.
import server/scenarios { run_command }
import ../main { expect_printed, expect_refused, expect_revised, refusal, with_tool, write_walk }

test "a turn comes beyond the street that's passed first" with scenarios {
  walk = """
    Total distance: 620 m. Start at Market Cross.

    1. Head east along High Street.
    2. Pass Mill Lane and take the next left. Follow it to Dyers Row.
    3. Turn right into Dyers Row and walk to the Town Quay.
    """

  wanted = """
    Detour: the way along Fish Street is closed. Missed: St Anne's Church.
    Skip the directions in steps 1 to 3.
    From Market Cross:
    - Head east along High Street for 182 m to Mill Lane.
      See the Corn Exchange.
    - Turn left into Mill Lane and follow it for 180 m to Dyers Row.
      See the Old Mill.
    - Turn right into Dyers Row and follow it for 262 m to the Town Quay.
      See the Town Quay (step 3).
    That's the end of the walk.

    Total distance: 624 m.
    """

  _ = expect_printed("slip", walk, "Fish Street", wanted)
}

test "a turn at the end of a street comes where it goes no further" with scenarios {
  walk = """
    Start at Market Cross.

    1. Head east along High Street.
    2. At the end of High Street, turn left and walk to Dyers Row.
    """

  wanted = """
    Detour: the way along Wall Walk is closed.
    Skip the directions in steps 1 to 2.
    From Market Cross:
    - Head east along High Street for 302 m to Fish Street.
      See the Corn Exchange.
    - Turn left into Fish Street and follow it for 186 m to Dyers Row.
      See St Anne's Church.
    - Turn right into Dyers Row and follow it for 126 m to the Town Quay.
      See the Town Quay.
    That's the end of the walk.

    Total distance: 614 m.
    """

  _ = expect_printed("slip", walk, "Wall Walk", wanted)
}

const up_fish_street = "3. Turn right into Dyers Row and walk 130 m to the Town Quay."

const before_mill_lane = "High Street between the Corn Exchange and Mill Lane"

test "a slip that ends at the very corner skips 'At the second junction'" with scenarios {
  walk = """
    Start at Market Cross.

    1. Head east along High Street for 300 m.
    2. At the second junction, turn left and walk 190 m.
    {up_fish_street}
    """

  wanted = """
    Detour: the way along High Street is closed.
    Skip the directions in steps 1 to 2.
    From Market Cross:
    - Head east along High Street for 91 m to the Corn Exchange.
      See the Corn Exchange.
    - Turn back along High Street and follow it for 91 m to West Street.
    - Turn right into West Street and follow it for 190 m to Dyers Row.
    - Turn right into Dyers Row and follow it for 180 m to Mill Lane.
    - Turn right into Mill Lane and follow it for 180 m to High Street.
      See the Old Mill.
    - Turn left into High Street and follow it for 120 m to Fish Street.
    - Turn left into Fish Street and follow it for 186 m to Dyers Row.
      See St Anne's Church.
    Then go on from step 3.

    Total distance: 1,168 m.
    """

  _ = expect_printed("slip", walk, before_mill_lane, wanted)
}

test "a count or a street to pass isn't left after a detour" with scenarios {
  (turn, wanted) = each(
    ("Turn left into the second street and walk 190 m.", "Turn left and walk 190 m."),
    (
      "Pass Mill Lane and take the next left for 190 m.",
      "Turn left into Fish Street and follow it for 186 m to Dyers Row.\n"
        + "   [Before the detour, this read: Pass Mill Lane and take the next left for 190 m.]",
    ),
  )

  with_tool(() => {
    write_walk("1. Head east along High Street.\n2. {turn}\n{up_fish_street}", before_mill_lane)
    expect run_command("revise walk map closures").stdout
      .contains("120 m to Fish Street.\n7. {wanted}\n8. Turn right")
  })
}

test "'At the second junction' is cut out after a detour" with scenarios {
  steps = """
    1. Head east along High Street for 300 m.
    2. At the second junction, turn left and walk 190 m.
    3. Turn right into Dyers Row and walk 130 m to the Town Quay.
    """

  revised = """
    1. Head east along High Street for 91 m to the Corn Exchange.
    2. [Detour: the way along High Street is closed.]
       Turn back along High Street and follow it for 91 m to West Street.
    3. Turn right into West Street and follow it for 190 m to Dyers Row.
    4. Turn right into Dyers Row and follow it for 180 m to Mill Lane.
    5. Turn right into Mill Lane and follow it for 180 m to High Street.
    6. Turn left into High Street and follow it for 120 m to Fish Street.
    7. Turn left and walk 190 m.
    8. Turn right into Dyers Row and walk 130 m to the Town Quay.

    Total distance: 1,172 m.
    """

  expect_revised(steps, before_mill_lane, revised)
}

test "a turn beyond the street where the leg before stops is refused" with scenarios {
  steps = """
    1. Head east along High Street to Mill Lane.
    2. Cross Mill Lane and take the next left. Follow it to Dyers Row.
    """

  reason = "from Market Cross, High Street has no turn beyond Mill Lane that fits"
  expect_refused(steps, refusal(1, "walk:3: can't follow step 1: {reason}"))
}
