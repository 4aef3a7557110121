// A bare "go straight on", with no street, distance or destination.
import server/scenarios { run_command }
import ../main { expect_printed, expect_revised, with_tool, write_walk }

const over_the_crossroads = """
  1. Head east along High Street for 180 m.
  2. Go straight on at the crossroads.
  3. Follow High Street for 240 m to Wall Walk.
  4. Turn left into Wall Walk and walk 210 m to the Town Quay.
  """

const after_mill_lane = "High Street between Mill Lane and Fish Street"

test "a bare 'straight on' isn't left to point into the closed block" with scenarios {
  expect_revised(over_the_crossroads, after_mill_lane, """
    1. Head east along High Street for 182 m.
    2. [Detour: the way along High Street is closed.]
       Turn left into Mill Lane and follow it for 180 m to Dyers Row.
    3. Turn right into Dyers Row and follow it for 136 m to Fish Street.
    4. Turn right into Fish Street and follow it for 186 m to High Street.
    5. Turn left into High Street and follow it for 120 m to Wall Walk.
       [Before the detour, this read: Go straight on at the crossroads.]
    6. Turn left into Wall Walk and walk 210 m to the Town Quay.

    Total distance: 1,014 m.
    """)
}

test "a slip skips a bare 'straight on' with its leg" with scenarios {
  with_tool(() => {
    write_walk(over_the_crossroads, after_mill_lane)
    expect run_command("slip walk map closures").stdout.contains("directions in steps 2 to 3.")
  })
}

test "a bare 'straight on' is corrected where a detour rejoins" with scenarios {
  steps = """
    1. Head east along High Street for 180 m.
    2. Turn left into Mill Lane and follow it for 180 m.
    3. At the crossroads, go straight on. Follow Bridge Street for 140 m to Castle Hill.
    """

  revised = """
    1. Head east along High Street for 182 m.
    2. [Detour: the way along Mill Lane is closed. Missed: the Old Mill.]
       Go straight on along High Street and follow it for 120 m to Fish Street.
    3. Turn left into Fish Street and follow it for 186 m to Dyers Row.
    4. Turn left into Dyers Row and follow it for 136 m to Bridge Street.
    5. At the crossroads, turn right. Follow Bridge Street for 140 m to Castle Hill.

    Total distance: 764 m.
    """

  expect_revised(steps, "Mill Lane", revised)
}

test "a bare 'straight on' before a turn is quoted if its leg is cut short" with scenarios {
  walk = """
    Start at Market Cross.

    1. Head east along High Street for 300 m. Go straight on at the crossroads.
    2. Turn left into Fish Street and follow it for 190 m.
    3. Turn right into Dyers Row and walk 130 m to the Town Quay.
    """

  wanted = """
    Start at Market Cross.

    1. Head east along High Street for 182 m to Mill Lane.
       [Before the detour, this read: Go straight on at the crossroads.]
    2. [Detour: the way along High Street is closed.]
       Turn left into Mill Lane and follow it for 180 m to Dyers Row.
    3. Turn right into Dyers Row and follow it for 136 m to Fish Street.
    4. Turn right into Fish Street and follow it for 95 m to St Anne's Church.
    5. Turn back along Fish Street and follow it for 95 m to Dyers Row.
    6. Turn right into Dyers Row and walk 130 m to the Town Quay.

    Total distance: 818 m.
    """

  expect expect_printed("revise", "{walk}\n", after_mill_lane, wanted)
    .contains("Check step 1: your old direction is quoted")
}
