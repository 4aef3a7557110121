// Where one leg ends and the next begins, and which of its words say so.
import server/scenarios { CommandResult, run_command }
import ../main { expect_revised, expect_traced, refusal, with_tool, write_walk }
import ./wexcombe { to_dyers_row, to_the_mill }

test "a turn that ends a step is one leg with the distance in the next" with scenarios {
  steps = """
    1. Head east along High Street for 180 m, then turn left into Mill Lane.
    2. Follow Mill Lane for 90 m. The walk ends by the wheel.
    """

  expect_revised(steps, "", "{steps}\n\nTotal distance: 270 m.")
}

test "trace lists a leg under the step where it begins" with scenarios {
  with_tool(() => {
    write_walk("""
      1. Head east along High Street for 180 m.
      2. Turn left into Mill Lane. It was once a cart track.
      3. Follow it for 180 m.
      4. Turn right into Dyers Row.
      5. Walk 260 m to the Town Quay.
      """)

    expect run_command("trace walk map") == CommandResult {
      stdout: """
        From Market Cross, 624 m on the map:
        Step  Street       Metres  To
           1  High Street     182  the corner of High Street and Mill Lane
           2  Mill Lane       180  the corner of Mill Lane and Dyers Row
           4  Dyers Row       262  the Town Quay

        """,
    }
  })
}

test "a direction that says where it begins is a leg of its own" with scenarios {
  steps = """
    1. Head east along High Street for 180 m.
    2. Turn left into Mill Lane.
    3. At the Old Mill, continue along Mill Lane for 90 m to Dyers Row.
    """

  expect_revised(
    steps,
    "",
    """
      1. Head east along High Street for 180 m.
      2. Turn left into Mill Lane (90 m).
      3. At the Old Mill, continue along Mill Lane for 90 m to Dyers Row.

      Total distance: 360 m.
      """,
  )
}

test "a distance that doesn't fit when it's counted from the turn is refused" with scenarios {
  with_tool(() => {
    write_walk("""
      1. Head east along High Street for 180 m.
      2. Turn left into Mill Lane.
      3. Follow it for 90 m to Dyers Row.
      """)

    reason = "from the corner of High Street and Mill Lane, Mill Lane reaches Dyers Row after 180 m"
    expect run_command("revise walk map closures")
      == refusal(1, "walk:4: can't follow step 2: {reason}")
  })
}

test "'turn left after 180 m' gives the length of the leg before" with scenarios {
  expect_traced(
    "1. Head east along High Street for 180 m.\n2. Turn left after 180 m into Mill Lane and walk 90 m.",
    """
      From Market Cross, 272 m on the map:
      Step  Street       Metres  To
         1  High Street     182  the corner of High Street and Mill Lane
         2  Mill Lane        90  the Old Mill
      """,
  )
}

test "what a direction describes doesn't decide where its leg ends" with scenarios {
  step = each(
    "Walk 180 m east along High Street, passing the Corn Exchange after 90 m.",
    "Head east along High Street, cobbled for 90 m, for 180 m.",
    "Head east along High Street to Mill Lane, which is similar to the Corn Exchange.",
    "Head east for 90 m. Continue for 90 m, with a view up Mill Lane.",
  )
  with_tool(() => {
    write_walk("1. {step}")
    expect run_command("trace walk map").stdout.starts_with("From Market Cross, 182 m")
  })
}

test "a street that's crossed isn't walked along" with scenarios {
  with_tool(() => {
    write_walk("{to_dyers_row}\n3. Continue over Dyers Row for 140 m.")
    expect run_command("trace walk map").stdout.ends_with("Bridge Street and Castle Hill\n")
  })
}

test "an order isn't taken for the end of a street's name" with scenarios {
  lead = each("Note the plaque on the wall. Walk", "At the wall, walk")
  with_tool(() => {
    write_walk("{to_the_mill}\n3. {lead} 90 m to Dyers Row.")
    expect run_command("trace walk map").stdout.starts_with("From Market Cross, 362 m")
  })
}
