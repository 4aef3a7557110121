// Where a walk starts.
import server/scenarios { run_command, write_file }
import ../main { expect_printed, with_tool }

const first_block = "High Street between Market Cross and the Corn Exchange"

test "a title doesn't move the start" with scenarios {
  walk = """
    Meet the Merchants of the Corn Exchange

    Start at Market Cross.

    1. Head east along High Street to Mill Lane.
    2. Turn left into Mill Lane and follow it for 180 m.
    3. Turn right into Dyers Row and walk 260 m to the Town Quay.
    """

  wanted = """
    Meet the Merchants of the Corn Exchange

    Detour: the way along High Street is closed.
    Skip the directions in step 1.
    From Market Cross:
    - Head north along West Street for 190 m to Dyers Row.
    - Turn right into Dyers Row and follow it for 180 m to Mill Lane.
    - Turn right into Mill Lane and follow it for 180 m to High Street.
      See the Old Mill.
    - Turn right into High Street and follow it for 91 m to the Corn Exchange.
      See the Corn Exchange.
    - Turn back along High Street and follow it for 91 m to Mill Lane.
    Then go on from step 2.

    Total distance: 1,172 m.
    """

  _ = expect_printed("slip", walk, first_block, wanted)
}

test "a story that comes before the start doesn't bring a detour ahead of it" with scenarios {
  opening = "1. Start your day with coffee at the Corn Exchange. Start at Market Cross.\n"
  with_tool(() => {
    write_file("walk", "{opening}   Head east along High Street to Mill Lane.\n")
    write_file("closures", first_block)
    expect run_command("revise walk map closures").stdout.starts_with("{opening}   [Detour: ")
  })
}
