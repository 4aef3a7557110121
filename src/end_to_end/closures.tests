// What a closure means, and the walks that closures leave no way to make.
import server/scenarios { run_command, write_file }
import ../main { expect_printed, refusal, with_tool }

test "revise prints nothing if it can't make a whole, open walk" with scenarios {
  with_tool(() => {
    write_file("shut", "Castle Hill\nFord Lane")
    expect run_command("revise walk map shut")
      == refusal(1, "no open way leads from Market Cross to the finish at Wexcombe Castle")

    write_file("shut", "Mill Lane between High Street and Fish Street")
    expect run_command("revise walk map shut")
      == refusal(2, "shut:1: Mill Lane doesn't meet Fish Street")
  })
}

test "a walk with nothing in reach is refused" with scenarios {
  with_tool(() => {
    write_file("walk", "1. From the Old Mill, head north for 90 m. Turn back for 90 m.")
    expect run_command("revise walk map closures")
      == refusal(1, "the closures leave none of the walk within reach of the Old Mill")
  })
}

const circus_map = """
  corner station 0 0
  corner west 100 0
  corner nw 100 100
  corner north 200 100
  corner ne 300 100
  corner east 300 0
  corner se 300 -100
  corner south 200 -100
  corner sw 100 -100
  corner museum 400 0
  street West Road: station west
  street The Circus: west nw north ne east se south sw west
  street East Road: east museum
  place the Station: station
  place the Museum: museum
  place the Statue: south
  """

const round_the_circus = """
  Total distance: 600 m. Start at the Station.

  1. Head east along West Road for 100 m.
  2. Turn right into The Circus and follow it for 400 m to East Road.
  3. Turn right into East Road and follow it for 100 m to the Museum.

  """

test "a closure that could mean either side of a ring is refused, wherever the walk goes"
    with scenarios {
  with_tool(() => {
    walk = each(
      round_the_circus,
      round_the_circus.replace("right", "left"),
      "1. From the Station, head east for 100 m.",
    )
    write_file("map", circus_map)
    write_file("walk", walk)
    write_file("closures", "# Gas main.\nThe Circus between West Road and East Road")
    expect run_command("revise walk map closures") == refusal(
      2,
      "closures:2: The Circus has two ways between West Road and East Road; "
        + "close it in parts, by naming a corner on the side that you mean",
    )
  })
}

test "a corner on one side of a ring says which side is closed" with scenarios {
  wanted = """
    Total distance: 600 m. Start at the Station.

    1. Head east along West Road for 100 m.
    2. [Detour: the way along The Circus is closed.]
       Turn left into The Circus and follow it for 400 m to East Road.
    3. Turn left into East Road and follow it for 100 m to the Museum.
    """

  closures = "The Circus between West Road and the Statue"
  _ = expect_printed("revise", round_the_circus, closures, wanted, circus_map)
}
