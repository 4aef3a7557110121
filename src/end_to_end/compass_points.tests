// Compass points that say which way a leg goes.
import server/scenarios { run_command, write_file }
import ../main { expect_revised, refusal, with_tool, write_walk }
import ./wexcombe { example_map, to_the_mill }

test "a compass point after the street's name never points into the closed block" with scenarios {
  expect_revised(
    "{to_the_mill}\n3. Follow Mill Lane south for 90 m.",
    "Mill Lane between High Street and the Old Mill",
    """
      1. Head east along High Street for 182 m.
      2. [Detour: the way along Mill Lane is closed.]
         Go straight on along High Street and follow it for 120 m to Fish Street.
      3. Turn left into Fish Street and follow it for 186 m to Dyers Row.
      4. Turn left into Dyers Row and follow it for 136 m to Mill Lane.
      5. Turn left into Mill Lane and follow it for 90 m to the Old Mill.
      6. Turn back along Mill Lane and follow it for 90 m to Dyers Row.
      7. Turn right into Dyers Row and follow it for 136 m to Fish Street.
      8. Turn right into Fish Street and follow it for 186 m to High Street.
      9. Turn right into High Street and follow it for 120 m.

      Total distance: 1,246 m.
      """,
  )
}

test "a compass point that the street doesn't run towards is refused" with scenarios {
  with_tool(() => {
    write_walk("1. Follow High Street west for 180 m.")
    reason = "there's no such way along High Street from Market Cross"
    expect run_command("revise walk map closures")
      == refusal(1, "walk:3: can't follow step 1: {reason}")
  })
}

test "a compass point isn't left in a leg that's cut short of its bend" with scenarios {
  bend = "Turn right into leafy Ford Lane and follow it east for 210 m."
  with_tool(() => {
    write_file("map", example_map.utf8_lossy() + "street Ford Path: ford bridge\n")
    write_walk(
      "1. Head east for 180 m. Turn left for 180 m. Turn left for 180 m.\n2. {bend}",
      "Ford Lane between ford and castle\nBridge Street between Dyers Row and bridge",
    )

    printed = run_command("revise walk map closures").stdout
    expect printed.contains("2. Turn right into Ford Lane and follow it for 100 m to Ford Path.")
    expect printed.contains("[Before the detour, this read: {bend}]")
  })
}
