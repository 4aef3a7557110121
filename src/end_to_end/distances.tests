// Which figure is a leg's distance, and how it's printed.
import server/scenarios { run_command, write_file }
import ../main { expect_revised, with_tool, write_walk }
import ./wexcombe { by_the_quay, to_dyers_row }

const by_dyers_row = """
  1. Head east along High Street for 180 m.
  2. Turn left into Mill Lane and follow it for 180 m.
  3. Turn right into Dyers Row and walk
  """

test "a second figure isn't taken for the length in 'walk 260 m'" with scenarios {
  with_tool(() => {
    opening = "Total distance: 620 m. Start at Market Cross.\n\n"
    write_file("walk", "{opening}{by_dyers_row} 260 m, uphill for 130 m.\n")
    write_file("closures", by_the_quay)
    expect run_command("revise walk map closures").stdout == """
      Total distance: 1,012 m. Start at Market Cross.

      1. Head east along High Street for 180 m.
      2. Turn left into Mill Lane and follow it for 180 m.
      3. Turn right into Dyers Row and follow it for 136 m to Fish Street.
         [Before the detour, this read: Turn right into Dyers Row and walk 260 m, uphill for 130 m.]
      4. [Detour: the way along Dyers Row is closed.]
         Turn right into Fish Street and follow it for 186 m to High Street.
      5. Turn left into High Street and follow it for 120 m to Wall Walk.
      6. Turn left into Wall Walk and follow it for 210 m to the Town Quay.

      """
  })
}

test "'walk 250 m (275 yards)' stays as it was typed" with scenarios {
  steps = "{by_dyers_row} 250 m (275 yards) to the Town Quay.\n\nTotal distance: 610 m."
  expect_revised(steps, "", steps)
}

test "a year that ends a sentence isn't a distance" with scenarios {
  steps = """
    1. Head east along High Street, laid out in 1820. Feet have worn it smooth.
    2. Turn left into Mill Lane for 90 m.
    """

  expect_revised(steps, "", "{steps.replace("1820", "1820 (182 m)")}\n\nTotal distance: 272 m.")
}

test "the size of a building isn't changed to the length of the leg" with scenarios {
  hall = "whose hall is 80 m long"
  with_tool(() => {
    write_walk(
      "1. Head east along High Street to the Corn Exchange, {hall}.\n2. Continue for 90 m.",
      "High Street between the Corn Exchange and Mill Lane",
    )

    expect run_command("revise walk map closures").stdout.contains(hall)
  })
}

test "a leg that's cut short doesn't keep its old length in yards" with scenarios {
  with_tool(() => {
    write_walk(
      "{to_dyers_row}\n3. Turn right into leafy Dyers Row for 285 yards (260 m).",
      "Mill Lane",
    )
    expect run_command("revise walk map closures").stdout
      .contains("4. Turn right into Dyers Row and follow it for 126 m to the Town Quay.")
  })
}

test "a distance goes inside a sentence that ends with a quotation mark or in bold" with scenarios {
  (step, measured) = each(
    ("**Turn left into Mill Lane.**", "**Turn left into Mill Lane (180 m).**"),
    ("Turn left into “Mill Lane.”", "Turn left into “Mill Lane (180 m).”"),
  )
  steps = "1. Head east for 180 m.\n2. {step}\n3. Turn right into Dyers Row for 260 m."
  expect_revised(steps, "", "{steps.replace(step, measured)}\n\nTotal distance: 620 m.")
}
