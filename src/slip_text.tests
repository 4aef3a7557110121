import ./map_file
import ./revisions
import ./town

fn slip_on(map_text: Str, walk: Str, closures: Str) -> Text {
  revisions.slip(revisions.on_map(map_file.read(map_text), walk, closures))
}

// The test town has no sights here.
fn plain_slip(steps: Str, closures: Str) -> Text {
  slip_on(town.map_text.cut_text("\nsight").0, "Start at Market Cross.\n{steps}", closures)
}

test "each section gives the leaflet's numbers, its route and where to go on" {
  steps = """
    1. Head east along High Street for 95 m.
    3. Turn left into Mill Lane for 100 m.
    4. It is a fine street.
    5. Turn right into Middle Row for 200 m.
    6. So is this.
    7. Turn left into East Street for 100 m.
    8. Turn left into North Road for 100 m.
    9. Continue for 100 m.
    """

  expect plain_slip(steps, "Mill Lane between b and f\nNorth Road between k and j") == """
    Detour: the way along Mill Lane is closed.
    Skip the directions in steps 3 to 5.
    From the corner of High Street and Mill Lane:
    - Go straight on along High Street and follow it for 100 m to Fish Street.
    - Turn left into Fish Street and follow it for 100 m to Middle Row.
    - Turn right into Middle Row and follow it for 100 m to East Street.
    Then go on from step 6.

    Detour: the way along North Road is closed.
    Skip the directions in step 9.
    From the corner of North Road and Fish Street:
    - Turn left into Fish Street and follow it for 100 m to Middle Row.
    - Turn right into Middle Row and follow it for 100 m to Mill Lane.
    - Turn right into Mill Lane and follow it for 100 m.
    That's the end of the walk.

    Total distance: 895 m.

    """
}

test "a section has the notice of each detour, but not the same one twice" {
  steps = "1. Head east to the Quay. Turn back to Market Cross. Turn right for 200 m."
  expect plain_slip(steps, "High Street between b and c\nWest Street between e and i")
    .starts_with("""
      Detour: the way along High Street is closed.
      Detour: the way along West Street is closed.
      Skip the directions in step 1.
      From Market Cross:
      - Head east along High Street for 100 m to Mill Lane.
      """)
}

test "a corner that has only a label is 'there'" {
  steps = "1. Head east for 100 m. Turn left for 50 m.\n2. Continue for 50 m."
  slip = slip_on(
    town.map_text.replace("sight the Old Mill: m", "corner x 150 50\nstreet Mill Lane: m x g"),
    "Start at Market Cross.\n{steps}",
    "Mill Lane between m and f",
  )
  expect slip.contains("step 2.\nFrom there:\n- Turn right along Mill Lane and follow it for 121 m")
}

test "a section with nothing to walk has no 'From'" {
  steps = "1. Head east for 100 m.\n2. Turn left for 50 m.\n3. Turn back for 50 m."
  (more, ending) =
    each(("\n\nGoodbye.", "That's the end of the walk."), ("\n4. Rest.", "Then go on from step 4."))
  expect plain_slip(steps + more, "Mill Lane") == """
    Detour: the way along Mill Lane is closed.
    Skip the directions in steps 2 to 3.
    {ending}

    Total distance: 100 m.

    """
}

// The slip's sights, with a dash for each direction. Middle Row has three more than usual.
fn sights_on(steps: Str, closures: Str) -> Text {
  map_text = "{town.map_text}\nsight Well: f\nsight Trough: f\nsight Stocks: e"
  slip_on(map_text, "Start at Market Cross.\n{steps}", closures)
    .lines()
    .filter(line => line.starts_with("- ") or line.starts_with("  "))
    .map(line => line.strip_prefix("  See ") else "-")
    .join(" ")
}

test "each sight comes under the direction that reaches it, with the first step that names it" {
  steps = """
    1. Head north along West Street for 100 m. Trough is round the corner.
    2. Turn right into Middle Row, passing Well.
    3. Well is deep, and St. Anne's Church is old. [Trough is dry.]
    4. Turn left into East Street to Castle.
    5. Trough was moved in 1900.
    """

  // The section sets out from Stocks, so it doesn't reach them.
  expect sights_on(steps, "East Street")
    == "- Well (step 2). Trough. St. Anne's Church (step 3). - - Castle (step 4)."
}

test "a sight is named once in a section, but again in the next" {
  out = "1. Head east for 100 m. Turn left for 100 m."
  back = "Turn back for 100 m. Turn left for 100 m. Turn left for 100 m."
  closures = "High Street between a and b\nHigh Street between b and c"
  expect sights_on("{out} Turn right for 100 m. {back}", closures).count("Well") == 1
  expect sights_on("{out}\n2. Turn right for 100 m.\n3. {back}", closures).count("Well") == 2
}

// What comes before the slip's first section.
fn heading(opening: Str) -> Text {
  walk = "{opening}1. From Market Cross, head east for 100 m.\n\n2. Turn left for 100 m."
  slip_on(town.map_text, walk, "Mill Lane").cut_text("Detour: ").0
}

test "a first line that stands alone is the title, as it was typed" {
  line = each(
    "A Walk",
    "  # From Market Cross to the Old Mill. [Draft]",
    "Where it all begins: 1066",
    "3. The Mill Walk",
  )
  rest = each("\n\n", "\n \t\n\n", "\n\nDistance: 200 m. Start at Market Cross.\n")
  expect heading(line + rest) == "{line}\n\n"
}

test "there's no title if the first line runs on, or has a start, a step or a distance" {
  opening = each(
    "",
    "\n\n",
    "A Walk\n",
    "A Walk\nby a Local\n\n",
    "Start at Market Cross.\n\n",
    "A Walk. We meet at Market Cross.\n\n",
    "0. Before you set out\n\n",
    "A 200 m Walk\n\n",
    "A Walk [¼ mile]\n\n",
    "Total distance: half a mile\n\n",
  )
  expect heading(opening) == ""
}
