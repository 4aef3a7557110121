import ./closure_file
import ./guide
import ./map_file
import ./town
import ./tracing

fn slip_on(map_text: Str, walk: Str, closures: Str) -> Text {
  map = map_file.read(map_text)
  written = guide.read(map, walk)
  found = Revision(map, written, tracing.trace(map, written), closure_file.read(map, closures))
  text(found, slips.plan(found))
}

// The test town has no sights here.
fn plain_slip(steps: Str, closures: Str) -> Text {
  slip_on(town.map_text.cut_text("\nsight").0, "Start at Market Cross.\n{steps}", closures)
}

test "each section gives the leaflet's numbers, its route and where to go on" {
  steps = """
    1. Head east along High Street for 95 m.
    3. Turn left into Mill Lane for 100 m.
    4. It is a fine street.
    5. Turn right into Middle Row for 200 m.
    6. So is this.
    7. Turn left into East Street for 100 m.
    8. Turn left into North Road for 100 m.
    9. Continue for 100 m.
    """

  expect plain_slip(steps, "Mill Lane between b and f\nNorth Road between k and j") == """
    Detour: the way along Mill Lane is closed.
    Skip the directions in steps 3 to 5.
    From the corner of High Street and Mill Lane:
    - Go straight on along High Street and follow it for 100 m to Fish Street.
    - Turn left into Fish Street and follow it for 100 m to Middle Row.
    - Turn right into Middle Row and follow it for 100 m to East Street.
    Then go on from step 6.

    Detour: the way along North Road is closed.
    Skip the directions in step 9.
    From the corner of North Road and Fish Street:
    - Turn left into Fish Street and follow it for 100 m to Middle Row.
    - Turn right into Middle Row and follow it for 100 m to Mill Lane.
    - Turn right into Mill Lane and follow it for 100 m.
    That's the end of the walk.

    Total distance: 895 m.

    """
}

test "a section has the notice of each detour, but not the same one twice" {
  steps = "1. Head east to the Quay. Turn back to Market Cross. Turn right for 200 m."
  expect plain_slip(steps, "High Street between b and c\nWest Street between e and i")
    .starts_with("""
      Detour: the way along High Street is closed.
      Detour: the way along West Street is closed.
      Skip the directions in step 1.
      From Market Cross:
      - Head east along High Street for 100 m to Mill Lane.
      """)
}

test "a corner that has only a label is 'there'" {
  steps = "1. Head east for 100 m. Turn left for 50 m.\n2. Continue for 50 m."
  slip = slip_on(
    town.map_text.replace("sight the Old Mill: m", "corner x 150 50\nstreet Mill Lane: m x g"),
    "Start at Market Cross.\n{steps}",
    "Mill Lane between m and f",
  )
  expect slip.contains("step 2.\nFrom there:\n- Turn right along Mill Lane and follow it for 121 m")
}

test "a section with nothing to walk has no 'From'" {
  steps = "1. Head east for 100 m.\n2. Turn left for 50 m.\n3. Turn back for 50 m."
  (more, ending) =
    each(("\n\nGoodbye.", "That's the end of the walk."), ("\n4. Rest.", "Then go on from step 4."))
  expect plain_slip(steps + more, "Mill Lane") == """
    Detour: the way along Mill Lane is closed.
    Skip the directions in steps 2 to 3.
    {ending}

    Total distance: 100 m.

    """
}
