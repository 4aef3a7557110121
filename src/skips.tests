import ./town

// The first and last number of each run of skipped steps.
fn skipped(steps: Str, closures: Str) -> Text {
  found = town.revised("Start at Market Cross.\n{steps}", closures)
  numbers = found.guide.steps.map(step => step.marker.number)
  find(found).map(run => "{numbers[run.first_step]}-{numbers[run.end_step - 1]}").join(" ")
}

const zigzag = """
  1. Head east along High Street for 100 m.
  2. Turn left into Mill Lane for 100 m.
  3. It is a fine street.
  4. Turn right into Middle Row for 200 m.
  5. So is this.
  6. Turn left into East Street for 100 m.
  7. Turn left into North Road for 100 m.
  8. Continue for 100 m.
  """

const mill_lane = "Mill Lane between b and f"

test "a step is skipped if its leg is lost, cut short or reached another way" {
  expect skipped(zigzag, "West Street") == ""
  expect skipped(zigzag, mill_lane) == "2-4"
  expect skipped(zigzag, "Middle Row between g and h") == "4-7"
  expect skipped(zigzag, "{mill_lane}\nNorth Road between k and j") == "2-4 8-8"

  // This detour comes down to the Old Mill and turns back, so it reaches step 4 the old way.
  expect skipped(zigzag, "High Street between a and b") == "1-2"
}

// Step 1 ends with a leg up Mill Lane from b to j, and step 3 begins with one along North Road.
// The first closure only disturbs step 1, and the second only disturbs step 3.
fn skipped_by_each(ending: Str, opening: Str) -> (Text, Text) {
  steps = """
    1. Head east along High Street for 100 m, then turn left into Mill Lane{ending}.
    2. It is a fine street.
    3. {opening} and walk 200 m.
    """

  (skipped(steps, mill_lane), skipped(steps, "North Road between k and l"))
}

test "steps that share a leg are skipped together, whichever of them is disturbed" {
  (ending, opening) = each(
    ("", "Turn right into North Road"),
    ("", "Take the second right into North Road"),
    ("", "Follow it for 200 m, then turn right into North Road"),
    ("", "After 200 m, turn right into North Road"),
    (" for 200 m", "After 200 m, turn right into North Road"),
    (" to North Road", "Turn right after 200 m into North Road"),
  )
  expect skipped_by_each(ending, opening) == ("1-3", "1-3")
}

test "a step whose last leg is complete is skipped alone" {
  ending = each(" for 200 m", " to North Road")
  opening = each("Turn right", "At the pump, turn right", "Take the next right")
  expect skipped_by_each(ending, "{opening} into North Road") == ("1-1", "3-3")
}

test "a step that counts turnings is skipped after a skipped step, but doesn't take it along" {
  expect skipped_by_each(" for 200 m", "Take the second right") == ("1-3", "3-3")
}

test "a tie carries on from step to step" {
  steps = """
    1. Head east along High Street for 100 m.
    2. Turn left into Mill Lane.
    3. Turn right into Middle Row.
    4. Turn left into Fish Street for 100 m.
    5. After 100 m, turn right into North Road for 100 m.
    """

  expect skipped(steps, "North Road between k and l") == "2-5"
}
