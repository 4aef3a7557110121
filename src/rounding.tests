import ./map_file
import ./revisions

// The crescent leaves High Street twice, 14 m apart, and the Pump is between its ends.
const crescent = """
  corner a 0 0
  corner b 96 0
  corner pump 104 0
  corner c 110 0
  corner d 114 0
  corner near 90 63
  corner far 120 63
  corner south 110 -81
  street High Street: a b pump c d
  street The Crescent: b near far c
  street Back Lane: c south
  place Market Cross: a
  place the Pump: pump
  """

// Each leg's figure, with a mark if it had to stay exact.
fn figures(steps: Str, rounding: Rounding, map_text: Str = crescent, closures: Str = "") -> Text {
  walk = "Start at Market Cross.\n1. {steps}"
  found = revisions.on_map(map_file.read(map_text), walk, closures, rounding)
  found.itinerary.legs.map(leg => "{leg.metres}{if leg.stays_exact { "!" } else { "" }}").join(" ")
}

test "a leg is never rounded to nothing" {
  steps = "Head east to Back Lane. Continue for 4 yards."
  expect figures(steps, 10) == "110 4!" and figures(steps, 5) == "110 5"
}

test "a leg stays exact if its round figure is as near to another chance to turn" {
  steps = "Head east for 120 yards. Turn left into The Crescent for 64 m."
  expect figures(steps, 25) == "110! 64"

  // 108 m is nearer to the Pump, but the turn can't be made there.
  expect figures(steps, 12) == "108 64"
  expect figures(steps.replace("left into The Crescent for 64", "right for 81"), 25) == "100 81"
}

test "a tie between two corners isn't left to the walker" {
  expect figures("Head east for 114 yards.", 10) == "104!"
}

test "a place to stop at, or to turn at, tells the corners apart" {
  expect figures("Head east to the Pump.", 10) == "100"
  expect figures("Head east for 114 yards. Turn back for 104 m.", 10) == "104! 104"
  expect figures("Head east for 114 yards. At the Pump, turn back for 104 m.", 10) == "100 104"
}

test "the program's own words are judged by the destination that they name" {
  // The detour is the 8 m from b to the Pump, and 15 m is nearer to c.
  steps = "Head east for 96 m. Turn left for 158 m. Turn right for 6 m."
  expect figures(steps, 15, crescent, "The Crescent") == "90 15"
  expect figures(steps, 15, crescent.replace("place the Pump: pump", ""), "The Crescent") == "90 8!"
}

test "a leg stays exact if its round figure would fit another arm of its street" {
  fork = """
    corner a 0 0
    corner b 100 0
    corner near 70 100
    corner far 170 110
    street High Street: a b
    street Twin Lane: near b far
    place Market Cross: a
    """

  steps = "Head east for 100 m. Turn left into Twin Lane for 150 yards."
  expect figures(steps, 20, fork) == "100 140" and figures(steps, 30, fork) == "100 130!"
}
