import ./closure_file
import ./town

// Each leg's turn and distance, with a star if it stays in the author's words.
fn legs_of(steps: Str, closures: Str, rounding: Rounding = 1) -> Text {
  map = town.map()
  walk = guide.read(map, "Start at Market Cross.\n1. {steps}")
  trace = tracing.trace(map, walk)
  spliced = splice.splice(map, closure_file.read(map, closures), trace.moves, Set())
  found = plan(map, walk, trace, spliced, rounding)
  legs = found.legs.map(leg => {
    "{leg.course.turn?.name else "start"} {leg.metres}{if leg.keeps_words { "*" } else { "" }}"
  })

  "{legs.join(", ")} = {found.total}"
}

const by_the_mill = "Follow High Street for 90 m. Turn left into Mill Lane for 110 m. "

test "the author's figures stay, except beside a detour" {
  steps = by_the_mill + "Turn right into Middle Row for 210 m."
  expect legs_of(steps, "") == "start 90*, left 110*, right 210* = 410"
  expect legs_of(steps, "Middle Row between g and h\nHigh Street between c and d")
    == "start 90*, left 100*, right 100, left 100, right 100, right 100 = 590"
}

test "the turn where a detour rejoins is worked out afresh" {
  steps = by_the_mill + "Turn right into Middle Row for 200 m."
  expect legs_of(steps, "Mill Lane\nFish Street\nEast Street")
    == "start 100, right 100, straight 200* = 400"
}

test "a direction that names the old way of arriving is replaced" {
  steps = by_the_mill + "At the end of Mill Lane, turn right into Middle Row for 200 m."
  expect legs_of(steps, "Mill Lane\nFish Street\nEast Street")
    == "start 100, right 100, straight 200 = 400"
}

test "only the legs that are measured are rounded, each as a whole" {
  steps = by_the_mill + "Turn right into Middle Row for 210 m."
  expect legs_of(steps, "", 8) == "start 90*, left 110*, right 210* = 410"
  expect legs_of(steps, "Middle Row between g and h\nHigh Street between c and d", 8)
    == "start 90*, left 104*, right 104, left 104, right 104, right 104 = 610"

  // Mill Lane has two blocks of 50 m, which would come to 96 m.
  expect legs_of("Follow High Street for 90 m. Turn left and walk to Middle Row.", "", 8)
    == "start 90*, left 104* = 194"
}
