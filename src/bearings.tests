import ./guide
import ./town

fn bearings_in(text: Str) -> Text {
  passage = guide.read(town.map(), "Start at Market Cross.\n1. {text}").steps[0].passages[0]
  clause = passage.direction() else panic("it's a direction")
  found = mentions(clause.direction, clause.spans.cue, passage.tokens)
  found.filter(mention => mention.is_bearing).map(mention => mention.compass.word).join(" ")
}

test "a compass point says which way to walk, wherever it stands" {
  wording = each(
    "Head POINT along Mill Lane.",
    "Follow Mill Lane POINT for 90 m.",
    "Follow Mill Lane (POINT) to High Street.",
    "Take Mill Lane POINTwards.",
    "Take Mill Lane POINTbound, past the inn.",
    "Follow it due POINT for 90 m.",
    "Follow the lane POINT to High Street.",
    "Follow Mill Lane back POINT.",
    "Follow Mill Lane to the POINT for 90 m.",
    "Walk 90 m POINT along Mill Lane.",
    "Walk along Mill Lane in a POINTerly direction for 90 m.",
    "Carry on POINT along Mill Lane.",
    "Follow Mill Lane to High Street, heading POINT.",
    "Continue along Mill Lane heading POINT.",
    "Take Mill Lane and head POINT.",
    "Turn POINT and follow Mill Lane.",
    "At the Old Mill, facing POINT, follow Mill Lane.",
    "Turn left (POINT) into Mill Lane.",
    "Turn left into Mill Lane, then walk POINT for 90 m.",
    "Turn back POINT along Mill Lane.",
  )

  for point in ["south", "south-west"] {
    expect bearings_in(wording.replace("POINT", point)) == point
  }
}

test "a compass point that describes something else is no bearing" {
  ending = each(
    " on the south side for 90 m",
    " (south side) for 90 m",
    ", south of the river, for 90 m",
    ", South Wexcombe's oldest street",
    ", which bends south",
    " to the south door",
    " for 90 m; to the south, the land falls away",
    " for 90 m, with High Street to the south",
    " for 90 m, with a pump 5 m to the south",
    " past barges heading south",
    ", where the geese go south for the winter",
    " for 90 m, then head south",
    " and turn south",
  )

  expect bearings_in("Follow Mill Lane{ending}.") == ""
}

expect bearings_in(
  "Head south{each(", then follow", " and take", " and turn left into")} Middle Row."
) == ""
