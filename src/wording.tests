import ./revisions
import ./sentences
import ./town

// The words for each revised leg.
fn legs_of(steps: Str, closures: Str) -> List<Text> {
  found = revisions.in_town("1. {steps}", closures)
  passages = found.guide.steps.flat_map(step => step.passages)
  List.filled_by(found.itinerary.legs.size, index => {
    leg = found.itinerary.legs[index]
    if not leg.keeps_words { return fresh(found, leg) }
    own = passages.filter(passage => leg.source == passage.leg)
    own.filter_map(passage => corrected(found, index, passage, try passage.direction())).join(" ")
  })
}

const to_middle_row = "From Market Cross, follow High Street. Turn left into Mill Lane. "

// The walker comes down from the north, so the author's right turn is now a left.
fn from_the_north(direction: Str) -> Text {
  closures = "Mill Lane between b and f\nMiddle Row between e and f\nFish Street\nEast Street"
  legs = legs_of(to_middle_row + direction, closures)
  legs[legs.size - 1]
}

test "a new leg gives its turn, its street, its length and its end" {
  expect legs_of(
    to_middle_row + "Turn right into Middle Row for 200 m.",
    "High Street\nMiddle Row between f and g\nFish Street\nMill Lane",
  )
    == [
      "Start at Market Cross and head north along West Street for 200 m to North Road.",
      "Turn right into North Road and follow it for 300 m to East Street.",
      "Turn right into East Street and follow it for 100 m to Middle Row.",
      "Turn right into Middle Row and follow it for 100 m to St. Anne's Church.",
      "Turn back along Middle Row and follow it for 100 m.",
    ]
}

test "only the turn changes where the walk is rejoined" {
  expect from_the_north("At the pump, bear right down shady Middle Row for 210 m.")
    == "At the pump, turn left down shady Middle Row for 210 m."

  expect from_the_north("Take the first right on to Middle Row for 200 m.")
    == "Turn left into Middle Row for 200 m."

  expect from_the_north("Follow Middle Row for 200 m.")
    == "Turn left and follow Middle Row for 200 m."
  expect from_the_north("After 100 m, turn right into Middle Row. Follow it for 200 m.")
    == "Turn left into Middle Row. Follow it for 200 m."
}

test "a direction is replaced if words besides its cue give the old turn" {
  written = each(
    "Follow Middle Row right",
    "Take Middle Row, on your right,",
    "Turn east and follow Middle Row",
    "Go straight on and follow Middle Row",
  )
  expect from_the_north("{written} for 200 m.")
    == "Turn left into Middle Row and follow it for 200 m."
}

test "a description stays in a direction that's cut short, unless it may be about the lost part" {
  expect legs_of(
    "From Market Cross, follow busy High Street for 400 m to the Quay.",
    "High Street between b and c",
  )[0] == "From Market Cross, follow busy High Street for 100 m to Mill Lane."

  ending = "From Market Cross, follow West Street. Turn right into North Road"
  closures = "North Road between i and j\nMiddle Row between e and f\nWest Street between e and i"
  expect legs_of("{ending}, once a moat, for 300 m to Castle.", closures).last()
    == "Turn right into North Road, once a moat, for 200 m to Castle."

  expect legs_of("{ending} {each("at the pump", "past the well")} for 300 m to Castle.", closures)
      .last()
    == "Turn right into North Road and follow it for 200 m to Castle."
}

test "each leg shows its metres once" {
  expect legs_of(to_middle_row + "After 90 m, turn right into Middle Row for 200 yards!", "") == [
    "From Market Cross, follow High Street (100 m).",
    "Turn left into Mill Lane.",
    "After 90 m, turn right into Middle Row for 200 yards (200 m)!",
  ]
}

expect list(["a"]) == "a" and list(["a", "b", "c"]) == "a, b and c"

expect from_the_north("Take the right-hand road, Middle Row, for 200 m.")
  == "Turn left into Middle Row, for 200 m."

test "wherever a direction gives its turn, the old one is gone from a walk that arrives anew" {
  lead = each("", "Here, turning right, ", "On your right, ", "At the pump, to the right, ")
  order = each("follow", "turn right into", "take the right-hand road,", "head east along")
  name = each("Middle Row", "Middle Row on your right", "Middle Row (a right turn)")
  tail = each("", ", bearing right,", ", to your right,", ", going right,")
  written = "{if lead.is_empty() { "Now " } else { lead }}{order} {name}{tail} for 200 m."
  revised = from_the_north(written).lower_ascii()
  expect revised.contains("left") and not revised.contains("right")
}

test "a way straight on is gone from a walk that now has to turn" {
  written = each("Mill Lane straight on", "Mill Lane, straight ahead,", "Mill Lane, dead ahead,")
  legs = legs_of(
    "{to_middle_row}Follow it for 100 m. Take {written} for 100 m.",
    "Mill Lane between b and f\nWest Street between e and i\nFish Street\nEast Street",
  )
  expect legs.last() == "Turn left into Mill Lane and follow it for 100 m."
}

test "a side that only says where something stands is kept" {
  words = each("with a pump on your right", "past the inn to the left", "right by the wall")
  expect from_the_north("Turn right into Middle Row, {words}, for 200 m.")
    == "Turn left into Middle Row, {words}, for 200 m."
}

test "every figure in a leg that's cut short is its new length" {
  far = each(
    "400 m",
    "0.4 km",
    "440 yards",
    "400 m (440 yards)",
    "440 yards (400 m)",
    "400 m, or 0.25 miles",
    "400 m, the last 150 m of it cobbled",
  )
  legs =
    legs_of("From Market Cross, follow busy High Street for {far}.", "High Street between b and c")
  figures = sentences.split(town.map(), legs[0])[0].tokens.filter_map(token => token.distance())
  expect figures.map(figure => figure.metres) == [100]
}

expect from_the_north("**Turn right** [by the pump] into **Middle Row** for 200 m.")
  == "**Turn left** [by the pump] into **Middle Row** for 200 m."

test "a direction is corrected alike whichever of its words are marked" {
  (opening, closing) = each(("**", "**"), ("_", "_"), ("“", "”"), ("\"", "\""), ("[sic] ", ""))
  var parts: List<Text> = ["turn right", "on to", "Middle Row", "as far as", "East Street."]
  plain = from_the_north("Now {parts.join(" ")}")
  first = each(0..parts.size)
  last = each(first..parts.size)
  parts[first] = opening + parts[first]
  parts[last].add(closing)
  revised = from_the_north("Now {parts.join(" ")}")
  expect revised.replace_first(opening, "").replace_first(closing, "") == plain
  expect revised.size == plain.size + opening.size + closing.size
}
