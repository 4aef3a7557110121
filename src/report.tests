import ./layout
import ./revisions
import ./town

fn report_on(steps: Str, closures: Str) -> Text {
  found = revisions.in_town("Start at Market Cross.\n{steps}", closures)
  text(found, layout.lay_out(found).checks)
}

test "the author is pointed to prose that may no longer be true" {
  steps = """
    1. Follow High Street for 200 m to the bank. It has shops.
    2. Turn left into Fish Street for 100 m.
    3. Turn right into Middle Row for 100 m. A pump is on your right.
    4. Turn left into East Street for 100 m. Look ahead.
    """

  expect report_on(steps, "North Road") == "No closure is on the route.\nTotal: 500 m."
  expect report_on(steps, "High Street between b and c") == """
    Closed: High Street. A detour of 200 m replaces 200 m.
    Check step 1: your old direction is quoted, since it had words of your own.
    Check step 1: its words were written for a stretch that's now only partly walked.
    Check step 4: a left, right, ahead or behind was written for another way of arriving.
    Total: 500 m.
    """
}

expect report_on("1. Follow High Street for 100 m. Most people turn left here.", "")
  .contains("Check step 1: a sentence has a turn in it, but was taken for a story.")

expect report_on("1. Follow High Street for 100 m. Mill Lane will bring you home.", "Mill Lane")
  .contains("Check step 1: a sentence names a closed street, but was taken for a story.")

test "the author is pointed to a way to go that wasn't read" {
  words = each(
    ", then north along Mill Lane",
    ", turning left into Mill Lane",
    ", making your way west",
    ", then head north",
  )
  expect report_on("1. Follow High Street for 100 m{words}.", "Mill Lane")
    .contains("Check step 1: a direction has a street or a compass point that wasn't taken")
}

test "words that agree with the leg raise no doubt" {
  words = each(" east", " to Mill Lane", ", making your way east")
  expect not report_on("1. Follow High Street for 100 m{words}.", "Mill Lane").contains("Check")
}

expect report_on("1. Follow High Street for 100 m. Turn west. Follow it for 100 m.", "")
  .contains("Check step 1: a sentence has a turn in it, but was taken for a story.")

test "the author is pointed to a distance that no leg walks" {
  words = each(
    ", then another 100 m",
    ". Wander along it for 100 m",
    ". Wander up leafy Mill Lane for about 50 m",
  )
  expect report_on("1. Follow High Street for 100 m{words}.", "")
    .contains("Check step 1: a distance isn't part of any leg")
}

expect report_on(
  "1. Follow High Street for 100 m, then another 100 m.",
  "High Street between a and b",
).contains("Check step 1: your old direction is quoted")

test "a figure that only describes raises no doubt" {
  words = each(" (110 yards)", ", cobbled for 50 m", ", past a 30 m spire", ". It is 400 m long")
  expect not report_on("1. Follow High Street for 100 m{words}.", "").contains("Check")
}

test "the author is told of a total that's far out, and of each guess about a figure" {
  (words, advice) = each(
    ("Distance: 300 m.", "for a missing leg: WORDS is far from the 200 m that was traced"),
    ("You have walked 200 m.", "WORDS: it was taken for the walk's length, and changed"),
    ("It comes to 200 m.", "WORDS: it wasn't taken for the walk's length, so it stays"),
  )
  steps = "1. Follow High Street for 200 m.\n\n"
  expect report_on(steps + words, "High Street between a and b")
    .ends_with("Check {advice.replace("WORDS", "\"{words}\"")}.\nTotal: 400 m.")

  expect not report_on("{steps}Distance: 210 m. It comes to 200 m.", "").contains("Check")
}

const one_step = "1. Follow High Street for 200 m."

test "after a detour, a labeled total is either updated or quoted" {
  label = each(
    "Total distance: ",
    "Total walking distance ",
    "The total length is about ",
    "The walk has a total length of ",
    "Time: 1 hour | Total distance:\n",
    "Distance: ",
    "Length is ",
    "Total — ",
  )
  (amount, is_read) = each(
    ("200 m", true),
    ("half a mile", false),
    ("two hundred metres", false),
    ("1 furlong", false),
    ("a furlong, with a 5 m climb", false),
  )
  sentence = "{label}{amount}."
  walk = each("{sentence}\n{one_step}", "{one_step} {sentence}", "{one_step}\n\n{sentence}")
  warning =
    "Check \"{sentence.replace("\n", " ")}\": no total was read in it, so it wasn't updated."
  expect report_on(walk, "High Street between a and b").contains(warning) != is_read
  expect not report_on(walk, "Mill Lane").contains("Check")
}

test "a label in looser words is quoted too" {
  words = each(
    "The total distance of the walk is half a mile.",
    "Total distance walked: not far.",
    "Walking distance: half a mile.",
  )
  expect report_on("{words}\n{one_step}", "High Street between a and b").contains("\"{words}\"")
}

test "a sentence that isn't labeled as the total isn't quoted" {
  words = each(
    "Distance lends enchantment to the view.",
    "Look into the distance: a castle.",
    "Total ascent: forty metres.",
    "The wall has a total length of half a mile.",
    "The total length of the wall is half a mile.",
  )
  expect not report_on("{words}\n{one_step}", "High Street between a and b").contains("Check \"")
}

test "a direction's opening place is reported exactly when its leg begins elsewhere" (
  turns: List<u8>,
  places: [u8; 8],
  shut: List<u8>,
) {
  set_time_limit(120s)
  map = town.map()
  route = town.wander(map, turns.first_items(7))
  var steps = "", wanted = List<Text>()
  for at, move in route {
    // Each leg is one block, on a line of its own. Half of them name a place where there's one.
    choice = Int(places[at])
    here = map.places.first_where(place => place.corner == move.from and choice % 2 == 0)
    place = here else map.places[choice % map.places.size]
    lead = if at == 0 {
      "1. From"
    } else {
      [".\n{at + 1}. At", ".\n{at + 1}. From", ".\n   Then, at", ",\n   and at"][choice / 10 % 4]
    }

    (point, street) = (map.heading(move).compass().word, map.streets[move.street].name)
    steps.add("{lead} {place.name}, head {point} along {street} for {move.metres} m")
    if place.corner != move.from {
      wanted.push("Check line {at + 2} of your walk: the direction opens with {place.name}")
    }
  }

  walk = revisions.traced(map, "Start at Market Cross.\n{steps}.")
  expect walk.trace.moves == route

  found = walk.revised_if_open(town.some_blocks(map, route, shut)) else return
  lines = text(found, layout.lay_out(found).checks).lines()
  expect lines.filter(line => line.starts_with("Check line")).map(line => copy line.cut(',').0)
    == wanted
}

test "a place that doesn't open a direction raises no doubt" {
  words = each(
    "At Castle, there is a view. Turn left",
    "[At Castle, rest.] Turn left",
    "After passing Castle, turn left",
    "At the pump, with Castle in view, turn left",
  )
  expect not report_on("{one_step}\n2. {words} into Fish Street for 100 m.", "").contains("Check")
}

expect report_on("Tours start at Market Cross.\n1. From the Quay, head east for 100 m.", "")
  .contains(
    "Check line 3 of your walk: the direction opens with the Quay, but its leg begins at Market Cross."
  )

fn slip_report_on(steps: Str, closures: Str) -> Text {
  found = revisions.in_town("Start at Market Cross.\n{steps}", closures)
  for_slip(found, slips.plan(found))
}

test "a slip's report warns of each misreading, by the leaflet's numbers, and of nothing else" {
  steps = """
    1. Follow High Street for 95 m to the bank, then another 20 m.
    3. Turn left into leafy Mill Lane for 100 m. Mill Lane is steep. Most people turn left here.
    5. Turn right into Middle Row for 200 m, making your way west. A pump is on your right.
    7. At the Quay, turn left into East Street for 100 m.

    Distance: 900 m. You have walked 500 m. It comes to 500 m. Total length: not far.
    """

  expect slip_report_on(steps, "Mill Lane") == """
    Closed: Mill Lane. A detour of 200 m replaces 200 m.
    Missed: the Old Mill.
    Check step 1: a distance isn't part of any leg, so it isn't in the total.
    Check step 3: a sentence names a closed street, but was taken for a story.
    Check step 3: a sentence has a turn in it, but was taken for a story.
    Check step 5: a direction has a street or a compass point that wasn't taken for the way to go.
    Check line 5 of your walk: the direction opens with the Quay, but its leg begins at the corner of Middle Row and East Street.
    Check for a missing leg: "Distance: 900 m." is far from the 500 m that was traced.
    Total: 495 m.
    """
}

expect slip_report_on("{one_step} Most people turn left here.", "Mill Lane") == """
  No closure is on the route.
  Check step 1: a sentence has a turn in it, but was taken for a story.
  Total: 200 m.
  """
