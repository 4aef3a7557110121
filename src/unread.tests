import ./town
import ./tracing

// The line that's refused in a walk from Market Cross, whose steps begin on line 2.
fn refused_line(steps: Str, heading: Str = "") -> Int? {
  map = town.map()
  walk = guide.read(map, "{heading} Start at Market Cross.\n{steps}")
  find(map, walk.passages(), tracing.trace(map, walk).moves)?.line
}

const first_leg = "1. Head east along High Street for 100 m."
const last_leg = "2. Turn left into Mill Lane and walk 100 m."

// Whether the words are refused between the two directions, and after them.
fn is_refused(words: Str, heading: Str = "") -> (Bool, Bool) {
  (
    refused_line("{first_leg} {words}\n{last_leg}", heading) == 2,
    refused_line("{first_leg}\n{last_leg}{each(" ", "\n\n")}{words}", heading) is not none,
  )
}

test "a way along a street is refused anywhere if it has a distance" {
  link = each("along", "up", "down", "into", "onto", "FOLLOW")
  expect is_refused("Pilgrims {link} {each("", "the ")}Fish Street for 30 yards.") == (true, true)
}

expect is_refused("A well is 20 m along [Fish Street](map.html).") == (true, true)
expect is_refused("Wander [slowly] up *Fish Street*, or most of it, for 20 m.") == (true, true)

test "a way to a place is only refused if no direction comes later" {
  place = each("the Old Mill", "Castle", "Market Cross")
  expect is_refused("Carts rolled up Mill Lane to {place}.") == (false, true)
  expect refused_line("1. Follow High Street to the Quay. Carts came down Mill Lane to the Quay.")
    is none

  view = "1. Follow High Street, with a view up Mill Lane to {place}, as far as Mill Lane"
  expect refused_line("{view}.") == 2
  expect refused_line("{view}, then turn left into Mill Lane for 100 m.") is none
}

test "it takes both halves, in one sentence and outside brackets" {
  story = each(
    "Carts rolled up Mill Lane.",
    "Carts rolled up Mill Lane to Middle Row.",
    "Carts rolled up Mill Lane from the Quay.",
    "Mill Lane runs 200 m, and leads to the Old Mill.",
    "Carts rolled up Mill Lane. It runs 200 m.",
    "Carts rolled up steep Mill Lane for 200 m.",
    "Look up: Mill Lane has a 30 m chimney.",
    "Carts rolled up Mill Lane [for 200 m].",
    "[Carts rolled up Mill Lane for 200 m. They went down High Street to the Quay.]",
  )
  expect is_refused(story) == (false, false)
}

test "nothing before the first direction is refused" {
  words = "The car park is 50 m up West Street."
  expect refused_line("1. {words} Head east for 100 m.", words) is none
}

test "the total isn't a way to go" {
  summary = "This 200 m walk has led you up Mill Lane."
  expect is_refused(summary, "Total distance: 200 m.") == (false, false)
  expect is_refused(summary, "A 200 m stroll.") == (false, false)

  // Between the directions, only the very figure that's given elsewhere is the total.
  expect is_refused(summary, each("", "Total distance: 210 m.")) == (true, false)
  expect is_refused("Total distance: 5 km, mostly up Mill Lane.") == (true, false)
}

test "a figure isn't the total just because it's as long as the legs that were read" {
  expect is_refused("The route goes along Middle Row for 200 m.", "Total distance: 400 m.")
    == (true, true)

  expect is_refused("Wander along Middle Row for 200 m.", "Total distance: 200 m.") == (true, true)
}

test "the words that a leg uses don't count" {
  direction = each(
    "Turn left into Mill Lane and walk 100 m, past a 30 m chimney.",
    "Turn left into Mill Lane and walk 100 m along Mill Lane, past a 30 m chimney.",
    "Turn left into Mill Lane, by a 30 m spire, and follow Mill Lane for 100 m.",
    "Turn left into Mill Lane. Follow Mill Lane for 100 m, past a 30 m chimney.",
    "Turn left for 100 m, up Mill Lane, past a 30 m chimney.",
    "Turn left into Mill Lane, then north up Mill Lane for 100 m (110 yards).",
    "Turn left into Mill Lane for 100 m (110 yards), with a view down Middle Row.",
    "Turn left into Mill Lane, with a view down High Street, and walk 50 m to the Old Mill.",
    "At the turning into Mill Lane, turn left for 100 m, past a 30 m chimney.",
    "After 100 m along High Street, turn left into Mill Lane for 100 m.",
    "After 100 m, at the turning into Mill Lane, turn left for 100 m.",
  )
  expect refused_line("{first_leg}\n2. {direction}") is none
}

expect refused_line(
  "1. Head east. Follow High Street.\n2. After 100 m up it, turn left for 100 m, "
    + "with a view down Mill Lane."
) is none

test "the words at either end of a direction count if no leg uses them" {
  direction = each(
    "Turn left into Mill Lane for 100 m, then east along Middle Row for 100 m.",
    "Turn left into Mill Lane and walk 50 m, then back down Mill Lane for 50 m.",
    "Turn left into Mill Lane for 50 m and back down Mill Lane for 50 m.",
    "Turn left into Mill Lane for 100 m, then return south along Fish Street for 100 m.",
    "Turn left into Mill Lane, with a view down High Street to a 30 m spire, and walk 100 m.",
    "Turn left for 100 m by a 30 m spire, then take Middle Row east for 100 m, up Fish Street.",
    "Now wander up Mill Lane for 50 m and back, then continue along High Street for 100 m.",
    "After wandering up Mill Lane for 100 m, continue along High Street for 100 m.",
    "Wander along High Street for 100 m; turn left for 100 m.",
  )
  expect refused_line("{first_leg}\n2. {direction}") == 3
}

test "a leg can't borrow its figure from a way that follows 'then'" {
  direction = each(
    "Turn left into Mill Lane, then east along Middle Row for 100 m.",
    "Turn left into Mill Lane as far as Middle Row and then 100 m along Middle Row.",
    "Turn left into Mill Lane and walk to the Old Mill, then back down Mill Lane for 50 m.",
    "Turn left to the Old Mill, then back down Mill Lane for 50 m.",
  )
  expect refused_line("{first_leg}\n2. {direction}") == 3
}

test "a leg keeps a figure that only comes after another street's name" {
  direction = each(
    "Continue along High Street past the turning into Fish Street for 200 m.",
    "Continue along High Street, past shops and then a turning into Fish Street, for 200 m.",
  )
  expect refused_line("{first_leg}\n2. {direction}") is none
}

test "the first sentence is quoted whole, from the line where it begins" {
  map = town.map()
  walk = guide.read(map, """
    1. From Market Cross, follow High Street for 100 m. It has
       shops. Turn left [sic] for 100 m,
       then take Middle Row east for 100 m, and so
       up Fish Street for 100 m. Wander along North Road for 100 m.
    """)
  found = find(map, walk.passages(), tracing.trace(map, walk).moves)
  quote = "Turn left [sic] for 100 m, then take Middle Row east for 100 m, "
    + "and so up Fish Street for 100 m."
  expect found?.line == 2 and found?.message.starts_with("\"{quote}\" ") == true
}
