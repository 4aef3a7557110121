import ./guide
import ./town

// The legs after the first, which ends at the corner of High Street and Mill Lane.
fn route(steps: Str) -> Text {
  map = town.map()
  walk = guide.read(map, "Start at Market Cross.\n1. Head east for 100 m.\n2. {steps}")
  found = tracing.trace(map, walk) catch problem { return problem.message }
  List.filled_by(walk.legs.size - 1, leg => town.labels(map, found.leg(leg + 1))).join(", ")
}

test "each wording in the rule turns the walker round" {
  pause = each(". Now ", ", then ", ", see the wheel and ", ". It's old.\n3. Now ")
  back = each(
    "walk back for 50 m",
    "return to High Street",
    "go straight back to High Street",
    "follow Mill Lane back. Continue to High Street",
    "take Mill Lane and walk back to High Street",
    "go back and walk 50 m",
    "go back. Follow Mill Lane for 50 m",
    "return south along Mill Lane for 50 m",
    "return via Mill Lane to High Street",
    "turn south and walk 50 m",
    "head south-west for 50 m",
    "go south-east along Mill Lane. Head south for 50 m",
  )

  expect route("Turn left into Mill Lane{pause}{back}.") == "b m, m b"
}

test "a destination is ahead or behind from where the direction begins" {
  expect route("Turn left into Mill Lane. Walk back to the Old Mill.") == "b m"
  start = each(". At Middle Row,", ". After 100 m,", " for 100 m. Now", ", and at Middle Row")
  expect route("Turn left into Mill Lane{start} walk back to the Old Mill.") == "b m f, f m"
}

test "back is homeward if the destination is ahead, or turning round doesn't fit" {
  out = "Turn left into Mill Lane{each(". Now", ", then")} walk back"
  expect route("{out} to North Road.") == "b m f j"
  expect route("{out} along Mill Lane. Continue to Middle Row.") == "b m f"
  expect route("{out} for 100 m. Turn right for 100 m. Turn left into Fish Street for 100 m.")
    == "b m f, f g, g k"
  expect route("{out} for 200 m. At North Road, turn left for 100 m.") == "b m f j, j i"
  expect route("{out} along Middle Row to West Street.") == "b m f, f e"
}

test "other wordings don't turn the walker round" {
  expect route("Turn left into Mill Lane. Follow it back for 100 m.") == "b m f"
  expect route("Turn left. Walk back along Mill Lane for 100 m.") == "b m f"
  expect route("Turn left for 100 m. Follow Middle Row. Head west to West Street.") == "b m f, f e"
}

test "words that are only a direction if they turn the walker round are otherwise a story" {
  story =
    each("Return via West Street to Market Cross.", "At the Old Mill, head north.", "Go back.")
  expect route("Turn left for 100 m. {story} Turn right into Middle Row. Go back for 100 m.")
    == "b m f, f g, g f"
}

test "a turn that runs on with 'and' is one direction, unless its destination is behind" {
  expect route("Turn left into Mill Lane and walk back 100 m.") == "b m f"
  expect route("Turn left into Mill Lane and return to High Street.") == "b m, m b"
}

test "turning round and walking back is one turn" {
  link = each(" and", ". Now")
  expect route("Turn left into Mill Lane. At the Old Mill, turn round{link} walk back for 50 m.")
    == "b m, m b"
}

test "each side trip is judged by itself, and a later fault is reported at its own step" {
  trips = "Turn left into Mill Lane. Go back for 50 m. Turn left into High Street. "
    + "Walk back to Fish Street. Turn left into Fish Street. Walk south for 100 m."
  expect route(trips) == "b m, m b, b c, c g, g c"
  expect route("{trips}\n3. Turn left for 900 m.").starts_with("can't follow step 3")
}

test "ways back in a row are traced as 'turn back' is, however each is worded" {
  set_time_limit(120s)
  count = each(2..5)
  out = "Continue along High Street to East Street"
  goal = if count % 2 == 1 { "Fish Street" } else { "East Street" }
  (pause, ending) =
    each((". Now ", " for 100 m"), (". Now ", " for 100 m to {goal}"), (", then ", " to {goal}"))
  var worded = ""
  for _ in 0..count {
    worded.add("{pause}{each("return", "walk back", "turn back")} along High Street")
  }

  wanted = route(out + "{pause}turn back along High Street".repeat(count) + ending)
  expect wanted.count(",") == count and route(out + worded + ending) == wanted
}

test "the last of several ways back may be worded as a compass point or a destination behind" {
  last = each("Walk west along High Street for 100 m to", "Follow High Street back to")
  returns = "Return along High Street. ".repeat(2)
  expect route("Continue to East Street. {returns}{last} Fish Street.") == "b c d, d c, c d, d c"
}
