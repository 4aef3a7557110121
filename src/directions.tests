import ./clauses { Clause }
import ./streets { StreetMap }
import ./town
import ./sentences

fn Direction.summary(self, map: StreetMap) -> Text {
  var parts: List<Text> = [
    match @cue {
      :side(side) => side.name
      :compass(compass) => compass.name
      :back => "back"
      :onward => "onward"
    },
  ]

  if @approach is some(distance) { parts.push("after {distance.metres}") }
  for named in @landmarks { parts.push("at {map.name_of(named)}") }
  if @street is some(street) { parts.push(map.streets[street].name) }
  if @unknown_street is some(name) { parts.push("{name}?") }
  if @distance is some(distance) { parts.push("{distance.metres}") }
  if @destination is some(named) { parts.push("to {map.name_of(named)}") }
  parts.join(" ")
}

fn clauses_of(text: Str) -> List<Clause> {
  clauses.split(town.map(), text, sentences.split(town.map(), text)[0], (_, _) => false)
}

fn says(text: Str) -> Text {
  clauses_of(text).map(clause => clause.direction.summary(town.map())).join("; ")
}

test "a direction gives a turn, a street, a distance and a destination" {
  expect says("Turn left into Mill Lane and follow it for about 100 m to Middle Row.")
    == "left Mill Lane 100 to Middle Row"

  expect says("Head east along High Street as far as the Quay.") == "east High Street to the Quay"
  expect says("Turn right and follow North Road until you reach Castle.")
    == "right North Road to Castle"

  expect says("Continue to the junction with Fish Street.") == "onward to Fish Street"
  expect says("Turn left on to Mill Lane.") == "left Mill Lane"
  expect says("Turn left and walk on to Mill Lane.") == "left to Mill Lane"
  expect says("Walk 200 yards (183 m) down High Street.") == "onward High Street 183"
  expect says("Turn left into Mill Lane, home to the Old Mill and its 30 m chimney, for 100 m.")
    == "left Mill Lane 100"
}

test "words before the cue say where to turn" {
  expect says("At the Old Mill turn back along Mill Lane.") == "behind at the Old Mill Mill Lane"
  expect says("After 50 m, turn left off High Street into Mill Lane.")
    == "left after 50 at High Street Mill Lane"

  expect says("Cross Middle Row and continue along Mill Lane.") == "onward at Middle Row Mill Lane"
  expect says("The mill: turn left into Mill Lane.") == "left Mill Lane"
}

test "a sentence can hold several legs" {
  text = "Follow High Street (100 m), then left into Mill Lane and, after 100 m, turn right."
  expect says(text) == "onward High Street 100; left Mill Lane; right after 100"
  expect clauses_of(text).map(clause => clause.span.of(text)).join("|")
    == "Follow High Street (100 m)|left into Mill Lane|after 100 m, turn right."
}

test "a story is no direction, even if it names a street" {
  story = each(
    "Carts turn left into Mill Lane on market days.",
    "After the war, trams would turn left into Mill Lane.",
    "At dawn pilgrims walk along High Street.",
    "Take time to look down Mill Lane, 200 m long.",
    "Turn round to see the view.",
    "Cross High Street to read the plaque.",
    "Go into Evans Bakery for a bun.",
    "Here, be sure not to turn left into Mill Lane.",
  )

  expect says(story) == ""
}

expect says("Turn left into Mil Lane for 50 m.") == "left Mil Lane? 50"
expect says("Continue along the Hihg Street.") == "onward Hihg Street?"
expect clauses_of("Turn left into Mill Lane and follow it for 50 m.")[0].ties.is_plain
expect not clauses_of("Turn left into {each("leafy", "[sic]")} Mill Lane.")[0].ties.is_plain

table Description | text: Str {
  passing         | "passing the Old Mill after 50 m"
  past            | "past the Old Mill after 50 m"
  turning         | "passing the turning into Fish Street"
  ignored         | "ignoring Fish Street"
  view            | "with a view down Fish Street to Castle"
  beside          | "with Fish Street on your left"
  likened         | "which is similar to Castle"
  paved           | "cobbled for 50 m"
  history         | "where carts queued for 50 m and horses pulled up to Castle"
  hall            | "whose hall is 50 m long and whose dome is 20 m across"
  size            | "a street 12 m in width"
}

test "a description changes nothing that a direction says of its leg" {
  (opening, ending) = each(
    ("Turn left into Mill Lane", "and walk 100 m to Middle Row"),
    ("Turn left", "into Mill Lane as far as Middle Row"),
    ("Walk 100 m along Mill Lane", "to Middle Row"),
    ("Go straight on", "to Middle Row"),
    ("Head north", "for 100 m to Middle Row"),
  )
  (aside, plain) = (each(Description.all).text, says("{opening} {ending}."))
  expect says("{opening}, {aside}, {ending}.") == plain
  expect says("{opening} ({aside}) {ending}.") == plain
  expect says("{opening} {ending}, {aside}.") == plain
}

test "a description gives what the direction leaves out" {
  expect says("Take the first left, {each("which is", "past the pump into")} Mill Lane.")
    == "left Mill Lane"
  expect says("Follow Mill Lane, which runs for 100 m to Middle Row.")
    == "onward Mill Lane 100 to Middle Row"

  expect says("Follow Mill Lane passing the Old Mill for 100 m.") == "onward Mill Lane 100"
  expect says("Follow Mill Lane to the Old Mill, where you continue to Middle Row.")
    == "onward Mill Lane to Middle Row"
}

expect says("Follow Mill Lane, passing the Old Mill after 50 m.") == "onward Mill Lane"
expect says("Follow Mill Lane, reaching the Old Mill after 50 m.") == "onward Mill Lane 50"

expect says("Turn left into Mill Lane{each(", and", ";", " and")} after 50 m you will see a mill.")
  == "left Mill Lane 50"

test "an order's own figure is the leg's length, with or without 'for'" (far: u8, other: u8) {
  set_time_limit(120s)
  order = each(
    "Walk",
    "Turn left into Mill Lane and walk",
    "Turn left and go",
    "Turn left and climb",
    "Turn left and follow it",
    "Turn left 20 m past the pump and continue",
    "Head north-east",
    "Go straight on",
    "Walk back",
    "Walk up Mill Lane",
    "Follow Mill Lane north",
  )
  (metres, hedge) = (Int(far) + 1, ["", "about ", "roughly ", "a further "][Int(other) % 4])
  tail = each("", ", uphill for {other} m", " ({other} yards)", " ({other} m of it cobbled)")
  said = says("{order} {hedge}{metres} m{tail}.")
  expect said.ends_with(" {metres}") and said == says("{order} for {hedge}{metres} m{tail}.")
}
