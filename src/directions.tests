import ./streets { StreetMap }
import ./town

fn Direction.summary(self, map: StreetMap) -> Text {
  var parts: List<Text> = [
    match @cue {
      :side(side) => side.name
      :compass(compass) => compass.name
      :back => "back"
      :onward => "onward"
    },
  ]

  if @approach is some(distance) { parts.push("after {distance.metres}") }
  for named in @landmarks { parts.push("at {map.name_of(named)}") }
  if @street is some(street) { parts.push(map.streets[street].name) }
  if @unknown_street is some(name) { parts.push("{name}?") }
  if @distance is some(distance) { parts.push("{distance.metres}") }
  if @destination is some(named) { parts.push("to {map.name_of(named)}") }
  parts.join(" ")
}

fn clauses_of(text: Str) -> List<Clause> {
  clauses(town.map(), text, sentences.split(town.map(), text)[0], _ => false)
}

fn says(text: Str) -> Text {
  clauses_of(text).map(clause => clause.direction.summary(town.map())).join("; ")
}

test "a direction gives a turn, a street, a distance and a destination" {
  expect says("Turn left into Mill Lane and follow it for about 100 m to Middle Row.")
    == "left Mill Lane 100 to Middle Row"

  expect says("Head east along High Street as far as the Quay.") == "east High Street to the Quay"
  expect says("Turn right and follow North Road until you reach Castle.")
    == "right North Road to Castle"

  expect says("Continue to the junction with Fish Street.") == "onward to Fish Street"
  expect says("Turn left on to Mill Lane.") == "left Mill Lane"
  expect says("Turn left and walk on to Mill Lane.") == "left to Mill Lane"
  expect says("Walk 200 yards (183 m) down High Street.") == "onward High Street 183"
  expect says("Turn left into Mill Lane, home to the Old Mill and its 30 m chimney, for 100 m.")
    == "left Mill Lane 100"
}

test "words before the cue say where to turn" {
  expect says("At the Old Mill turn back along Mill Lane.") == "behind at the Old Mill Mill Lane"
  expect says("After 50 m, turn left off High Street into Mill Lane.")
    == "left after 50 at High Street Mill Lane"

  expect says("Cross Middle Row and continue along Mill Lane.") == "onward at Middle Row Mill Lane"
  expect says("The mill: turn left into Mill Lane.") == "left Mill Lane"
}

test "a sentence can hold several legs" {
  text = "Follow High Street (100 m), then left into Mill Lane and, after 100 m, turn right."
  expect says(text) == "onward High Street 100; left Mill Lane; right after 100"
  expect clauses_of(text).map(clause => clause.span.of(text)).join("|")
    == "Follow High Street (100 m)|left into Mill Lane|after 100 m, turn right."
}

test "a story is no direction, even if it names a street" {
  story = each(
    "Carts turn left into Mill Lane on market days.",
    "After the war, trams would turn left into Mill Lane.",
    "At dawn pilgrims walk along High Street.",
    "Take time to look down Mill Lane, 200 m long.",
    "Turn round to see the view.",
    "Cross High Street to read the plaque.",
    "Go into Evans Bakery for a bun.",
    "Here, be sure not to turn left into Mill Lane.",
  )

  expect says(story) == ""
}

expect says("Turn left into Mil Lane for 50 m.") == "left Mil Lane? 50"
expect says("Continue along the Hihg Street.") == "onward Hihg Street?"
expect clauses_of("Turn left into Mill Lane and follow it for 50 m.")[0].direction.is_plain
expect not clauses_of("Turn left into {each("leafy", "[sic]")} Mill Lane.")[0].direction.is_plain
