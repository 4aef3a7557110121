import ./town

fn joined(passages: [Passage]) -> Text {
  passages.map(passage => passage.gap + passage.text).join("")
}

fn complaint(text: Str) -> Text {
  _ = read(town.map(), text) catch problem { return "{problem.line else 0}: {problem.message}" }
  ""
}

fn start_of(text: Str) -> Text {
  map = town.map()
  map.corners[read(map, text).start.corner].label
}

const sample = """
  A walk
  Start at Market Cross.

  1) Follow High Street, then turn left into Mill Lane. It's narrow. Follow it
     for 50 m. The mill shut in
  1920. See step
     2. It tells more.

  2) Only a story.
  3) Continue to Middle Row and turn right.
  4) Follow Middle Row for 100 m.

     Still step four.

  Thank you.

  """

test "the text is divided into steps and legs, and none of it is lost" {
  guide = read(town.map(), sample)
  expect guide.steps.map(step => step.marker.text()) == ["1) ", "2) ", "3) ", "4) "]
  expect guide.legs.map(leg => leg.line) == [4, 4, 10, 10]
  expect guide.legs.map(leg => leg.direction.distance?.metres else 0) == [0, 50, 0, 100]
  expect joined(guide.closing) == "\n\nThank you."

  steps = guide.steps.map(step => step.gap + step.marker.text() + joined(step.passages))
  expect joined(guide.opening) + steps.join("") + joined(guide.closing) + guide.last_gap == sample
}

expect read_marker("## Step 12: Go") == Marker { prefix: "## Step ", number: 12, suffix: ": " }
expect read_marker("**3.** Go") == Marker { prefix: "**", number: 3, suffix: ".** " }
expect read_marker(each("1.5 km", "In 3. Go", "10: Go", "99999999999999999999. Go")) is none

test "the start is a place or a junction" {
  expect start_of("The walk begins at the Quay.\n1. Follow High Street.") == "q"
  expect start_of("Mass begins at Castle.\n1. Start at the Quay and follow High Street.") == "q"
  expect start_of("1. From the corner of Mill Lane and Middle Row, follow Mill Lane.") == "f"
}

test "what can't be read is reported with its line" {
  expect complaint("Just prose.") == "0: no line begins with a step number, such as 1."
  expect complaint("1. Just prose.").starts_with("0: no step gives a direction")
  expect complaint("Hi\n1. Follow High Street.").starts_with("2: before this, say where to start")
  expect complaint("1. Hi.\nTurn left into Mil Lane.") == "2: Mil Lane isn't a street on the map"
  expect complaint("1. Turn left for tea.").starts_with("1: this turn names no street")
}
