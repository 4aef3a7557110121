import ./town

fn joined(passages: [Passage]) -> Text {
  passages.map(passage => passage.gap + passage.text).join("")
}

fn complaint(text: Str) -> Text {
  _ = read(town.map(), text) catch problem { return "{problem.line else 0}: {problem.message}" }
  ""
}

fn start_of(text: Str) -> Text {
  map = town.map()
  map.corners[read(map, text).start.corner].label
}

const sample = """
  A walk
  Start at Market Cross.

  1) Follow High Street, then turn left into Mill Lane. It's narrow. Follow it
     for 50 m. The mill shut in
  1920. See step
     2. It tells more.

  2) Only a story.
  3) Continue to Middle Row and turn right.
  4) Follow Middle Row for 100 m.

     Still step four.

  Thank you.

  """

test "the text is divided into steps and legs, and none of it is lost" {
  guide = read(town.map(), sample)
  expect guide.steps.map(step => step.marker.text()) == ["1) ", "2) ", "3) ", "4) "]
  expect guide.legs.map(leg => leg.line) == [4, 4, 10, 10]
  expect guide.legs.map(leg => leg.direction.distance?.metres else 0) == [0, 50, 0, 100]
  expect joined(guide.closing) == "\n\nThank you."

  steps = guide.steps.map(step => step.gap + step.marker.text() + joined(step.passages))
  expect joined(guide.opening) + steps.join("") + joined(guide.closing) + guide.last_gap == sample
}

test "the start is a place or a junction" {
  expect start_of("The walk begins at the Quay.\n1. Follow High Street.") == "q"
  expect start_of("Mass begins at Castle.\n1. Start at the Quay and follow High Street.") == "q"
  expect start_of("1. From the corner of Mill Lane and Middle Row, follow Mill Lane.") == "f"
}

test "what can't be read is reported with its line" {
  expect complaint("Just prose.") == "0: no line begins with a step number, such as 1."
  expect complaint("1. Just prose.").starts_with("0: no step gives a direction")
  expect complaint("Hi\n1. Follow High Street.").starts_with("2: before this, say where to start")
  expect complaint("1. Hi.\nTurn left into Mil Lane.") == "2: Mil Lane isn't a street on the map"
  expect complaint("1. Turn left for tea.").starts_with("1: this turn names no street")
}

table Numbered | text: Str {
  list         | "\n\nLook for:\n1. A pump.\n2. A well.\n3. A trough.\n4. A cat.\n"
  short_list   | "\n\n1. A pump.\n2. A well.\n"
  house        | " He lived at number\nN. It is green."
  reference    | " See step\nN. It says more."
  note         | " [In summer:\nN. Turn back along High Street for 100 m.]"
}

test "other numbered lines never change which lines are the steps" (size: u8, at: u8, n: u8) {
  steps = Int(size) % 6 + 2
  (place, other) = (Int(at) % (steps + 1), each(Numbered.all))
  var text = "Start at Market Cross."
  for step in 0..=steps {
    if step > 0 {
      text.add("\n{step}. Head {if step % 2 == 1 { "east" } else { "west" }} for 100 m.")
    }

    // A last line with the next number could as well be a step.
    number = Int(n) % 9 + 1
    if step == place and (other != :house or number != steps + 1) {
      text.add(other.text.replace("N.", "{number}."))
    }
  }

  guide = read(town.map(), text)
  expect guide.steps.map(step => step.marker.number) == List.filled_by(steps, index => index + 1)
  expect guide.steps.all(step => step.passages[0].is_direction())
  expect guide.legs.size == steps
}

test "steps may skip or repeat a number, lack a full stop, or only tell a story" {
  numbers = each([1, 2, 3, 4], [1, 1, 1, 1], [1, 2, 2, 3], [0, 1, 5, 9], [1, 2, 13, 14])
  texts = ["Look round", "Head east for 100 m", "Head east for 100 m", "Rest"]
  var text = "Start at Market Cross"
  stop = each("", ".")
  for at, number in numbers { text.add("{stop}\n{number}. {texts[at]}") }
  expect read(town.map(), text).steps.map(step => step.marker.number) == numbers[..]
}

expect read(
  town.map(),
  "A walk\n1. Start at Market Cross. Head east for 100 m.\n1. Go on for 100 m.",
).legs.size == 2

table Prose | text: Str {
  title     | "Meet the Merchants of PLACE\n\n"
  coffee    | "Start your day with coffee at PLACE. "
  begin     | "Begin at PLACE if you like. "
  tours     | "Tours start at PLACE. "
  hour      | "Start at ten, when PLACE opens. "
  corner    | "Meet us where Fish Street crosses North Road. "
  note      | "[Start at PLACE.] "
}

fn prose(parts: [(Prose, u8)]) -> Text {
  places = town.map().places
  parts.first_items(3)
    .map(((kind, place)) => kind.text.replace("PLACE", places[Int(place) % places.size].name))
    .join("")
}

test "no other words move the start that 'Start at' gives" (
  before: List<(Prose, u8)>,
  after: List<(Prose, u8)>,
) {
  set_time_limit(120s)
  (start, label) = each(
    ("Start at the Quay", "q"),
    ("Leave Castle behind, and start at the Quay", "q"),
    ("Start at the corner of Mill Lane and Middle Row, near the Old Mill", "f"),
    ("START AT THE JUNCTION OF MILL LANE WITH HIGH STREET", "b"),
  )
  (earlier, later) = (prose(before), prose(after))
  walk = each(
    "{earlier}{start}. {later}Start at Castle if you're late.\n1. Head west for 100 m.",
    "1. {earlier}{start}. {later}From Castle, head west for 100 m.",
    "{earlier}\n1. {start} and head west for 100 m. {later}",
  )
  expect start_of(walk) == label
}

test "other wordings give the start where there's no 'Start at'" {
  opening = each(
    "Meet us by the Quay.",
    "Start at ten from the Quay.",
    "Meet the Lords of Castle\n\nWe start at the Quay.",
  )
  expect start_of("{opening}\n1. Head west for 100 m. Start at Castle next time.") == "q"
}
