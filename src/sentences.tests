import ./map_file
import ./town

fn texts(text: Str) -> Text {
  split(town.map(), text).map(sentence => sentence.span.of(text)).join("|")
}

expect texts(" Go 1.5 km. Look up!  “Who?” he said. ") == "Go 1.5 km.|Look up!|“Who?”|he said."
expect texts("See St. Anne's Church. Dr. J. Fell did.") == "See St. Anne's Church.|Dr. J. Fell did."
expect texts("Cross Broad St. Turn left.") == "Cross Broad St.|Turn left."

expect texts("The Mill\nTurn left by\nCastle Hill\n\nand on")
  == "The Mill|Turn left by\nCastle Hill|and on"

expect texts("[Shut. Sorry.] Go [a. B] on.[1] Stop. [x]")
  == "[Shut. Sorry.]|Go [a. B] on.|[1]|Stop.|[x]"

expect texts("") == "" and texts("[only a note]") == "[only a note]"

test "names and distances are single tokens, and notes have none" {
  map = town.map()
  [sentence] = split(map, "Pass [Castle] the OLD\n mill and [Castle](c) for 20m")[..] else {
    panic("one sentence")
  }

  meanings = sentence.tokens.map(token => match token.meaning {
    :word => token.word
    :name(named) => "<{map.name_of(named)}>"
    :distance(distance) => "<{distance.metres}>"
  })

  expect meanings.join(" ") == "pass the <the Old Mill> and <Castle> c for <20>"
}

table Piece | text: Str {
  word      | "Turn"
  name      | "Mill Lane"
  number    | "1"
  stop      | "."
  space     | " "
  newline   | "\n"
  opening   | "["
  closing   | "]"
  link      | "("
  accent    | "é"
}

test "only white space is left out" (pieces: List<Piece>) {
  text = pieces.map(piece => piece.text).join("")
  var end = 0
  for sentence in split(town.map(), text) {
    expect end <= sentence.span.start and text[end..sentence.span.start].is_blank()
    end = sentence.span.end
  }

  expect text[end..].is_blank()
}

fn meanings(map: StreetMap, text: Str) -> List<Meaning> {
  split(map, text).flat_map(sentence => sentence.tokens.map(token => token.meaning))
}

test "two sentences say the same together as apart" {
  map = map_file.read(town.map_text + "\nsight Wall Walk: b\nsight Castle Hill: c")
  last = each("wall", "Wall", "market", "Market", "Castle", "mill", "old", "1820")
  first = each("Walk", "Cross", "Hill", "Lane", "Mill", "Feet", "Miles")
  (one, other) = ("See the {last}", "{first} on.")
  joint = each(". ", ".\n", "! ", ".” ", "\n\n")
  expect meanings(map, one + joint + other) == meanings(map, one) + meanings(map, other)
}

test "an order or a unit after a pause is a word of its own" {
  (last, first) = each(("market", "cross"), ("Market", "cross"), ("1820", "yards"))
  text = "At the {last}{each(", ", "; ", ": ", " — ", " - ", " (")}{first} on."
  expect meanings(town.map(), text).all(meaning => meaning is :word)
}

test "a name or a distance can have punctuation of its own" {
  (name, written) = each(
    ("St Cross", "St. Cross"),
    ("Gen Gordon", "Gen. Gordon"),
    ("Mary's Redcliffe", "Mary's, Redcliffe"),
    ("the Westward Ho! Walk", "Westward Ho! Walk"),
    ("Wall Walk", "Wall\nWalk"),
    ("Wall Walk", "wall-walk"),
  )
  expect meanings(map_file.read("{town.map_text}\nsight {name}: b"), written) is [:name(_)]
  expect meanings(town.map(), "90{each("-", "\n   ", "\u{a0}", "** ")}metre") is [:distance(_)]
}

test "a distance is read whole, however its number is written" (whole: u8, quarters: u8) {
  (km, part) = (Int(whole) + 1, Int(quarters) % 3 + 1)
  (sign, digits, metres) = (["¼", "½", "¾"][part - 1], 250 * part, 1000 * km + 250 * part)
  (number, unit, wanted) = each(
    ("{km}.{digits}", "km", metres),
    ("{km}{sign}", "km", metres),
    ("{km} {sign}", "km", metres),
    ("{km} {part}/4", "km", metres),
    ("{km},{digits}", "m", metres),
    ("{km} {digits}", "m", metres),
    ("{km}\u{202f}{digits}", "m", metres),
    ("{metres - 50}-{metres + 50}", "m", metres),
    ("{sign}", "km", digits),
    ("{part}/4", "km", digits),
    (".{digits}", "km", digits),
  )
  text = "Go {number} {unit} on."
  [sentence] = split(town.map(), text)[..] else panic("one sentence")
  found = sentence.tokens.filter_map(token => token.distance())
  expect found.map(figure => (figure.number.of(text), Int(figure.metres))) == [(number[..], wanted)]
}

test "other figures that follow one another are two distances" {
  text = each(
    "1.5 km 60 m",
    "1-2 km 60 m",
    "1 km, 60 m",
    "1 km (60 m)",
    "1 km\n\n60 m",
    "1 km 60 yards",
    "1 mile 60 m",
    "60 m 1 km",
  )
  expect meanings(town.map(), text) is [:distance(_), :distance(_)]
}
