import ./town

fn texts(text: Str) -> Text {
  split(town.map(), text).map(sentence => sentence.span.of(text)).join("|")
}

expect texts(" Go 1.5 km. Look up!  “Who?” he said. ") == "Go 1.5 km.|Look up!|“Who?”|he said."
expect texts("See St. Anne's Church. Dr. J. Fell did.") == "See St. Anne's Church.|Dr. J. Fell did."
expect texts("Cross Broad St. Turn left.") == "Cross Broad St.|Turn left."

expect texts("The Mill\nTurn left by\nCastle Hill\n\nand on")
  == "The Mill|Turn left by\nCastle Hill|and on"

expect texts("[Shut. Sorry.] Go [a. B] on.[1] Stop. [x]")
  == "[Shut. Sorry.]|Go [a. B] on.|[1]|Stop.|[x]"

expect texts("") == "" and texts("[only a note]") == "[only a note]"

test "names and distances are single tokens, and notes have none" {
  map = town.map()
  [sentence] = split(map, "Pass [Castle] the OLD\n mill and [Castle](c) for 20m")[..] else {
    panic("one sentence")
  }

  meanings = sentence.tokens.map(token => match token.meaning {
    :word => token.word
    :name(named) => "<{map.name_of(named)}>"
    :distance(distance) => "<{distance.metres}>"
  })

  expect meanings.join(" ") == "pass the <the Old Mill> and <Castle> c for <20>"
}

table Piece | text: Str {
  word      | "Turn"
  name      | "Mill Lane"
  number    | "1"
  stop      | "."
  space     | " "
  newline   | "\n"
  opening   | "["
  closing   | "]"
  link      | "("
  accent    | "é"
}

test "only white space is left out" (pieces: List<Piece>) {
  text = pieces.map(piece => piece.text).join("")
  var end = 0
  for sentence in split(town.map(), text) {
    expect end <= sentence.span.start and text[end..sentence.span.start].is_blank()
    end = sentence.span.end
  }

  expect text[end..].is_blank()
}
