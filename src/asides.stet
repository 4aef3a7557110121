// Tells the words of a direction that say where to go from those that only describe something.
import ./cues
import ./sentences { Token }

pub type Role =
  | order
  | passing  // "past the Old Mill"
  | beside   // "with a view down Mill Lane"
  | about    // "which leads to the Quay" or "cobbled for 50 m"

pub fn Role.describes(self) -> Bool { self is :beside | :about }

// The role of the words that begin here, or none if they carry on from those before.
fn opened(tokens: [Token]) -> Role? {
  (token, next) = (tokens[0], tokens.get(1))
  if token.is_one_of("which whose who") { return :about }
  if token.word == "passing" { return :passing }
  if not token.opens_phrase() {
    is_order =
      token.is_one_of("and then") and tokens.size > 1 and cues.phrase(tokens[1..]) is not none
    return if is_order { :order } else { none }
  }

  match token.word {
    "past" => :passing
    "with" | "ignoring" => :beside
    "where" if next?.word != "you" => :about
    word if word.ends_with("ed") and word != "proceed" => :about
    else => :order
  }
}

// The role of each of a direction's words. `cue` is where its order begins.
pub fn roles(tokens: [Token], cue: Int) -> List<Role> {
  var found = List.filled(cue + 1, Role.order)
  for at in cue + 1..tokens.size { found.push(opened(tokens[at..]) else found[at - 1]) }
  found
}

// Whether the figure at `at` is how big or far off something is, as in "its 30 m chimney".
pub fn is_size(tokens: [Token], at: Int) -> Bool {
  if at > 0 and tokens[at - 1].is_one_of("the a an its") { return true }
  match tokens[at + 1..] {
    [next, ..] if next.opens_phrase() => false
    [link, noun, ..] if link.word == "in" => noun.is_one_of("height width length depth diameter")
    [link, next, ..] if link.word == "across" => next.opens_phrase()
    [next, ..] => next.is_one_of("high tall wide deep long thick across away above")
    [] => false
  }
}
