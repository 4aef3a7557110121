// Finds where a walk starts. README.md gives the rule.
import ./guide { Passage }
import ./sentences { Token }
import ./streets { CornerId, Named, StreetMap }
import ./cues

// `position` is that of the passage that gives the start. `in_direction` is how the first direction
// names it, if that's the passage.
pub data Start { corner: CornerId, position: (Int, Int), in_direction: Text? }

// The ways to give a start, surest first.
type Wording =
  | start_at         // "Start at Market Cross"
  | others_start_at  // "Tours start at Market Cross"
  | opening_verb     // "Meet us by Market Cross"
  | later_verb       // "The walk begins at Market Cross"
  | landmark         // "From Market Cross, head north"

// The corner that a place or two streets stand for, and the words for it.
fn named_corner(map: StreetMap, names: [Named]) -> (CornerId, Text)? {
  if names is [:place(place), ..] { return (map.places[place].corner, map.places[place].name) }
  [:street(street), :street(other), ..] = names else return none
  shared_corners = map.streets[street].corners.filter(corner => map.is_at(corner, :street(other)))
  [corner] = shared_corners[..] else return none
  (corner, "the corner of {map.streets[street].name} and {map.streets[other].name}")
}

// The names that these words begin with, as in "the corner of High Street and Mill Lane".
fn leading_names(tokens: [Token]) -> List<Named> {
  links = "the corner junction crossroads intersection of and with"
  end = tokens.find_where(token => token.name() is none and not token.is_one_of(links))
  tokens[..end else tokens.size].filter_map(token => token.name())
}

// Each way in which a passage may give the start, with the names that follow.
fn mentions(passage: Passage) -> List<(Wording, List<Named>)> {
  tokens = passage.tokens
  var found = List<(Wording, List<Named>)>()
  for at, token in tokens {
    if passage.direction() is some(clause) and token.span.start >= clause.spans.cue.start { break }

    if token.word != "start" or tokens.get(at + 1)?.word != "at" { continue }
    is_order =
      at == 0 or token.follows_pause() or tokens[at - 1].is_one_of("{cues.connectives} please")
    found.push(
      (if is_order { :start_at } else { :others_start_at }, leading_names(tokens[at + 2..]))
    )
  }

  verb = tokens.find_where(token => token.is_one_of("start starts begin begins meet"))
  names = if passage.direction() is some(clause) {
    clause.direction.landmarks
  } else {
    tokens[(verb else return found)..].filter_map(token => token.name())
  }

  wording: Wording = if verb == 0 {
    :opening_verb
  } else if verb is not none {
    :later_verb
  } else {
    :landmark
  }

  found.push((wording, names))
  found
}

// `passages` end with the first direction.
pub fn find(map: StreetMap, passages: [Passage]) -> Start? {
  var found = List<(Wording, Start)>()
  for passage in passages {
    for (wording, names) in mentions(passage) {
      (corner, name) = named_corner(map, names) else continue
      in_direction = passage.direction().map(_ => name)
      found.push((wording, Start { corner, position: passage.position(), in_direction }))
    }
  }

  found.min_by(((wording, _)) => Int(wording))?.1
}
