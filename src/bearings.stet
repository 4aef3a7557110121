// Finds the compass points in a direction. "Follow Mill Lane south" says which way to walk, but
// "on the south side" and "which bends south" don't.
import ./cues
import ./directions { Direction }
import ./geometry { Compass }
import ./hedges
import ./sentences { Token }
import ./words { Span }

// These can follow a way to walk, unlike the nouns in "north side" and "north door", or "north of".
const sequels = "{cues.street_prepositions} for to until till as and then past passing towards "
  + "toward over across under back again a another from uphill downhill beside by via with "
  + hedges.after_order

fn stands_alone(after: [Token]) -> Bool {
  next = after.first() else return true
  next.follows_pause() or next.distance() is not none or next.is_one_of(sequels)
}

// Drops the "due" of "due south", the "to the" of "to the south", and the like.
fn without_fillers(before: [Token]) -> [Token] {
  if before is [.., link, article]
      and link.is_one_of("to towards toward in")
      and link.gap.is_blank()
      and article.is_one_of("the a an") {
    return before[..before.size - 2]
  }

  last = before.find_last_where(token => not token.is_one_of("due roughly straight on ahead back"))
  before[..(last else -1) + 1]
}

// Whether the token is the leg's own street or length.
fn is_way(direction: Direction, token: Token) -> Bool {
  match token.meaning {
    :name(named) => named is :street(street) and direction.street == street
    :distance(distance) => direction.distance == distance
    :word => false
  }
}

// Whether these words end with the cue or the way, so that a compass point can come straight after.
fn ends_with_way(direction: Direction, cue: Span, before: [Token]) -> Bool {
  last = before.last() else return false
  if is_way(direction, last) or cue.has(last.span) { return true }

  verb = before[..before.size - 1].last_where(token => not token.is_one_of("the this"))
  last.is_one_of("it street road lane path")
    and verb?.is_one_of("follow take along down up on") == true
}

// For a compass point before the cue, as in "Turn south and follow Mill Lane". In "Head south, then
// take High Street", it's about the leg before.
fn leads_into_cue(direction: Direction, cue: Span, before: [Token], after: [Token]) -> Bool {
  (some(verb), some(next)) =
    (before.last(), after.first_where(token => token.word != "and")) else return false
  if next.span.start != cue.start or direction.cue.is_turn() { return false }
  verb.is_one_of("turn face facing heading")
    or (verb.is_one_of(cues.moving_verbs) and not next.is_one_of("take join enter cross"))
}

// Whether a compass point between these words says which way the leg goes.
fn is_bearing(direction: Direction, cue: Span, before: [Token], after: [Token]) -> Bool {
  last = before.last() else return false
  if not stands_alone(after) { return false }
  if last.span.start < cue.start { return leads_into_cue(direction, cue, before, after) }
  if ends_with_way(direction, cue, before) { return true }

  // "Follow Mill Lane, heading south" has a bearing, but "past barges heading south" doesn't.
  earlier = before[..before.size - 1]
  if last.is_one_of("heading going walking continuing") {
    return not last.gap.is_blank() or ends_with_way(direction, cue, earlier)
  }

  // An order that comes after all is said, as in "for 90 m, then head south", is for the next leg.
  link = earlier.last() else return false
  is_order = last.is_one_of("turn return climb descend {cues.moving_verbs}")
    and (link.is_one_of("and then") or not last.gap.is_blank())
  has_more = after.any(token => {
    is_way(direction, token) or (token.name() is some(named) and direction.destination == named)
  })

  runs_on =
    link.word == "and" and last.word != "turn" and not direction.has_distance_or_destination()
  is_order and (has_more or runs_on)
}

// A compass point, and whether it says which way the leg goes.
pub data Mention { compass: Compass, is_bearing: Bool }

// `tokens` are the words that the direction was read from.
pub fn mentions(direction: Direction, cue: Span, tokens: [Token]) -> List<Mention> {
  var found = List<Mention>(), at = 0
  while at < tokens.size {
    if cues.compass_at(tokens, at) is some((compass, end)) {
      before = without_fillers(tokens[..at])
      found.push(Mention { compass, is_bearing: is_bearing(direction, cue, before, tokens[end..]) })
      at = end
    } else {
      at += 1
    }
  }

  found
}
