// Finds the words of a way to go that no leg uses, in a story or at either end of a direction.
import ./clauses { Clause }
import ./directions { Direction }
import ./distances { Distance }
import ./penalties
import ./reader
import ./sentences { Token }
import ./streets { PlaceId, StreetId }

// "Along Mill Lane", "90 m" or "to the Old Mill".
pub type Sign = along(StreetId) | figure(Distance) | goal(PlaceId)

// Cuts words at each comma or the like, and before each "and" or "then".
fn phrases(tokens: [Token]) -> List<[Token]> {
  var found = List<[Token]>(), first = 0
  for at in 1..=tokens.size {
    if tokens.get(at) is some(next) and not begins_phrase(next) { continue }
    found.push(tokens[first..at])
    first = at
  }

  found
}

fn begins_phrase(token: Token) -> Bool {
  token.is_one_of("and then") or [",", ";", ":", "—", "–"].any(mark => token.gap.contains(mark))
}

fn signs(phrase: [Token]) -> List<Sign> {
  var found = List<Sign>(), link = ""
  for token in phrase {
    match token.meaning {
      :name(:street(street)) if link is "along" | "up" | "down" | "into" | "onto" | "follow" =>
        found.push(:along(street))
      :name(:place(place)) if link == "to" => found.push(:goal(place))
      :distance(distance) => found.push(:figure(distance))
      else => {}
    }

    if token.word != "the" { link = token.word }
  }

  found
}

pub fn in_story(tokens: [Token]) -> List<Sign> { phrases(tokens).flat_map(phrase => signs(phrase)) }

fn is_near(figure: Distance, other: Distance) -> Bool {
  penalties.for_distance(figure.metres, other.metres) is not none
}

// Whether a figure is the one that was read, or repeats it as in "180 m (200 yards)".
fn stands_for(figure: Distance, taken: Distance?, phrase: [Token]) -> Bool {
  wanted = taken else return false
  phrase.any(token => token.distance() == wanted)
    and (figure == wanted or (figure.unit != wanted.unit and is_near(figure, wanted)))
}

// Whether the figure before a cue is the length of the leg before, as in "After 90 m along Mill
// Lane, turn left". If that leg has a figure already, this can only repeat it. "Now amble along
// Mill Lane for 90 m, then turn left" goes further.
fn measures(approach: Distance, lead: [Token], before: Direction?) -> Bool {
  leg = before else return false
  stated = leg.distance else return true
  has_other_street = phrases(lead).any(phrase => {
    found = signs(phrase)
    found.has(:figure(approach))
      and found.any(sign => sign is :along(street) and (leg.street else street) != street)
  })

  goes_further = lead.any(token => {
    token.span.start > approach.number.start and (token.is_one_of("and then") or token.gap.has(';'))
  })

  is_near(approach, stated) and not has_other_street and not goes_further
}

// The names before a cue say where its leg begins, unless they come with a way that no leg walks.
// `lead` ends with the cue's first word.
fn in_lead(direction: Direction, lead: [Token], before: Direction?) -> List<Sign> {
  if direction.approach is some(approach) and not measures(approach, lead, before) {
    return in_story(lead)
  }

  phrases(lead).flat_map(phrase => signs(phrase).filter(sign => {
    sign is :figure(figure) and not stands_for(figure, direction.approach, phrase)
  }))
}

// `tokens` are the words that the direction was read from, and `before` is the leg before it.
pub fn in_direction(clause: Clause, tokens: [Token], before: Direction?) -> List<Sign> {
  direction = clause.direction
  cue = tokens.find_where(token => clause.spans.cue.has(token.span)) else panic("it has a cue")
  var found = in_lead(direction, tokens[..cue + 1], before), has_street = false, has_end = false
  for phrase in phrases(tokens[cue..]) {
    // The reader may give the leg the figure in "then north along Mill Lane for 90 m", but that's
    // the length of another.
    said = signs(phrase)
    is_next_leg = phrase[0].word == "then"
      and said.any(sign => sign is :along(street) and (has_end or direction.street != street))

    // The leg's street is another way to go in "for 90 m and back down Mill Lane".
    is_spent = has_street and has_end
    for sign in said {
      is_used = match sign {
        :along(street) => direction.street == street and not is_spent
        :figure(figure) =>
          [direction.distance, direction.approach].any(taken => stands_for(figure, taken, phrase))
        :goal(place) => direction.destination == :place(place)
      }

      if is_next_leg or not is_used { found.push(sign) }
    }

    for named in phrase.filter_map(token => token.name()) {
      if named is :street(street) and direction.street == street { has_street = true }
      if direction.destination == named { has_end = true }
    }

    if reader.leg_distance(phrase) is some(figure) and direction.approach != figure {
      has_end = true
    }
  }

  found
}
