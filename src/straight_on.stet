// Ties each bare "go straight on", which has no street, distance or destination, to a leg. That's
// the next leg if it goes straight on, and otherwise the one before. Such words never change the
// route, so this is done once the route is known.
import ./clauses { Clause }
import ./cues
import ./directions { Direction }
import ./geometry { Side }
import ./guide { Guide, Leg, Passage }
import ./streets { StreetMap }
import ./tracing { Trace }
import ./words { Span }

pub type Spot =
  | opens_leg   // The leg's first direction comes next.
  | before_leg  // It comes later, after a story or more bare words.
  | within_leg  // It came earlier.

// Where a passage says "go straight on" or the like, apart from its own cue.
fn mentions(passage: Passage) -> List<Span> {
  var found = List<Span>()
  for at, token in passage.tokens {
    is_own = passage.direction()?.direction.phrase.has(token.span) == true
    if not is_own and cues.phrase(passage.tokens[at..])?.cue == :side(:ahead) {
      found.push(token.span)
    }
  }

  found
}

fn goes_straight(map: StreetMap, walk: Guide, trace: Trace, leg: Int) -> Bool {
  if leg == 0 { return true }
  (arrival, first) = (trace.moves[trace.bounds[leg] - 1], trace.leg(leg)[0])
  not walk.legs[leg].direction.meant_cue().is_turn()
    and (map.onward(arrival) == first or Side.ahead.fits(map.heading(arrival), map.heading(first)))
}

// Cuts "and go straight on" off the end of a direction. `text` is that of its step.
fn parted(text: Str, passage: Passage) -> (Passage, Passage, Clause)? {
  span = passage.span()
  (head, tail) = try clauses.part_bare_end(text, passage.tokens, try passage.direction())

  (
    Passage {
      ..passage,
      text: head.span.of(text),
      tokens: passage.tokens.filter(token => head.span.has(token.span)),
      kind: :direction(head),
    },
    Passage {
      gap: text[head.span.end..tail.span.start],
      text: tail.span.of(text),
      line: passage.line + text[span.start..tail.span.start].count("\n"),
      opens_sentence: false,
      offset: tail.span.start,
      tokens: passage.tokens.filter(token => tail.span.has(token.span)),
      kind: :story,
    },
    tail,
  )
}

// Whether these bare words would make as much sense with another turn in them, as "At the
// crossroads, go straight on" would, and the leg's own direction could come after that turn.
fn can_take_turn(passage: Passage, bare: Direction, own: Direction) -> Bool {
  rest = passage.tokens.filter(
    token => not bare.phrase.has(token.span) and not token.is_one_of("{cues.connectives} here")
  )
  is_spot = rest.is_empty() or (rest[0].word == "at" and rest.size <= 4)
  is_spot
    and not bare.repeats_turn
    and bare.begins_at_street_end is none
    and not rest.any(token => token.name() is some(:street(_)))
    and own.cue is not :side(_)
    and own.approach is none
    and own.count is none
    and not own.says_where_it_begins()
}

// Takes in the bare words that come before the leg's own.
fn open_with(edit leg: Leg, passage: Passage, bare: Direction, spot: Spot, looks_back: Bool) {
  leg.direction.describes_start = true
  if looks_back { leg.direction.describes_approach = true }
  if spot == :opens_leg and can_take_turn(passage, bare, leg.direction) {
    leg.turns_in_crossing = true
  } else {
    leg.direction.opens_with_order = true
  }
}

// Goes backwards through the walk, so that it knows which direction comes next.
fn tie_all(map: StreetMap, texts: [Str], trace: Trace, edit walk: Guide) {
  var leg = walk.legs.size - 1, spot = Spot.within_leg
  for index in reverse 0..walk.steps.size {
    var done = List<Passage>(), waiting = replace(edit walk.steps[index].passages, [])
    while waiting.pop() is some(next) {
      var passage = next, bare: Clause? = none
      has_mention = not mentions(passage).is_empty()
      if has_mention and not passage.is_direction() {
        bare = clauses.read_bare(texts[index], passage.tokens, passage.span())
      } else if has_mention
          and spot != :within_leg
          and parted(texts[index], passage) is some(parts) {
        waiting.push(parts.0)
        (passage, bare) = (parts.1, parts.2)
      }

      if bare is some(clause) {
        direction = clause.direction
        (passage.kind, passage.leg) = (:straight_on(clause, spot), leg)
        if spot != :within_leg {
          looks_back = direction.approach is not none
            or direction.count is not none
            or trace.looks_back(map, direction, leg)
          open_with(edit walk.legs[leg], passage, direction, spot, looks_back)
          walk.legs[leg].step = walk.steps[index].marker.number
        }
      }

      if not passage.is_direction() {
        if spot == :opens_leg { spot = :before_leg }
      } else if passage.leg_part > 0 {
        (leg, spot) = (passage.leg, :within_leg)
      } else if goes_straight(map, walk, trace, passage.leg) {
        (leg, spot) = (passage.leg, :opens_leg)
      } else {
        (leg, spot) = (passage.leg - 1, :within_leg)

        // "Go straight on, then turn left" is one direction, but it opens with the leg before.
        if mentions(passage)
            .any(span => span.start < (passage.direction()?.direction.phrase.start else 0)) {
          walk.legs[passage.leg].direction.describes_approach = true
          walk.legs[passage.leg].shares_words = true
        }
      }

      done.push(passage)
    }

    walk.steps[index].passages = done.reversed()
  }
}

// `texts` has the text of each step. A walk that can't be traced is left as it is.
pub fn tie(map: StreetMap, texts: [Str], edit walk: Guide) {
  if walk.steps.all(step => step.passages.all(passage => mentions(passage).is_empty())) { return }
  trace = tracing.trace(map, walk) catch _ { return }
  tie_all(map, texts, trace, edit walk)

  // Bare words may have to go, as any direction may, so a new direction has to give their start.
  gives_start = walk.passages().any(
    passage => passage.position() == walk.start.position and passage.kind is :straight_on(_, _)
  )
  if gives_start { walk.start.in_direction = map.describe(walk.start.corner) }
}
