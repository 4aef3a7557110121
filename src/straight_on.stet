// Ties each bare "go straight on", which has no street, distance or destination, to a leg. That's
// the next leg if it goes straight on, and otherwise the one before. Such words never change the
// route, so this is done once the route is known.
import ./clauses { Clause }
import ./cues
import ./directions { Direction }
import ./geometry { Side }
import ./guide { Guide, Leg, Passage }
import ./streets { StreetMap }
import ./tracing { Trace }
import ./words { Span }

pub type Spot =
  | opens_leg   // The leg's first direction comes next.
  | before_leg  // It comes later, after a story or more bare words.
  | within_leg  // It came earlier.

// What the bare words before a leg's own direction mean for that leg.
pub data LeadIn {
  takes_turn: Bool = false,  // Any new turn goes in the last of them, and not in the direction.
  fixes_turn: Bool = false,  // Some can't be corrected for a walker who arrives by another way.
  looks_back: Bool = false,  // Some tell of the way there, as "At the second junction" does.
}

// Where a passage says "go straight on" or the like, apart from its own cue.
fn mentions(passage: Passage) -> List<Span> {
  var found = List<Span>()
  for at, token in passage.tokens {
    is_own = passage.direction()?.spans.cue.has(token.span) == true
    if not is_own and cues.phrase(passage.tokens[at..])?.cue == :side(:ahead) {
      found.push(token.span)
    }
  }

  found
}

fn goes_straight(map: StreetMap, walk: Guide, trace: Trace, leg: Int) -> Bool {
  if leg == 0 { return true }
  (arrival, first) = (trace.moves[trace.bounds[leg] - 1], trace.leg(leg)[0])
  not walk.legs[leg].direction.meant_cue().is_turn()
    and (map.onward(arrival) == first or Side.ahead.fits(map.heading(arrival), map.heading(first)))
}

// The leg of any bare words that come after this direction, and before the next. `is_straight` says
// which legs go straight on.
fn leg_after(legs: [Leg], is_straight: [Bool], direction: Passage) -> (Int, Spot) {
  (leg, is_last_part) = (direction.leg, direction.leg_part + 1 == legs[direction.leg].parts)
  if is_last_part and is_straight.get(leg + 1) == true {
    (leg + 1, :before_leg)
  } else {
    (leg, :within_leg)
  }
}

// Cuts "and go straight on" off the end of a direction, and gives it to the next leg. `text` is
// that of its step.
fn cut_ending(text: Str, edit passage: Passage) -> Passage? {
  if mentions(passage).is_empty() { return none }
  (head, tail) = try clauses.part_bare_end(text, passage.tokens, try passage.direction())
  ending = Passage {
    gap: text[head.span.end..tail.span.start],
    text: tail.span.of(text),
    line: passage.line + text[passage.offset..tail.span.start].count("\n"),
    opens_sentence: false,
    offset: tail.span.start,
    tokens: passage.tokens.filter(token => tail.span.has(token.span)),
    kind: :straight_on(tail, :before_leg),
    leg: passage.leg + 1,
  }

  passage.text = head.span.of(text)
  passage.tokens.retain(token => head.span.has(token.span))
  passage.kind = :direction(head)
  ending
}

// Makes a passage of each bare ending that's about the next leg. Any other stays in its direction.
fn cut_endings(texts: [Str], is_straight: [Bool], edit walk: Guide) {
  for index, edit step in walk.steps {
    for whole in replace(edit step.passages, []) {
      var passage = whole, endings = List<Passage>()
      if passage.is_direction() and leg_after(walk.legs, is_straight, passage).1 == :before_leg {
        while cut_ending(texts[index], edit passage) is some(ending) { endings.insert(0, ending) }
      }

      step.passages.push(passage)
      step.passages.append(endings)
    }
  }
}

// Picks out the sentences that were taken for stories, but are bare words.
fn find_sentences(texts: [Str], is_straight: [Bool], edit walk: Guide) {
  var leg = 0, spot = Spot.before_leg
  for index, edit step in walk.steps {
    for edit passage in step.passages {
      if passage.is_direction() { (leg, spot) = leg_after(walk.legs, is_straight, passage) }
      if not passage.is_story() or mentions(passage).is_empty() { continue }
      bare = clauses.read_bare(texts[index], passage.tokens, passage.span()) else continue
      (passage.kind, passage.leg) = (:straight_on(bare, spot), leg)
    }
  }
}

// Marks the bare words that come just before their leg's direction, in whichever step.
fn find_openings(edit walk: Guide) {
  var is_before_direction = false
  for edit step in reverse walk.steps {
    for edit passage in reverse step.passages {
      if is_before_direction
          and edit passage.kind is :straight_on(_, spot)
          and spot == :before_leg {
        spot = :opens_leg
      }

      is_before_direction = passage.is_direction()
    }
  }
}

// Whether these bare words would make as much sense with another turn in them, as "At the
// crossroads, go straight on" would, and the leg's own direction could come after that turn.
fn can_take_turn(passage: Passage, bare: Clause, own: Direction) -> Bool {
  rest = passage.tokens.filter(
    token => not bare.spans.cue.has(token.span) and not token.is_one_of("{cues.connectives} here")
  )
  is_spot = rest.is_empty() or (rest[0].word == "at" and rest.size <= 4)
  is_spot
    and not bare.ties.repeats_turn
    and bare.direction.begins_at_street_end is none
    and not rest.any(token => token.name() is some(:street(_)))
    and own.cue is not :side(_)
    and own.approach is none
    and own.count is none
    and not own.says_where_it_begins()
}

// Whether bare words tell of the way to this leg's start. Unlike a direction, they never have a
// distance or a count cut out of them.
fn tells_of_approach(map: StreetMap, trace: Trace, bare: Clause, leg: Int) -> Bool {
  bare.direction.approach is not none
    or bare.direction.count is not none
    or bare.ties.describes_approach
    or trace.passes_on_approach(map, bare.direction, leg)
}

// Tells each leg of the bare words that come before it. It's listed under the step of the first.
fn add_lead_ins(map: StreetMap, trace: Trace, edit walk: Guide) {
  for step in walk.steps {
    for passage in step.passages {
      :straight_on(clause, spot) = passage.kind else continue
      if spot == :within_leg { continue }

      edit leg = walk.legs[passage.leg]
      if leg.lead_in is none { leg.step = step.marker.number }
      var lead_in = leg.lead_in else LeadIn {}
      if spot == :opens_leg and can_take_turn(passage, clause, leg.direction) {
        lead_in.takes_turn = true
      } else {
        lead_in.fixes_turn = true
      }

      if tells_of_approach(map, trace, clause, passage.leg) { lead_in.looks_back = true }
      leg.lead_in = lead_in
    }
  }
}

// "Go straight on, then turn left" is one direction, but it opens with the leg before.
fn find_shared_words(is_straight: [Bool], edit walk: Guide) {
  for step in walk.steps {
    for passage in step.passages {
      clause = passage.direction() else continue
      if passage.leg_part > 0 or is_straight[passage.leg] { continue }
      walk.legs[passage.leg].shares_words =
        mentions(passage).any(span => span.start < clause.spans.cue.start)
    }
  }
}

// `texts` has the text of each step. A walk that can't be traced is left as it is.
pub fn tie(map: StreetMap, texts: [Str], edit walk: Guide) {
  if walk.steps.all(step => step.passages.all(passage => mentions(passage).is_empty())) { return }
  trace = tracing.trace(map, walk) catch _ { return }
  is_straight = List.filled_by(walk.legs.size, leg => goes_straight(map, walk, trace, leg))
  cut_endings(texts, is_straight, edit walk)
  find_sentences(texts, is_straight, edit walk)
  find_openings(edit walk)
  add_lead_ins(map, trace, edit walk)
  find_shared_words(is_straight, edit walk)

  // Bare words may have to go, as any direction may, so a new direction has to give their start.
  gives_start = walk.passages().any(
    passage => passage.position() == walk.start.position and passage.kind is :straight_on(_, _)
  )
  if gives_start { walk.start.in_direction = map.describe(walk.start.corner) }
}
