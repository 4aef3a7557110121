// Words for the revised legs: new sentences, and corrections to the author's.
import unicode
import ./clauses { Clause }
import ./distances { Distance }
import ./guide { Passage }
import ./itinerary { Leg, follows_on }
import ./revision { Revision }
import ./tracing
import ./words { Span }

pub data Edit { span: Span, text: Text }

// The edits are in order, and their spans have `offset` where the text has 0.
pub fn apply(text: Str, edits: [Edit], offset: Int = 0) -> Text {
  var edited = "", at = 0
  for change in edits {
    edited.add(text[at..change.span.start - offset] + change.text)
    at = change.span.end - offset
  }

  edited + text[at..]
}

// Makes a distance in the passage one figure in its first unit. A note between its units stays.
pub fn restated(passage: Passage, stated: Distance, metres: Int) -> List<Edit> {
  var edits: List<Edit> = [Edit { span: stated.number, text: stated.unit.number_for(metres) }]
  for spare in [stated.joint, stated.rest].filter_map(span => span) {
    before = passage.text[..spare.start - passage.offset]
    (_, space) = unicode.split_suffix_where(before, c => c.is_space())
    edits.push(Edit { span: Span { ..spare, start: spare.start - space.size }, text: "" })
  }

  edits
}

pub fn capitalized(text: Str) -> Text {
  unicode.upper(text.first_chars(1)) + text[text.first_chars(1).size..]
}

// Gives `text` a capital if `model` has one.
fn cased_like(model: Str, text: Str) -> Text {
  if words.is_capitalized(model) { capitalized(text) } else { text }
}

pub fn list(names: [Text]) -> Text {
  if names.size < 2 { return names.join("") }
  "{names[..names.size - 1].join(", ")} and {names[names.size - 1]}"
}

// "Into", or "along" if the walker stays on one street.
fn link(revision: Revision, leg: Leg) -> Str {
  (moves, first) = (revision.spliced.moves, leg.course.first)
  if moves[first - 1].street == moves[first].street { "along" } else { "into" }
}

fn destination(revision: Revision, leg: Leg) -> Str? {
  revision.map.name_of(try itinerary.destination(revision.map, revision.spliced.moves, leg.course))
}

// A direction for a leg of the revised route, in the program's own words.
pub fn fresh(revision: Revision, leg: Leg) -> Text {
  first = revision.moves_of(leg)[0]
  street = revision.map.streets[first.street].name
  way = if leg.course.turn is some(turn) {
    "{turn.phrase} {link(revision, leg)} {street} and follow it"
  } else {
    start = revision.guide.start.in_direction.map(name => "start at {name} and ") else ""
    "{start}head {revision.map.heading(first).compass().word} along {street}"
  }

  end = destination(revision, leg).map(name => " to {name}") else ""
  capitalized("{way} for {distances.show(leg.metres)}{end}.")
}

// Replaces the author's turn, or puts one before "follow" or "head north".
fn turn_edits(revision: Revision, index: Int, passage: Passage, clause: Clause) -> List<Edit> {
  turn = revision.itinerary.legs[index].course.turn else return []
  cue = clause.spans.cue
  said = passage.text[cue.start - passage.offset..cue.end - passage.offset]
  is_turn = clause.direction.cue is :side(_)
    or (clause.direction.cue == :back and revision.trace.turns_round(passage.leg))
  if not is_turn and turn == :straight { return [] }

  order: Text = if is_turn { turn.phrase } else { "{turn.phrase} and {said.lower_ascii()}" }
  var edits: List<Edit> = [Edit { span: cue, text: cased_like(said, order) }]
  if is_turn and clause.spans.link is some(span) {
    space = if span.start == cue.end { " " } else { "" }
    edits.push(Edit { span, text: space + link(revision, revision.itinerary.legs[index]) })
  }

  edits
}

// Corrects how the leg begins, if the walker now comes to it by another way.
fn opening_edits(revision: Revision, index: Int, passage: Passage, clause: Clause) -> List<Edit> {
  legs = revision.itinerary.legs
  if index == 0 or follows_on(legs, index) { return [] }

  var edits = List<Edit>()
  for span in [clause.spans.approach, clause.spans.count].filter_map(span => span) {
    edits.push(Edit { span, text: "" })
  }

  is_turned_already = revision.guide.legs[passage.leg].turns_in_lead_in()
  if (legs[index].arrives_anew and not is_turned_already) or clause.direction.count is not none {
    edits.append(turn_edits(revision, index, passage, clause))
  }

  edits
}

// Where a sentence's last punctuation begins, even inside a quotation mark, a parenthesis or bold.
fn before_stop(text: Str) -> Int {
  var end = text.size
  for (at, c) in reverse unicode.char_indices(text).list() {
    if c is '.' | '!' | '?' | ',' | ':' | ';' {
      end = at
    } else if c is not ')' | '*' | '_' | '"' | '\'' | '”' | '’' {
      break
    }
  }

  end
}

// Every leg shows its length in whole metres, so that a reader can add them up.
fn distance_edits(revision: Revision, index: Int, passage: Passage, clause: Clause) -> List<Edit> {
  leg = revision.itinerary.legs[index]
  if clause.direction.distance is some(stated) and stated.is_exact {
    if stated.metres == leg.metres { return [] }
    return restated(passage, stated, leg.metres)
  }

  is_given_by_next = clause.direction.distance is none
    and follows_on(revision.itinerary.legs, index + 1)
    and tracing.stated_distance(revision.guide, passage.leg)?.is_exact == true

  if is_given_by_next { return [] }
  end = passage.offset + before_stop(passage.text)
  [Edit { span: Span { start: end, end }, text: " ({distances.show(leg.metres)})" }]
}

// Replaces the destination if the leg now stops short of it.
fn destination_edit(revision: Revision, index: Int, clause: Clause) -> Edit? {
  span = try clause.spans.destination
  leg = revision.itinerary.legs[index]
  moves = revision.moves_of(leg)
  if revision.map.is_at(moves[moves.size - 1].to, try clause.direction.destination) { return none }
  if destination(revision, leg) is some(name) { return Edit { span, text: "to {name}" } }
  Edit { span: Span { ..span, start: span.start - 1 }, text: "" }
}

// One of the author's passages for the leg at `index`, with its turn, distance and end corrected.
pub fn corrected(revision: Revision, index: Int, passage: Passage, clause: Clause) -> Text {
  var edits = List<Edit>()
  if passage.leg_part == 0 { edits = opening_edits(revision, index, passage, clause) }
  if passage.leg_part == revision.guide.legs[passage.leg].parts - 1 {
    edits.append(distance_edits(revision, index, passage, clause))
  }

  if destination_edit(revision, index, clause) is some(change) { edits.push(change) }
  edits.sort_by(change => change.span.start)
  cased_like(passage.text, apply(passage.text, edits, passage.offset))
}

// A bare "go straight on" that opens the leg at `index`, with any turn that the walker now makes.
pub fn corrected_straight_on(
  revision: Revision,
  index: Int,
  passage: Passage,
  bare: Clause,
) -> Text {
  if not revision.itinerary.legs[index].arrives_anew { return passage.text }
  apply(passage.text, turn_edits(revision, index, passage, bare), passage.offset)
}
