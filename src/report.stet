// Tells the author what changed, and which steps to read over.
import ./asides
import ./bearings
import ./clauses { Clause }
import ./cues
import ./distances { show }
import ./guide { Passage }
import ./hedges
import ./itinerary { Leg }
import ./notices
import ./revision { Revision }
import ./rounding
import ./slips { Slip }
import ./streets { Named, PlaceId }
import ./totals

// Prose that the program can't judge, and so leaves as it is.
pub table Doubt | advice: Str {
  quoted        | "your old direction is quoted, since it had words of your own"
  shortened     | "its words were written for a stretch that's now only partly walked"
  sides         | "a left, right, ahead or behind was written for another way of arriving"
  unread_turn   | "a sentence has a turn in it, but was taken for a story"
  closed_street | "a sentence names a closed street, but was taken for a story"
  unread_way    | "a direction has a street or a compass point that wasn't taken for the way to go"
  unread_figure | "a distance isn't part of any leg, so it isn't in the total"
}

// Whether it says something like "on your left", apart from a direction's own turn.
fn has_sides(passage: Passage) -> Bool {
  for at, token in passage.tokens {
    if passage.instruction()?.spans.cue is some(cue) and cue.has(token.span) { continue }

    is_noun = at > 0 and passage.tokens[at - 1].is_one_of("your the look")
    if token.is_one_of("ahead behind") or (is_noun and token.is_one_of("left right")) {
      return true
    }
  }

  false
}

// Whether it's a street of which any part is closed.
fn is_closed(revision: Revision, named: Named) -> Bool {
  :street(street) = named else return false
  revision.map.blocks_of(street).any(move => revision.closed.has(move))
}

// The proofreading skips the same words as the first reading did. So this looks for any that could
// send a visitor off the leg: another street to go along, or a compass point that it doesn't take.
fn has_unread_way(revision: Revision, passage: Passage, clause: Clause) -> Bool {
  first = revision.trace.leg(passage.leg)[0]
  for at, token in passage.tokens {
    some(:street(street)) = token.name() else continue
    if street == first.street or token.span.start < clause.spans.cue.start { continue }
    link = passage.tokens[..at].last_where(before => before.word != "the")
    if link?.is_one_of("into onto along down up via") == true { return true }
  }

  bearings.mentions(clause.direction, clause.spans.cue, passage.tokens).any(mention => {
    not mention.is_bearing and not mention.compass.fits(revision.map.heading(first))
  })
}

// Whether it has a distance to walk that no leg uses, as in "then another 90 m" or "wander along it
// for 90 m". Only a direction's figures are used, and not those of a bare "go straight on".
pub fn has_unread_figure(passage: Passage) -> Bool {
  (tokens, own) = (passage.tokens, passage.direction())
  cue = tokens.find_where(token => own?.spans.cue.has(token.span) == true)
  for at, token in tokens {
    figure = token.distance() else continue
    link = tokens[..at].last_where(word => not word.is_one_of(hedges.in_unread_figure))
    is_led = link?.is_one_of("for another further then") == true
    is_used = own?.direction.distance == figure or own?.direction.approach == figure
    if is_used or not is_led or asides.is_size(tokens, at) { continue }
    if asides.roles(tokens, cue else 0)[at] == :order { return true }
  }

  false
}

// The signs that a passage of a step wasn't read as the author meant.
fn misreadings(revision: Revision, passage: Passage) -> List<Doubt> {
  var found = List<Doubt>()
  if has_unread_figure(passage) { found.push(:unread_figure) }
  if passage.instruction() is some(clause) {
    if has_unread_way(revision, passage, clause) { found.push(:unread_way) }
    return found
  }

  // It may be a direction in words that weren't recognized.
  if passage.names().any(named => is_closed(revision, named)) { found.push(:closed_street) }
  for at in 0..passage.tokens.size {
    if cues.phrase(passage.tokens[at..])?.cue is some(:side(:left | :right) | :compass(_)) {
      found.push_unique(:unread_turn)
    }
  }

  found
}

// The doubts about a passage that's kept. `source` is the author's leg that it goes with.
pub fn doubts(revision: Revision, passage: Passage, source: Int) -> List<Doubt> {
  var found = List<Doubt>()
  leg = revision.first_part(source).map(index => revision.itinerary.legs[index])
  if has_sides(passage) and (leg?.arrives_anew else true) { found.push(:sides) }
  if leg?.is_whole == false { found.push(:shortened) }
  found + misreadings(revision, passage)
}

fn quoted(passage: Passage) -> Text { "\"{passage.text.words().list().join(" ")}\"" }

// Points to a labeled total that's far from the traced length, which is `metres`.
fn missing_leg(passage: Passage, metres: Int) -> Text? {
  labeled = totals.labeled_in(passage)
  if labeled.all(total => 10 * (total.metres - metres).abs() <= metres) { return none }
  "Check for a missing leg: {quoted(passage)} is far from the {show(metres)} that was traced."
}

// Points to a total that may count a leg which wasn't read, to one that wasn't updated, and to each
// guess about a figure.
fn total_doubts(revision: Revision) -> List<Text> {
  metres = streets.length(revision.trace.moves)
  var lines = List<Text>()
  for passage in totals.places(revision.guide) {
    (stated, labeled) = (totals.stated_in(passage, metres), totals.labeled_in(passage))
    quote = quoted(passage)
    if missing_leg(passage, metres) is some(line) { lines.push(line) }

    is_guessed = labeled.is_empty()
      and totals.updated(passage, metres, revision.itinerary.total) != passage.text
    if is_guessed {
      lines.push("Check {quote}: it was taken for the walk's length, and changed.")
    }

    if revision.changes.is_empty() or not stated.is_empty() { continue }
    others = passage.tokens.filter_map(token => token.distance())
    if others.any(figure => totals.is_about(figure, metres)) {
      lines.push("Check {quote}: it wasn't taken for the walk's length, so it stays.")
    } else if totals.has_label(passage) {
      lines.push("Check {quote}: no total was read in it, so it wasn't updated.")
    }
  }

  lines
}

// The place in "At the Old Mill, turn left" or "Then from the Quay, head west".
fn opening_place(passage: Passage) -> PlaceId? {
  said = passage.tokens.filter(token => not token.is_one_of("{cues.connectives} the"))
  [link, name, ..] = said[..] else return none
  if link.is_one_of("at from") and name.name() is some(:place(place)) { place } else { none }
}

// Points to each direction that opens with a place where the author's leg doesn't begin.
fn place_doubts(revision: Revision) -> List<Text> {
  var lines = List<Text>()
  for step in revision.guide.steps {
    for passage in step.passages {
      // A bare "go straight on" may be anywhere along its leg.
      if not passage.is_direction() { continue }
      place = revision.map.places[opening_place(passage) else continue]
      start = revision.trace.leg(passage.leg)[0].from
      if start == place.corner { continue }
      lines.push(
        "Check line {passage.line} of your walk: the direction opens with {place.name}, "
          + "but its leg begins at {revision.map.describe(start)}."
      )
    }
  }

  lines
}

// The detours, the missed sights, and the steps and lines to read over.
fn findings(revision: Revision, checks: Set<(Int, Doubt)>) -> List<Text> {
  var lines = List<Text>()
  for change in revision.changes {
    before = streets.length(revision.trace.moves[change.from..change.to])
    after = streets.length(revision.spliced.moves[change.first..change.end])
    lines.push(
      "Closed: {notices.closed_streets(revision, change)}. A detour of {show(after)} replaces {show(before)}."
    )
  }

  if lines.is_empty() { lines.push("No closure is on the route.") }
  for _, places in revision.sights {
    for sight in places.filter(sight => not notices.is_passed(revision, sight)) {
      lines.push("Missed: {revision.map.places[sight].name}.")
    }
  }

  for (step, doubt) in checks { lines.push("Check step {step}: {doubt.advice}.") }
  lines + place_doubts(revision)
}

// Says why each of these legs that was to be rounded wasn't.
fn exact_legs(revision: Revision, legs: [Leg]) -> List<Text> {
  legs.filter(leg => leg.stays_exact).map(leg => {
    (map, first) = (revision.map, revision.moves_of(leg)[0])
    "Not rounded: the {show(leg.metres)} along {map.streets[first.street].name} from "
      + "{map.describe(first.from)}, since {show(rounding.round_off(leg.metres, revision.rounding))} could send a visitor wrong."
  })
}

pub fn text(revision: Revision, checks: Set<(Int, Doubt)>) -> Text {
  var lines = findings(revision, checks)
    + total_doubts(revision)
    + exact_legs(revision, revision.itinerary.legs)
  lines.push("Total: {show(revision.itinerary.total)}.")
  lines.join("\n")
}

// The leaflet stays as it is, so this only warns of what may have been misread, in any of its
// steps.
pub fn for_slip(revision: Revision, slip: Slip) -> Text {
  var checks = Set<(Int, Doubt)>()
  for step in revision.guide.steps {
    for doubt in step.passages.flat_map(passage => misreadings(revision, passage)) {
      checks.add((step.marker.number, doubt))
    }
  }

  metres = streets.length(revision.trace.moves)
  var lines = findings(revision, checks)
    + totals.places(revision.guide).filter_map(passage => missing_leg(passage, metres))
  lines.append(exact_legs(revision, slip.itinerary.legs.filter(leg => leg.source is none)))
  lines.push("Total: {show(slip.itinerary.total)}.")
  lines.join("\n")
}
