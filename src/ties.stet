// Judges which of a direction's words survive a detour. Its turn, distance and destination can be
// corrected in place, but any other word may tie it to the walk as it was.
import ./cues { Phrase }
import ./directions { Direction }
import ./reader { Spans }
import ./sentences { Token, token_before }
import ./turnings
import ./words { Span }

// What a direction has besides the words that can be corrected.
pub data Ties {
  is_plain: Bool = false,          // It has only stock words, so nothing is lost if it's replaced.
  describes_start: Bool,           // Some words may only be true of where it starts.
  describes_end: Bool,             // And likewise of where it ends.
  describes_return: Bool = false,  // And of coming back, as in "follow it back".
  describes_approach: Bool,        // And of the way there, as in "after two turnings".
  measures_approach: Bool,         // A distance or a count leads to its turn, and can't be cut out.
  opens_with_order: Bool,          // Such as "Go straight on and".
  repeats_turn: Bool = false,      // Such as ", turning right,".
}

// Takes in a later part of the same leg. Only its "back" matters, since a leg in several parts is
// never cut short, and only the first part gives its turn.
pub fn Ties.add(edit self, later: Ties, direction: Direction) {
  if direction.cue == :back or later.describes_return { @describes_return = true }
}

// Whether changing its turn isn't enough for a walker who arrives along another street.
pub fn Ties.needs_arrival(self, direction: Direction) -> Bool {
  @opens_with_order
    or @repeats_turn
    or direction.street is none
    or direction.street_side is not none
    or direction.begins_at_street_end is not none
    or direction.landmarks.any(named => named is :street(_))
}

// For a direction that turned the walker round, whether it did so by its cue and no other words.
pub fn Ties.turns_by_cue_alone(self, direction: Direction) -> Bool {
  direction.cue != :onward and not @describes_return
}

// The words that can be corrected in place.
pub fn correctable(direction: Direction, spans: Spans) -> List<Span> {
  [
    some(spans.cue),
    spans.approach,
    spans.count,
    spans.destination,
    direction.distance?.number,
  ].filter_map(span => span)
}

const stock_words = "turn bear veer go keep head take follow continue walk carry on straight ahead "
  + "left right sharp slightly back north south east west along into onto down up it for about "
  + "another a further to until you reach as far the junction corner with of and then at after "
  + "from off first second third next turning start finish"

// Whether the clause that takes up this span has only stock words. A count is stock however it's
// worded.
pub fn is_plain(
  direction: Direction,
  spans: Spans,
  text: Str,
  tokens: [Token],
  span: Span,
) -> Bool {
  count = direction.count.map(_ => spans.count else spans.cue)
  not span.of(text).has('[') and tokens.filter(token => span.has(token.span)).all(token => {
    token.meaning is not :word or token.is_one_of(stock_words) or count?.has(token.span) == true
  })
}

// Whether the words before the cue already say which way to go.
fn opens_with_order(lead: [Token]) -> Bool {
  for at in 0..lead.size {
    if cues.phrase(lead[at..]) is some(phrase) and phrase.cue != :onward { return true }
  }

  false
}

// Whether the word at `at` tells the walker to go back, unlike that in "the back of the inn".
fn speaks_of_return(tokens: [Token], at: Int) -> Bool {
  before = token_before(tokens, at)
  if tokens[at].word == "came" { return before.word == "you" }
  tokens[at].is_one_of("back return returning retrace retracing")
    and not before.is_one_of("the a its your set date dates dating")
}

// Whether the word at `at` may say which way to turn. Any "left" or "right" may, except as in "the
// inn on your left" and "right by the wall".
fn may_give_turn(direction: Direction, tokens: [Token], at: Int) -> Bool {
  (token, next) = (tokens[at], tokens.get(at + 1))
  if token.word == "ahead" or (token.word == "straight" and next?.word == "on") {
    return not direction.cue.is_turn()
  }

  if cues.side_at(tokens, at) is none { return false }
  if tokens[..at] is [.., thing, link, article]
      and link.is_one_of("on to")
      and article.is_one_of("the your") {
    return link.opens_phrase()
      or (thing.name() is some(:street(street)) and direction.street == street)
  }

  token.word == "left"
    or token_before(tokens, at).is_one_of("a turning bearing veering forking going heading")
    or next?.is_one_of("to by at beside next past through across under") != true
}

// Whether the words before the cue at `at` count turnings, apart from a count that was read.
fn has_unread_count(tokens: [Token], at: Int, phrase: Phrase) -> Bool {
  found = turnings.count(tokens, at, phrase)
  for word in 0..at {
    is_read = found is some((link, said)) and link <= word < said.end
    if not is_read and turnings.is_counting(tokens, word) { return true }
  }

  false
}

// A count in the cue goes when the cue is corrected. Any other has to be cut out, as a distance
// has.
fn measures_approach(direction: Direction, spans: Spans, phrase: Phrase) -> Bool {
  (direction.approach is not none and spans.approach is none)
    or (direction.count is not none and phrase.count is none and spans.count is none)
}

const on_the_way = "past passing over across through under whole length"
const start_words = "at by off from opposite after before beside {on_the_way}"
const end_words = "to until till far reach end finish arrive {on_the_way}"

// Takes in the word at `at`, which is none of those that can be corrected.
fn Ties.add_word(edit self, direction: Direction, cue: Span, tokens: [Token], at: Int) {
  token = tokens[at]
  is_lead = token.span.start < cue.start
  is_place = token.name() is some(:place(_))
  if is_lead or is_place or token.is_one_of(start_words) { @describes_start = true }
  if not is_lead and (is_place or token.is_one_of(end_words)) { @describes_end = true }
  is_spare_figure = token.distance() is some(figure)
    and direction.distance != figure
    and direction.approach != figure
  is_about_way = turnings.is_counting(tokens, at) or turnings.is_bare_straight_on(tokens, at)
  if is_spare_figure or (not is_lead and is_about_way) {
    (@describes_start, @describes_end) = (true, true)
  }

  if speaks_of_return(tokens, at) { @describes_return = true }
  if may_give_turn(direction, tokens, at) { @repeats_turn = true }
}

// `tokens` are the words that the direction was read from, and its cue is at `at`.
pub fn find(direction: Direction, spans: Spans, tokens: [Token], at: Int, phrase: Phrase) -> Ties {
  passes_street = not reader.passed_on_leg(tokens, at, phrase).is_empty()
  var found = Ties {
    describes_start: passes_street or direction.cue is :compass(_),
    describes_end: passes_street,
    describes_approach: has_unread_count(tokens, at, phrase),
    measures_approach: measures_approach(direction, spans, phrase),
    opens_with_order: opens_with_order(tokens[..at]),
  }

  corrected = correctable(direction, spans)
  for position, token in tokens {
    if not corrected.any(span => span.has(token.span)) {
      found.add_word(direction, spans.cue, tokens, position)
    }
  }

  found
}
