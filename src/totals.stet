// The walk's total: where it may stand in the author's prose, which figure it is, and its update.
import unicode
import ./distances { Distance, Unit }
import ./guide { Guide, Passage }
import ./hedges
import ./sentences { Token }
import ./wording
import ./words { Span }

const walks = "walk stroll ramble hike route tour trail circuit loop"
const measures = "total distance length"

const fillers = "of is or covers measures totals {hedges.in_total}"

fn after_directions(passages: [Passage]) -> [Passage] {
  last =
    passages.find_last_where(passage => passage.is_direction()) else panic("there's a direction")
  passages[last + 1..]
}

// Where the total may stand: before the steps, or after the last direction. Elsewhere, a story's
// figures are never touched. A bare "go straight on" after the last direction is among these, so a
// total in it is found, but only a story's is updated.
pub fn places(walk: Guide) -> List<Passage> {
  last = walk.steps.find_last_where(step => step.passages.any(passage => passage.is_direction()))
    else panic("a guide has legs")
  walk.opening + after_directions(walk.steps[last..].flat_map(step => step.passages)) + walk.closing
}

// Where it's looked for to tell it from a leg that wasn't understood. Besides its `places`, that
// takes in any steps' stories before the first direction, though a total there isn't updated.
// `passages` are all of a walk's, which may be too faulty to make a Guide.
pub fn outside_directions(passages: [Passage]) -> List<Passage> {
  first = passages.find_where(passage => passage.is_direction()) else panic("there's a direction")
  passages[..first] + after_directions(passages)
}

// Drops the "is about" of "the walk is about", and the like.
fn without_fillers(before: [Token]) -> [Token] {
  before[..(before.find_last_where(token => not token.is_one_of(fillers)) else -1) + 1]
}

fn speaks_of_walk(tokens: [Token]) -> Bool {
  tokens.any(token => token.is_one_of(walks) or token.is_one_of("you we"))
}

// "Total distance: 2 km", or a sentence that begins "Distance", "Length" or "Total" and the figure.
// "The wall has a total length of" is no label.
fn is_labeled(before: [Token]) -> Bool {
  lead = without_fillers(before)
  if lead is [only] { return only.is_one_of(measures) }
  if lead.last()?.is_one_of("distance length") != true { return false }
  end = lead.size - if lead[lead.size - 2].word == "walking" { 2 } else { 1 }
  [.., total] = lead[..end] else return false
  subject = lead[..end - 1]
  total.word == "total"
    and (total.follows_pause()
      or subject.all(token => token.word == "the")
      or subject.any(token => token.is_one_of(walks)))
}

// The "and" or the comma that comes straight after the first of these tokens, and the position of
// the token after that.
fn joint_after(tokens: [Token]) -> (Span, Int)? {
  next = try tokens.get(1)
  if unicode.trim(next.gap) == "," {
    start = tokens[0].span.end + try next.gap.find(',')
    return (Span { start, end: start + 1 }, 1)
  }

  gaps = next.gap + (try tokens.get(2)).gap
  if next.word == "and" and unicode.trim(gaps).is_empty() { (next.span, 2) } else { none }
}

// Whether a total is over before this token, at a parenthesis. A heading has no full stop, so a new
// line with a capital ends it too.
fn ends_total(text: Str, next: Token) -> Bool {
  next.gap.has('(') or next.gap.has(')') or (next.gap.has('\n') and next.is_capitalized(text))
}

// Reads "1 km and 60 m" or "1 km, 60 m" as one token, if no more of the total follows. Returns how
// many tokens it replaces.
fn joined_figure(text: Str, tokens: [Token]) -> (Token, Int)? {
  first = try tokens[0].distance()
  (joint, at) = try joint_after(tokens)
  if tokens.get(at + 1) is some(next) and not ends_total(text, next) { return none }

  span = Span { ..tokens[0].span, end: tokens[at].span.end }
  whole = try first.joined(text, joint, try tokens[at].distance(), span.end)
  (Token { ..tokens[0], span, meaning: :distance(whole) }, at + 1)
}

// A story's tokens, with one distance for a labeled total that ends with two figures.
pub fn with_units_joined(text: Str, tokens: [Token]) -> List<Token> {
  var found = List<Token>(), at = 0
  while at < tokens.size {
    if joined_figure(text, tokens[at..]) is some((token, size)) and is_labeled(found) {
      found.push(token)
      at += size
    } else {
      found.push(tokens[at])
      at += 1
    }
  }

  found
}

// Whether the words at `at` go on to make a length that of some other way, as "back to the car" and
// "from here" do.
fn leads_elsewhere(tokens: [Token], at: Int) -> Bool {
  link = tokens.get(at) else return false
  if link.is_one_of("away back further") { return true }
  if not link.is_one_of("to from") or tokens[0].word == "this" { return false }
  tokens[0].word == "it"
    or tokens[at + 1..].first_where(token => token.word != "the")?.name() is none
}

// Where the noun is in "a 2 km circular walk", if the figure is at `at`.
fn walk_after(tokens: [Token], at: Int) -> Int? {
  for offset, token in tokens[at + 1..].first_items(3) {
    if token.is_one_of(walks) { return at + 1 + offset }
    if token.is_one_of("of from to along on away the") { break }
  }

  none
}

// Whether the words on either side of the figure at `at` make it the length of this walk.
fn measures_walk(tokens: [Token], at: Int) -> Bool {
  lead = without_fillers(tokens[..at])
  if tokens[at + 1..] is [link, noun, ..] and link.word == "in" and noun.is_one_of("total all") {
    return true
  }

  if lead.last() is some(last) {
    if last.is_one_of(measures) { return tokens[at].gap.has(':') or speaks_of_walk(lead) }
    if last.is_one_of(walks) or (last.is_one_of("walked cover covered") and speaks_of_walk(lead)) {
      return not leads_elsewhere(tokens, at + 1)
    }
  }

  noun = walk_after(tokens, at) else return false
  verb = tokens[..at].find_where(token => token.is_one_of("is are s was lies lie stands"))
  has_other_subject = verb is some(size) and (size != 1 or not tokens[0].is_one_of("this it here"))
  not has_other_subject and not leads_elsewhere(tokens, noun + 1)
}

pub fn labeled_in(passage: Passage) -> List<Distance> {
  var found = List<Distance>()
  for at, token in passage.tokens {
    if token.distance() is some(distance) and is_labeled(passage.tokens[..at]) {
      found.push(distance)
    }
  }

  found
}

// Whether these words begin with how much, as "about half a mile" does.
fn opens_with_amount(tokens: [Token]) -> Bool {
  first = tokens.first_where(token => not token.is_one_of(fillers)) else return false
  first.is_one_of("a an half one two three four five six seven eight nine ten")
    or first.word.get(0)?.is_digit() == true
}

// Whether a label ends at `at`. With no figure to go by, the words after it have to tell "Distance:
// half a mile" from "Distance lends enchantment".
fn ends_label(tokens: [Token], at: Int) -> Bool {
  if not tokens[at].is_one_of(measures) { return false }
  rest = tokens[at + 1..]
  has_colon = rest.first()?.gap.has(':') == true
  if not is_labeled(tokens[..=at]) {
    return has_colon and rest.any(token => Unit.spelled(token.word) is not none)
  }

  next = rest.first() else return true
  if opens_with_amount(rest) or (next.follows_pause() and not next.gap.has(',')) { return true }
  at > 0 and (next.word != "of" or speaks_of_walk(rest))
}

// Whether it's labeled as the total, whether or not a figure follows.
pub fn has_label(passage: Passage) -> Bool {
  for at in 0..passage.tokens.size {
    if ends_label(passage.tokens, at) { return true }
  }

  false
}

pub fn is_about(distance: Distance, metres: Int) -> Bool {
  4 * (distance.metres - metres).abs() <= metres
}

// The figures in a passage that give the whole walk's length, which is about `metres`. Without a
// label, the words have to say so, and the figure has to be within a quarter of that, if it's
// known.
pub fn stated_in(passage: Passage, metres: Int?) -> List<Distance> {
  tokens = passage.tokens
  var found = List<Distance>()
  for at, token in tokens {
    distance = token.distance() else continue
    is_near = metres.map(length => is_about(distance, length)) else true

    // As in "2 km (1.2 miles)".
    is_repeat =
      found.last() is some(last) and without_fillers(tokens[..at]).last()?.distance() == last
    if is_labeled(tokens[..at]) or (is_near and (is_repeat or measures_walk(tokens, at))) {
      found.push(distance)
    }
  }

  found
}

// The same for the whole walk.
pub fn stated(walk: Guide, metres: Int) -> List<Distance> {
  places(walk).flat_map(passage => stated_in(passage, metres))
}

pub fn updated(passage: Passage, old_metres: Int, new_metres: Int) -> Text {
  edits = stated_in(passage, old_metres)
    .filter(total => total.metres != new_metres or (total.unit.is_metric() and not total.is_exact))
    .flat_map(total => wording.restated(passage, total, new_metres))

  wording.apply(passage.text, edits, passage.offset)
}
