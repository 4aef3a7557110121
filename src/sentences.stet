// Splits prose into sentences, and finds the map's names and the distances in them.
import ./distances { Distance }
import ./rounding { Rounding }
import ./streets { Named, StreetMap }
import ./words { Span, Word }

pub type Meaning = word | name(Named) | distance(Distance)

// `word` is in lower case, and is empty for a name or a distance. `gap` is the space and
// punctuation before the token.
pub data Token { span: Span, meaning: Meaning, word: Text, gap: Text }

// A note in square brackets has no tokens, so it's never taken for a direction.
pub data Sentence { span: Span, tokens: List<Token> }

pub fn Token.is_one_of(self, choices: Str) -> Bool { choices.words().has(@word) }

// Whether there's punctuation before it, other than a hyphen.
pub fn Token.follows_pause(self) -> Bool { not @gap.is_blank() and @gap != "-" }

// Whether there's a comma, a dash, a parenthesis or the like before it.
pub fn Token.opens_phrase(self) -> Bool {
  [",", ";", ":", "(", ")", "—", "–"].any(mark => @gap.contains(mark))
}

pub fn Token.name(self) -> Named? {
  if @meaning is :name(named) { named } else { none }
}

pub fn Token.distance(self) -> Distance? {
  if @meaning is :distance(distance) { distance } else { none }
}

pub fn Token.is_capitalized(self, text: Str) -> Bool { words.is_capitalized(@span.of(text)) }

// The first token stands in for the one before it.
pub fn token_before(tokens: [Token], at: Int) -> read Token { tokens[max(at - 1, 0)] }

pub fn has_blank_line(gap: Str) -> Bool {
  lines = gap.split('\n').list()
  lines.size > 2 and lines[1..lines.size - 1].any(line => line.is_blank())
}

// Replaces each note with as many spaces. The text of a Markdown link isn't a note.
pub fn without_notes(text: Str) -> Text {
  var bytes = copy text.bytes, openings = List<Int>()
  for at, byte in text.bytes {
    if byte == '[' { openings.push(at) }
    if byte == ']' and openings.pop() is some(opening) and text.get(at + 1) != '(' {
      for inside in opening..=at { bytes[inside] = ' ' }
    }
  }

  bytes.into_text() else panic("whole characters were replaced")
}

const abbreviations = "st mr mrs ms dr rev mt no approx ca vs"
const orders = "turn bear take head follow continue walk go keep cross"

// With a capital, these begin a sentence even after an abbreviation or an unpunctuated heading.
const openers = "the it this here at after when from start begin total distance length {orders}"

// Whether a sentence or an order begins at `next`, as in "the wall. Walk" or "the wall, walk".
fn begins_anew(text: Str, last: Word, next: Word) -> Bool {
  gap = last.gap_before(next, text)
  if has_blank_line(gap) { return true }
  if gap == "-" or not ".!?,;:(-–—".char_list().any(mark => gap.char_list().has(mark)) {
    return false
  }

  if last.key.size == 1 or abbreviations.words().has(last.key) { return false }
  if orders.words().has(next.key) { return true }

  may_be_shortened = last.key.size <= 4 and words.is_capitalized(last.span.of(text))
  gap.find_in(ascii_set(".!?")) is not none
    and words.is_capitalized(next.span.of(text))
    and not may_be_shortened
}

// Whether words that match a name are really the end of one thing and the start of another. They
// aren't where the map has the same break.
fn is_parted(text: Str, found: [Word], name: Str) -> Bool {
  for at in 1..found.size {
    if not begins_anew(text, found[at - 1], found[at]) { continue }
    spelled = words.split(name)
    own = spelled.last_items(found.size)
    if own[at - 1].gap_before(own[at], name).is_blank() { return true }
  }

  false
}

// Returns what the words begin with, and how many of them it takes. The longest name wins.
fn first_meaning(map: StreetMap, text: Str, found: [Word], rounding: Rounding) -> (Meaning, Int) {
  for size in reverse 1..min(map.longest_name, found.size) + 1 {
    if map.names.get(found[..size].map(word => word.key)) is some(named)
        and not is_parted(text, found[..size], map.name_of(named)) {
      return (:name(named), size)
    }
  }

  if distances.read(text, found) is some((distance, size)) {
    return (:distance(Distance { ..distance, rounding }), size)
  }

  (:word, 1)
}

fn tokenize(map: StreetMap, text: Str, rounding: Rounding) -> List<Token> {
  found = words.split(text)
  var tokens = List<Token>(), at = 0
  while at < found.size {
    (meaning, size) = first_meaning(map, text, found[at..], rounding)
    span = Span { start: found[at].span.start, end: found[at + size - 1].span.end }
    gap = text[tokens.last()?.span.end else 0..span.start]
    tokens.push(Token {
      span,
      meaning,
      word: if meaning is :word { found[at].key } else { "" },
      gap,
    })

    at += size
  }

  tokens
}

// Returns how much of the gap before `next` belongs to the earlier sentence, if one ends there.
fn sentence_end(text: Str, last: Token, next: Token) -> Int? {
  opens = next.is_capitalized(text) and next.is_one_of(openers)
  is_initial = last.word.size == 1
    and last.word[0].is_letter()
    and not last.gap.ends_with("'")
    and not last.gap.ends_with("’")

  is_abbreviation = next.gap.starts_with(". ") or next.gap.starts_with(".\n")
  is_shortened = is_abbreviation and (is_initial or last.is_one_of(abbreviations))
  if (opens or not is_shortened) and next.gap.find_in(ascii_set(".!?")) is some(stop) {
    if next.gap[stop..].find_in(ascii_set(" \t\n")) is some(space) { return stop + space }
  }

  if opens or has_blank_line(next.gap) { next.gap.find('\n') } else { none }
}

// The part of a span that isn't white space.
fn trimmed(text: Str, span: Span) -> Span {
  start = span.end - span.of(text).trim_start().size
  Span { start, end: start + span.of(text).trim().size }
}

// The sentences are in order, and only white space lies between them.
pub fn split(map: StreetMap, text: Str, rounding: Rounding = 1) -> List<Sentence> {
  masked = without_notes(text)
  tokens = tokenize(map, masked, rounding)
  var sentences = List<Sentence>(), start = 0, first = 0
  for next in min(1, tokens.size)..=tokens.size {
    end = if next == tokens.size {
      text.size
    } else {
      tokens[next - 1].span.end + (sentence_end(text, tokens[next - 1], tokens[next]) else continue)
    }

    // Notes before and after the words become sentences of their own.
    body = trimmed(masked, Span { start, end })
    sentences.push(Sentence { span: trimmed(text, Span { start, end: body.start }), tokens: [] })
    sentences.push(Sentence { span: body, tokens: tokens[first..next] })
    sentences.push(Sentence { span: trimmed(text, Span { start: body.end, end }), tokens: [] })
    start = end
    first = next
  }

  sentences.filter(sentence => sentence.span.start < sentence.span.end)
}
