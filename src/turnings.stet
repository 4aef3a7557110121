// The words that tell which turning is meant without naming it, as in "pass Mill Lane", "at the
// end of High Street" and "at the second junction".
import ./cues { CountWords, Phrase }
import ./sentences { Token }
import ./streets { StreetId }

pub const passing_words =
  "pass passing passed past cross crossing crossed over across ignore ignoring"

// These end a list of what's passed.
const links = "at by to until till as reach into onto along down up on off from opposite before "
  + "towards toward for where which when then in near beside via"

fn word_before(tokens: [Token], at: Int) -> Str { tokens.get(at - 1)?.word[..] else "" }

// Whether the word at `at` is no link, as in "the turning into Mill Lane" and "on your left".
fn is_part_of_thing(tokens: [Token], at: Int) -> Bool {
  word_before(tokens, at) is "turning" | "turn" | "entrance"
    or (tokens[at].word == "on" and cues.side_at(tokens, at + 2) is not none)
}

// The streets that the verb at `verb` passes, as in "pass the pump, Mill Lane and Fish Street".
fn objects(tokens: [Token], verb: Int) -> List<Int> {
  var found = List<Int>()
  for at in verb + 1..tokens.size {
    token = tokens[at]
    if token.name() is some(:street(_)) { found.push(at) }
    is_over = token.distance() is not none
      or (token.is_one_of(links) and not is_part_of_thing(tokens, at))
      or (token.opens_phrase() and token.name() is none and not token.is_one_of("and the"))
      or cues.phrase(tokens[at..]) is not none
    if is_over { break }
  }

  found
}

// The streets straight after the word at `link`, as in "after the junction with Mill Lane".
fn named_after(tokens: [Token], link: Int) -> List<Int> {
  var found = List<Int>()
  for at in link + 1..tokens.size {
    token = tokens[at]
    is_filler = token.is_one_of("the junction turning with of and you have ve {passing_words}")
      or is_part_of_thing(tokens, at)
    if token.opens_phrase() or (token.name() is none and not is_filler) { break }
    if token.name() is some(:street(_)) { found.push(at) }
  }

  found
}

// The street after the "at" in "go straight on at Mill Lane" or "at Mill Lane, go straight on".
fn crossed_at(tokens: [Token], link: Int) -> List<Int> {
  found = named_after(tokens, link)
  next = (found.last() else return []) + 1
  is_straight = word_before(tokens, link) == "ahead"
    or word_before(tokens, link - 1) == "straight"
    or (next < tokens.size and cues.phrase(tokens[next..])?.cue == :side(:ahead))
  if is_straight { found } else { [] }
}

// The positions of the streets that the words from `first` on say to pass or cross.
pub fn passed(all: [Token], first: Int = 0) -> List<Int> {
  tokens = all[first..]
  var found = List<Int>()
  for at, token in tokens {
    if word_before(tokens, at) is "the" | "a" | "before" | "without" | "not" | "t" { continue }
    if token.is_one_of(passing_words) { found.extend(objects(tokens, at)) }
    if token.is_one_of("after beyond") { found.extend(named_after(tokens, at)) }
    if token.word == "at" { found.extend(crossed_at(tokens, at)) }
  }

  found.map(at => first + at)
}

// The words after a turn that may say where it is, once any "into Fish Street" has been skipped.
fn place_of_turn(tokens: [Token], cue_end: Int) -> Int {
  at = cues.skip(tokens, cue_end, "{cues.street_prepositions} to the")
  if at > cue_end and tokens.get(at)?.name() is some(:street(_)) { at + 1 } else { cue_end }
}

// For a turn whose cue stops at `cue_end`, the positions of the streets in "after Mill Lane" or the
// like. In a plain "turn left past Mill Lane", it isn't sure that they come before the turn.
pub fn passed_before(tokens: [Token], cue_end: Int) -> (List<Int>, Bool) {
  place = place_of_turn(tokens, cue_end)
  first = cues.count_at(tokens, place + 1)?.end else place
  at = cues.skip(tokens, first, "just immediately directly shortly soon once when you have ve")
  link = tokens.get(at) else return ([], false)
  is_link = link.is_one_of("after beyond past") or (at > first and link.is_one_of(passing_words))
  (if is_link { named_after(tokens, at) } else { [] }, at > first or link.word != "past")
}

// "At the end of High Street" has a street, and "to the end" doesn't. `link` is where the "at" or
// the like is, and `last` is the position of its last word.
pub data End { link: Int, last: Int, street: StreetId? }

// Reads the "end" at `at`, unless it's that of something else, as in "the end of the wall".
fn end_at(tokens: [Token], at: Int) -> End? {
  if tokens[at].word != "end" { return none }
  sorts = "very far other top bottom north south east west northern southern eastern western"
  article = try tokens[..at].find_last_where(token => not token.is_one_of(sorts))
  if article == 0 or not tokens[article].is_one_of("the its") { return none }

  plain = End { link: article - 1, last: at, street: none }
  next = tokens.get(at + 1) else return plain
  if next.word != "of" {
    stands_alone = next.follows_pause()
      or next.is_one_of("and {links} {passing_words}")
      or cues.phrase(tokens[at + 1..]) is not none
    return if stands_alone { plain } else { none }
  }

  last = cues.skip(tokens, at + 2, "the this")
  thing = try tokens.get(last)
  if thing.name() is some(:street(street)) { return End { ..plain, last, street } }
  if thing.is_one_of("street road lane it") { End { ..plain, last } } else { none }
}

// Each mention of a street's end that comes straight after one of these words.
pub fn ends(tokens: [Token], after: Str) -> List<End> {
  List
    .filled_by(tokens.size, at => end_at(tokens, at))
    .filter_map(end => end)
    .filter(end => tokens[end.link].is_one_of(after))
}

// A count outside the cue at `at` that says where its leg begins, and the position of its "at" or
// the like. The cue's own count comes first.
pub fn count(tokens: [Token], at: Int, phrase: Phrase) -> (Int, CountWords)? {
  if phrase.count is not none { return none }
  for link in 0..at {
    if tokens[link].is_one_of("at to reach")
        and cues.count_at(tokens[..at], link + 1) is some(found) {
      return (link, found)
    }
  }

  cue_end = at + phrase.size
  link = place_of_turn(tokens, cue_end)
  word = try tokens.get(link)
  is_link = word.word == "at" or (link == cue_end and word.is_one_of(cues.street_prepositions))
  if is_link { (link, try cues.count_at(tokens, link + 1)) } else { none }
}

// Whether the word at `at` counts turnings in any way, as in "two turnings" or "the second left".
pub fn is_counting(tokens: [Token], at: Int) -> Bool {
  is_number = tokens[at].is_one_of("one two three four five six seven eight nine ten")
    or tokens[at].word.to_int() is not none
  noun = cues.ordinal_at(tokens, at)?.1 else if is_number { at + 1 } else { return false }
  thing = tokens.get(cues.skip(tokens, noun, "side more")) else return false
  nouns = "{cues.junctions} {cues.side_streets}"
  thing.is_one_of(nouns) or nouns.words().has(thing.word.trim_suffix("s"))
}

// Whether the word at `at` is the "straight" of "straight on at the lights", and not that of
// "straight on for 90 m".
pub fn is_bare_straight_on(tokens: [Token], at: Int) -> Bool {
  if tokens[at].word != "straight" { return false }
  next = tokens.get(cues.skip(tokens, at + 1, "on ahead")) else return true
  next.follows_pause() or next.is_one_of("at through and then {passing_words}")
}
