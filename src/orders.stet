// Tells an order to the reader from a story that has the same words, as in "carts turn left".
import ./cues { Phrase, connectives }
import ./directions { Direction }
import ./sentences { Token }
import ./turnings

// A sentence is only a direction if it begins with a cue or one of these.
const lead_words = "at after when once from just by opposite outside here now then next finally "
  + "leave leaving cross pass with start starting begin beginning on exit where you"

// Whether the cue at `at` is an order to the reader, and not part of a story.
pub fn is_order(tokens: [Token], at: Int, phrase: Phrase) -> Bool {
  if at == 0 { return true }
  (before, gap) = (tokens[at - 1], tokens[at].gap)
  if phrase.size == 1 and phrase.cue.is_turn() { return before.is_one_of(connectives) }
  if [":", ";", "—", "–"].any(mark => gap.contains(mark)) { return true }

  // As in "Passing Mill Lane, turn left".
  opens_by_passing = tokens[0].is_one_of("past passing crossing beyond ignore ignoring having keep")
    and not turnings.passed(tokens[..at]).is_empty()
  if opens_by_passing and phrase.cue.is_turn() and (gap.has(',') or before.is_one_of(connectives)) {
    return true
  }

  is_addressed = tokens[0].is_one_of(lead_words) or cues.phrase(tokens) is not none
  if not is_addressed or tokens[..at].any(token => token.is_one_of("would could they")) {
    return false
  }

  follows_spot =
    tokens[..at] is [.., link, article, _] and link.word == "at" and article.word == "the"
  gap.has(',')
    or before.is_one_of("{connectives} here")
    or (phrase.cue == :side(:ahead) and follows_spot)
    or before.meaning is not :word
    or (phrase.cue.is_turn() and not before.is_one_of("to not never t who that which can may"))
}

// "Go straight on" and "turn round to see the view" take the walker nowhere. A left or right turn
// always counts, even if it can't be traced, so that it's never silently skipped. `tokens` run from
// the cue to the end of its clause.
pub fn moves_walker(direction: Direction, tokens: [Token], phrase: Phrase) -> Bool {
  if tokens[0].word == "cross" { return direction.has_distance_or_destination() }
  if phrase.is_tentative and not direction.turns_round { return false }
  direction.has_way()
    or direction.cue is :side(:left | :right)
    or (direction.meant_cue().is_turn() and phrase.size == tokens.size)
    or (direction.unknown_street is not none
      and tokens.any(token => token.is_one_of("along follow")))
}
