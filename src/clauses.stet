// Cuts a sentence into clauses, with one for each leg that it directs.
import ./cues { Phrase, connectives }
import ./directions { Direction }
import ./orders
import ./reader { Spans }
import ./sentences { Sentence, Token }
import ./streets { StreetMap }
import ./ties { Ties }
import ./turnings
import ./words { Span }

// "Turn left into Mill Lane, then right into Middle Row" has two clauses.
pub data Clause { span: Span, direction: Direction, spans: Spans, ties: Ties }

// The same clause, over just this span. `tokens` include all of those in it.
fn Clause.within(take self, text: Str, tokens: [Token], span: Span) -> Clause {
  is_plain = ties.is_plain(@direction, @spans, text, tokens, span)
  Clause { ..self, span, ties: Ties { ..@ties, is_plain } }
}

// Whether these words only say which turning is meant, as "at the end" and "at the next corner" do.
fn says_which_turning(tokens: [Token]) -> Bool {
  turnings.ends(tokens, "at").any(end => end.link == 0 and end.last == tokens.size - 1)
    or (tokens[0].word == "at" and cues.count_at(tokens, 1)?.end == tokens.size)
}

// Where the clause with its cue at `at` begins: at "after" in "and after 50 m turn left", or else
// at the cue. Returns where the clause before it ends too, which leaves out the connectives.
fn boundary(tokens: [Token], earliest: Int, at: Int) -> (Int, Int) {
  var start = at
  for first in earliest + 1..at {
    is_joined = tokens[first - 1].is_one_of(connectives)
      or tokens[first].gap.has(';')
      or (tokens[first].gap.has(',') and says_which_turning(tokens[first..at]))
    if is_joined and tokens[first].is_one_of("at after when once just opposite") { start = first }
  }

  var end = start
  while end > earliest and tokens[end - 1].is_one_of("{connectives} where before you") { end -= 1 }

  (end, start)
}

// A clause as a range of tokens.
type Draft {
  first: Int,
  end: Int,
  at: Int,
  phrase: Phrase,
  is_run_on: Bool = false,
  turns_round: Bool = false,
}

fn Draft.read(self, text: Str, tokens: [Token]) -> (Direction, Spans) {
  (direction, spans) = reader.read(text, tokens[@first..@end], @at - @first, @phrase, @is_run_on)
  (Direction { ..direction, turns_round: @turns_round }, spans)
}

fn Draft.direction(self, text: Str, tokens: [Token]) -> Direction { @read(text, tokens).0 }

fn Draft.is_way_back(
  self,
  text: Str,
  tokens: [Token],
  turns_round: fn(Direction, Span) -> Bool,
) -> Bool {
  (direction, spans) = @read(text, tokens)
  turns_round(direction, spans.cue)
}

fn Draft.clause(self, text: Str, tokens: [Token], span: Span) -> Clause {
  (direction, spans) = @read(text, tokens)
  found = ties.find(direction, spans, tokens[@first..@end], @at - @first, @phrase)
  Clause { span, direction, spans, ties: found }.within(text, tokens, span)
}

// Whether only "and" parts its cue from a street's name, as in "into West Street and walk back".
fn Draft.runs_on(self, tokens: [Token]) -> Bool {
  tokens[..@at] is [.., name, link] and name.name() is some(:street(_)) and link.word == "and"
}

// Cuts a sentence at each order.
fn drafts(tokens: [Token]) -> List<Draft> {
  var found = List<Draft>(), earliest = 0
  for at in 0..tokens.size {
    if at < earliest { continue }
    phrase = cues.phrase(tokens[at..]) else continue
    if not orders.is_order(tokens, at, phrase) { continue }

    (end, first) = if found.is_empty() { (0, 0) } else { boundary(tokens, earliest, at) }
    if not found.is_empty() { found[found.size - 1].end = end }
    found.push(Draft { first, end: tokens.size, at, phrase })
    earliest = at + phrase.size
  }

  found
}

// Joins each draft to the one before, unless it begins a leg.
fn joined_drafts(
  map: StreetMap,
  text: Str,
  tokens: [Token],
  turns_round: fn(Direction, Span) -> Bool,
) -> List<Draft> {
  var kept = List<Draft>()
  for cut in drafts(tokens) {
    var draft = cut
    var before = kept.last()?.direction(text, tokens)

    // "Into Mill Lane, cobbled for 50 m, and walk 100 m" is one leg.
    if edit before is some(leg) and leg.is_stop_inferred and tokens[draft.at - 1].word == "and" {
      (leg.distance, leg.destination) = (none, none)
    }

    // "Turn left into West Street and walk back" is one order, which only says "back" elsewhere.
    runs_on =
      draft.runs_on(tokens) and before?.is_continued_by(map, draft.direction(text, tokens)) == true
    if runs_on { (draft.phrase.cue, draft.is_run_on) = (:onward, true) }
    if not runs_on or before?.cue.is_turn() == true {
      draft.turns_round = draft.is_way_back(text, tokens, turns_round)
    }

    direction = draft.direction(text, tokens)
    is_move = orders.moves_walker(direction, tokens[draft.at..draft.end], draft.phrase)
    if is_move and before?.is_continued_by(map, direction) != true {
      kept.push(if kept.is_empty() { Draft { ..draft, first: 0 } } else { draft })
    } else if not kept.is_empty() {
      edit last = kept[kept.size - 1]
      last.end = draft.end
      last.turns_round = last.is_way_back(text, tokens, turns_round)
    }
  }

  kept
}

// The clauses of a direction, or none for a story. Only connectives lie between them.
// `turns_round` picks out those that mean "turn back" in other words, by what they say and where
// their cues are.
pub fn split(
  map: StreetMap,
  text: Str,
  sentence: Sentence,
  turns_round: fn(Direction, Span) -> Bool,
) -> List<Clause> {
  tokens = sentence.tokens
  kept = joined_drafts(map, text, tokens, turns_round)
  List.filled_by(kept.size, index => {
    draft = kept[index]
    start = if index == 0 { sentence.span.start } else { tokens[draft.first].span.start }
    end = if kept.get(index + 1) is some(next) {
      after_brackets(text, tokens[draft.end - 1].span.end, tokens[next.first].span.start)
    } else {
      sentence.span.end
    }

    var clause = draft.clause(text, tokens, Span { start, end })
    if index + 1 < kept.size {
      clause.direction.passes =
        reader.passed_on_leg(tokens[draft.first..draft.end], draft.at - draft.first, draft.phrase)
    }

    clause
  })
}

// Reads "Go straight on at the crossroads", in a sentence that has no other direction.
pub fn read_bare(text: Str, tokens: [Token], span: Span) -> Clause? {
  draft = try drafts(tokens).first_where(draft => draft.phrase.cue == :side(:ahead))
  bare = Draft { ..draft, first: 0, end: tokens.size }.clause(text, tokens, span)
  if bare.direction.has_way() { none } else { bare }
}

// Makes a clause of its own of a last "and go straight on". `tokens` are those of the whole clause.
pub fn part_bare_end(text: Str, tokens: [Token], whole: Clause) -> (Clause, Clause)? {
  all = drafts(tokens)
  for index in 1..all.size {
    if all[index].phrase.cue != :side(:ahead) { continue }

    // "Cross Mill Lane and go straight on" belongs together.
    first = if index > 1 and tokens[all[index - 1].at].word == "cross" { index - 1 } else { index }
    (before, draft) =
      (all[first - 1], Draft { ..all[index], first: all[first].first, end: tokens.size })
    start = tokens[draft.first].span.start
    bare = draft.clause(text, tokens, Span { ..whole.span, start })
    if bare.direction.has_way()
        or ties.correctable(whole.direction, whole.spans).any(span => span.end > start) {
      continue
    }

    end = after_brackets(text, tokens[before.end - 1].span.end, start)
    return (whole.within(text, tokens, Span { ..whole.span, end }), bare)
  }

  none
}

// Brackets that close between two clauses belong to the first.
fn after_brackets(text: Str, start: Int, end: Int) -> Int {
  start + (text[start..end].bytes.find_last_where(byte => byte is ')' | ']' | '*') else -1) + 1
}
