// Guesses what stories are about when they name no place, as in "It was paid for by a brewer".
import ./guide { Passage, Step }
import ./reader
import ./revision { Revision }
import ./streets { Named }
import ./words { Span }

// A bare "go straight on" leads nowhere new, so the stories carry on past it.
fn leading_stories(passages: [Passage]) -> [Passage] {
  passages[..passages.find_where(passage => passage.is_direction()) else passages.size]
}

fn names_a_place(stories: [Passage]) -> Bool {
  stories.any(story => story.names().any(named => named is :place(_)))
}

// Whether a story names a place before the first direction of these steps.
fn opens_with_place(steps: [Step]) -> Bool {
  for step in steps {
    stories = leading_stories(step.passages)
    if names_a_place(stories) { return true }
    if stories.size < step.passages.size { break }
  }

  false
}

// The last sight that the direction names on its leg, unless that only says where the leg begins.
fn last_sight(revision: Revision, passage: Passage, cue: Span) -> Named? {
  moves = revision.trace.leg(passage.leg)
  for at, token in reverse passage.tokens {
    some(:place(id)) = token.name() else continue
    place = revision.map.places[id]
    counts = if place.corner == moves[0].from {
      not reader.is_origin(passage.tokens, at, cue)
    } else {
      moves.any(move => move.to == place.corner)
    }

    if place.is_sight and counts { return :place(id) }
  }

  none
}

// What the stories between the direction at `at` and the next one are taken to be about. They may
// run on into the `later` steps.
pub fn implied(revision: Revision, step: Step, at: Int, later: [Step]) -> Named? {
  clause = try step.passages[at].instruction()
  destination = clause.direction.destination
  rest = step.passages[at + 1..]
  stories = leading_stories(rest)
  if names_a_place(stories) { return none }

  is_named_later = stories.size == rest.size and opens_with_place(later)
  if destination is some(:place(_)) {
    // The stories in its own step are about the destination, whatever a later step goes on to.
    return if stories.is_empty() and is_named_later { none } else { destination }
  }

  if is_named_later { none } else { last_sight(revision, step.passages[at], clause.spans.cue) }
}
