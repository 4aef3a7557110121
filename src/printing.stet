// Puts the revised guide together.
import ./distances
import ./figures
import ./guide { Guide, Passage }
import ./layout { Layout }
import ./references
import ./revision { Revision }
import ./streets

// The total is looked for before the steps and after the last direction. Elsewhere, a story's
// figures are never touched.
pub fn outside_legs(guide: Guide) -> List<Passage> {
  passages = guide.steps.flat_map(step => step.passages)
  last = passages.find_last_where(passage => passage.is_direction()) else panic("a guide has legs")
  guide.opening + passages[last + 1..] + guide.closing
}

pub fn stated_totals(guide: Guide, metres: Int) -> List<distances.Distance> {
  outside_legs(guide).flat_map(passage => figures.totals(passage, metres))
}

fn prose(revision: Revision, passages: [Passage]) -> Text {
  old_metres = streets.length(revision.trace.moves)
  passages
    .map(passage => passage.gap + figures.with_total(passage, old_metres, revision.itinerary.total))
    .join("")
}

pub fn text(revision: Revision, laid_out: Layout) -> Text {
  (walk, numbers) = (revision.guide, laid_out.numbers)
  var printed = references.renumbered(prose(revision, walk.opening), numbers)
  for step in laid_out.steps {
    printed.add(step.gap + step.marker.text() + references.renumbered(step.text, numbers))
  }

  printed.add(references.renumbered(prose(revision, walk.closing), numbers))
  totals = stated_totals(walk, streets.length(revision.trace.moves))
  if not totals.any(total => total.unit.is_metric()) {
    printed.add("\n\nTotal distance: {distances.show(revision.itinerary.total)}.")
  }

  printed + walk.last_gap
}
