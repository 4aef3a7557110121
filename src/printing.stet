// Puts the revised guide together.
import ./distances
import ./guide { Passage }
import ./layout { Layout }
import ./references
import ./revision { Revision }
import ./streets
import ./totals

fn prose(revision: Revision, passages: [Passage]) -> Text {
  old_metres = streets.length(revision.trace.moves)
  passages
    .map(passage => passage.gap + totals.updated(passage, old_metres, revision.itinerary.total))
    .join("")
}

pub fn text(revision: Revision, laid_out: Layout) -> Text {
  (walk, numbers) = (revision.guide, laid_out.numbers)
  var printed = references.renumbered(prose(revision, walk.opening), numbers)
  for step in laid_out.steps {
    printed.add(step.gap + step.marker.text() + references.renumbered(step.text, numbers))
  }

  printed.add(references.renumbered(prose(revision, walk.closing), numbers))
  stated = totals.stated(walk, streets.length(revision.trace.moves))
  if not stated.any(total => total.unit.is_metric()) {
    printed.add("\n\nTotal distance: {distances.show(revision.itinerary.total)}.")
  }

  printed + walk.last_gap
}
