// Decides which of a printed leaflet's steps a slip tells the visitor to skip.
import ./guide { Guide }
import ./revision { Revision }

// Guide.steps[first_step..end_step], which begin and end with a step that has a direction. They
// direct the whole of Guide.legs[first_leg..end_leg], and no part of any other leg.
pub data Run { first_step: Int, end_step: Int, first_leg: Int, end_leg: Int }

fn Run.take_in(edit self, later: Run) { (@end_step, @end_leg) = (later.end_step, later.end_leg) }

// Whether a step can't be parted from the steps `before` it.
fn is_tied(guide: Guide, before: Run, step: Run) -> Bool {
  opening = guide.legs[step.first_leg]
  step.first_leg < before.end_leg
    or opening.shares_words
    or opening.direction.approach is not none
    or not guide.legs[step.first_leg - 1].direction.has_distance_or_destination()
}

// The runs of steps that can only be skipped together.
fn tied_runs(guide: Guide) -> List<Run> {
  var runs = List<Run>()
  for at, step in guide.steps {
    // A bare "go straight on" is skipped with its leg, so it ties steps as a direction does.
    first = step.passages.first_where(passage => not passage.is_story()) else continue
    last = step.passages.last_where(passage => not passage.is_story()) else first
    run = Run { first_step: at, end_step: at + 1, first_leg: first.leg, end_leg: last.leg + 1 }
    if runs.last() is some(before) and is_tied(guide, before, run) {
      runs[runs.size - 1].take_in(run)
    } else {
      runs.push(run)
    }
  }

  runs
}

// For each of the author's legs, whether any of it is lost, or it's reached another way.
fn disturbed_legs(revision: Revision) -> List<Bool> {
  var disturbed = List.filled(revision.guide.legs.size, true)
  for leg in revision.itinerary.legs {
    if leg.source is some(source) and leg.is_whole and not leg.arrives_anew {
      disturbed[source] = false
    }
  }

  disturbed
}

// A slip leaves the visitor at the very turning, so "take the second left" would lead past it, and
// so would "pass Mill Lane and turn left".
fn leads_past_its_turn(revision: Revision, run: Run) -> Bool {
  direction = revision.guide.legs[run.first_leg].direction
  (direction.count?.number else 1) > 1
    or revision.trace.looks_back(revision.map, revision.guide, run.first_leg)
}

// The steps to skip. Those that come in a row make one run, with any stories between them.
pub fn find(revision: Revision) -> List<Run> {
  disturbed = disturbed_legs(revision)
  var skipped = List<Run>()
  for run in tied_runs(revision.guide) {
    is_disturbed = disturbed[run.first_leg..run.end_leg].has(true)
    if skipped.last()?.end_leg != run.first_leg {
      if is_disturbed { skipped.push(run) }
    } else if is_disturbed or leads_past_its_turn(revision, run) {
      skipped[skipped.size - 1].take_in(run)
    }
  }

  skipped
}
