// Everything that's decided about a slip, before any of it is put into words.
import ./guide { Step }
import ./itinerary { Itinerary, Leg, describes }
import ./problem { Problem }
import ./revision { Revision }
import ./sights
import ./skips { Run }
import ./splice { Change }
import ./streets { CornerId, Named, PlaceId }

// `step` is the number of the section's first step that names the sight.
pub data Visit { sight: PlaceId, step: Int? }

// The skipped steps give way to the legs first..end of the slip's itinerary. There are none if the
// walk now ends where those steps begin.
pub data Section {
  run: Run,
  changes: List<Change>,
  first: Int,
  end: Int,
  visits: List<List<Visit>>,  // For each of those legs, the sights that it's the first to reach.
}

// The itinerary has all that the visitor walks. A leg with a source is followed in the leaflet, and
// any other on the slip.
pub data Slip { itinerary: Itinerary, sections: List<Section> }

// A slip points to steps by their numbers, so no two may have the same.
pub fn repeated_number(steps: [Step]) -> Problem? {
  claim (result is none) == every later in 0..steps.size {
    every earlier in 0..later { steps[earlier].marker.number != steps[later].marker.number }
  }

  var used = Set<Int>()
  for at, step in steps {
    invariant every seen in used {
      any earlier in 0..at { steps[earlier].marker.number == seen }
    }

    number = step.marker.number
    if used.has(number) {
      message = "the step number {number} is used twice, so a slip can't say which step it means"
      return Problem { line: step.line, message }
    }

    used.add(number)
  }

  none
}

// How many of the changes begin before this leg of the author's does.
fn changes_before(revision: Revision, leg: Int) -> Int {
  revision.changes.partition_point(change => change.from < revision.trace.bounds[leg])
}

// The number of the first of these steps that has each name.
fn first_mentions(steps: [Step]) -> Map<Named, Int> {
  var numbers = Map<Named, Int>()
  for step in steps {
    for named in step.passages.flat_map(passage => passage.names()) {
      _ = numbers.get_or_insert(named, step.marker.number)
    }
  }

  numbers
}

// `on_route` has the sights at each corner of the revised route.
fn visits(
  revision: Revision,
  on_route: Map<CornerId, List<PlaceId>>,
  run: Run,
  legs: [Leg],
) -> List<List<Visit>> {
  numbers = first_mentions(revision.guide.steps[run.first_step..run.end_step])
  var found = List<List<Visit>>(), reached = Set<CornerId>()
  for leg in legs {
    var seen = List<Visit>()
    for move in revision.moves_of(leg) {
      here = on_route.get(move.to) else continue
      if reached.has(move.to) { continue }
      reached.add(move.to)
      for sight in here { seen.push(Visit { sight, step: numbers.get(:place(sight)) }) }
    }

    found.push(seen)
  }

  found
}

pub fn plan(revision: Revision) -> Slip {
  claim describes(
    result.itinerary.legs, revision.map, revision.guide, revision.spliced.moves, revision.rounding,
  )

  runs = skips.find(revision)
  var is_skipped = List.filled(revision.guide.legs.size, false)
  for run in runs {
    for leg in run.first_leg..run.end_leg { is_skipped[leg] = true }
  }

  walked = itinerary.with_slip(
    revision.map, revision.guide, revision.trace, revision.spliced, is_skipped, revision.rounding,
  )
  on_route = sights.along(revision.map, revision.spliced.moves)
  var sections = List<Section>(), end = 0, next_leg = 0
  for run in runs {
    // Each leg that isn't skipped is one leg of the itinerary.
    first = end + run.first_leg - next_leg
    end = first
    while walked.legs.get(end) is some(leg) and leg.source is none { end += 1 }
    next_leg = run.end_leg

    (from, to) = (changes_before(revision, run.first_leg), changes_before(revision, run.end_leg))
    sections.push(Section {
      run,
      changes: revision.changes[from..to],
      first,
      end,
      visits: visits(revision, on_route, run, walked.legs[first..end]),
    })
  }

  Slip { itinerary: walked, sections }
}
