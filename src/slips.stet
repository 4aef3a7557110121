// Everything that's decided about a slip, before any of it is put into words.
import ./itinerary { Itinerary, describes }
import ./revision { Revision }
import ./skips { Run }
import ./splice { Change }

// The skipped steps give way to the legs first..end of the slip's itinerary. There are none if the
// walk now ends where those steps begin.
pub data Section { run: Run, changes: List<Change>, first: Int, end: Int }

// The itinerary has all that the visitor walks. A leg with a source is followed in the leaflet, and
// any other on the slip.
pub data Slip { itinerary: Itinerary, sections: List<Section> }

// How many of the changes begin before this leg of the author's does.
fn changes_before(revision: Revision, leg: Int) -> Int {
  revision.changes.partition_point(change => change.from < revision.trace.bounds[leg])
}

pub fn plan(revision: Revision) -> Slip {
  claim describes(result.itinerary.legs, revision.map, revision.guide, revision.spliced.moves)

  runs = skips.find(revision)
  var is_skipped = List.filled(revision.guide.legs.size, false)
  for run in runs {
    for leg in run.first_leg..run.end_leg { is_skipped[leg] = true }
  }

  walked =
    itinerary.with_slip(revision.map, revision.guide, revision.trace, revision.spliced, is_skipped)
  var sections = List<Section>(), end = 0, next_leg = 0
  for run in runs {
    // Each leg that isn't skipped is one leg of the itinerary.
    first = end + run.first_leg - next_leg
    end = first
    while walked.legs.get(end) is some(leg) and leg.source is none { end += 1 }
    next_leg = run.end_leg

    (from, to) = (changes_before(revision, run.first_leg), changes_before(revision, run.end_leg))
    sections.push(Section { run, changes: revision.changes[from..to], first, end })
  }

  Slip { itinerary: walked, sections }
}
