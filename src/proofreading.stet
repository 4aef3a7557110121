// The author's sentences are edited in place, and English has many ways for that to go wrong. So
// the finished text is read and traced again from scratch, as a visitor would, before it's printed.
import ./clauses
import ./guide
import ./itinerary { Leg }
import ./notices { Losses }
import ./revision { Revision }
import ./sentences
import ./slips { Slip }
import ./strays
import ./streets { Move }
import ./totals
import ./tracing
import ./wording

// Whether a note, without its brackets, heads a detour and tells of these sights.
fn is_notice_of(revision: Revision, lost: Losses, note: Str) -> Bool {
  (opening, moved) = note.cut_text("Passed at another point: ")
  missed = opening.cut_text("Missed: ").1
  note.starts_with("Detour: ")
    and lost.missed.all(sight => missed?.contains(revision.map.places[sight].name) == true)
    and lost.moved.all(sight => moved?.contains(revision.map.places[sight].name) == true)
}

// Whether each detour has its notice, in order. The author may have notes between them.
fn has_notices(revision: Revision, text: Str) -> Bool {
  due = notices.losses(revision)
  var found = 0
  for part in text.split('[') {
    if due.get(found) is some(lost) and is_notice_of(revision, lost, part.cut(']').0) { found += 1 }
  }

  found == due.size
}

// Whether the text leads along the revised route and no other, with legs that add up to its total,
// tells of each sight that's lost, and has no stray step number.
pub fn is_faithful(revision: Revision, text: Str) -> Bool {
  claim if result { strays.find(revision.map, text) is none }

  if strays.find(revision.map, text) is not none { return false }
  reread = guide.read(revision.map, text, revision.rounding) catch _ { return false }
  trace = tracing.trace(revision.map, reread) catch _ { return false }
  var sum = 0
  for leg in 0..reread.legs.size {
    figure = tracing.stated_distance(reread, leg) else return false
    if not figure.is_exact { return false }
    sum += figure.metres
  }

  stated = totals.stated(reread, sum)
  trace.moves == revision.spliced.moves
    and sum == revision.itinerary.total
    and stated.any(total => total.is_exact and total.metres == sum)
    and has_notices(revision, text)
}

// Whether a new direction for this leg also fits a way that leaves its corner by another block.
fn has_twin(revision: Revision, leg: Leg) -> Bool {
  (map, own) = (revision.map, revision.moves_of(leg)[0])
  arrival: Move? = revision.spliced.moves.get(leg.course.first - 1)
  twins = map.corners[own.from].exits.filter(exit => {
    if exit == own or exit.street != own.street { return false }
    last = arrival else return map.heading(exit).compass() == map.heading(own).compass()
    map.turn(last, exit) == leg.course.turn
  })

  if twins.is_empty() { return false }
  text = wording.fresh(revision, leg)
  sentences.split(map, text, revision.rounding)
    .flat_map(sentence => clauses.split(map, text, sentence, (_, _) => false))
    .flat_map(clause => tracing.ways(map, clause.direction, none, own.from, arrival))
    .any(way => twins.has(way.first))
}

// The first block of a slip's direction that could lead two ways. The detours have been proofread
// in the revised walk, but a slip rewords the author's legs too, whose words may have told which.
pub fn unclear_turn(revision: Revision, slip: Slip) -> Move? {
  leg = try slip.itinerary.legs.first_where(leg => {
    leg.source is none
      and revision.spliced.originals[leg.course.first] is not none
      and has_twin(revision, leg)
  })

  revision.moves_of(leg)[0]
}
