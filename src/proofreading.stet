// The author's sentences are edited in place, and English has many ways for that to go wrong. So
// the finished text is read and traced again from scratch, as a visitor would, before it's printed.
import ./guide
import ./printing
import ./revision { Revision }
import ./tracing

// Whether the text leads along the revised route and no other, with legs that add up to its total.
pub fn is_faithful(revision: Revision, text: Str) -> Bool {
  reread = guide.read(revision.map, text) catch _ { return false }
  trace = tracing.trace(revision.map, reread) catch _ { return false }
  var sum = 0
  for leg in 0..reread.legs.size {
    stated = tracing.stated_distance(reread, leg) else return false
    if not stated.is_exact { return false }
    sum += stated.metres
  }

  totals = printing.stated_totals(reread, sum)
  trace.moves == revision.spliced.moves
    and sum == revision.itinerary.total
    and totals.any(total => total.is_exact and total.metres == sum)
}
