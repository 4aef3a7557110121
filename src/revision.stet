// Everything that's decided about a revised walk, before any of it is put into words.
import ./guide { Guide }
import ./itinerary { Itinerary, Leg, describes }
import ./rounding { Rounding }
import ./routes { Blocks }
import ./sights { are_in_order, are_true, lists_sights, passes }
import ./splice { Change, Spliced, is_accounted_for, is_open_walk, is_within_reach }
import ./streets { CornerId, Move, PlaceId, StreetMap, is_on_map }
import ./tracing { Trace }

pub type Revision {
  pub readonly map: StreetMap,
  pub readonly guide: Guide,
  pub readonly trace: Trace,
  pub readonly closed: Blocks,
  pub readonly rounding: Rounding,
  pub readonly spliced: Spliced,
  pub readonly passed: Set<CornerId>,  // The corners of the revised route.
  pub readonly changes: List<Change>,
  pub readonly itinerary: Itinerary,
  pub readonly sights: Map<CornerId, List<PlaceId>>,
  pub readonly landings: List<Int?>,  // See sights.landings.
}
  claim is_open_walk(@map, @spliced.moves, @trace.moves, @closed)
  claim describes(@itinerary.legs, @map, @guide, @spliced.moves, @rounding)
  claim every index in 0..@trace.moves.size { is_accounted_for(@spliced, @changes, index) }
  claim every corner: CornerId { @passed.has(corner) == passes(@spliced.moves, corner) }
  claim lists_sights(@sights, @map, @trace.moves)
  claim @spliced.moves.size > 0
    and @landings.size == @trace.moves.size + 1
    and @landings[0] == some(0)
  claim are_true(@landings, @trace.moves, @spliced.moves)
  claim are_in_order(@landings, @trace.moves, Set.of(@sights.keys()))
  // A sight is kept if it's within reach, or if the author's block that leads to it is still
  // walked.
  claim every index, move in @trace.moves {
    if @sights.has(move.to)
        and (is_within_reach(@map, @closed, @trace.moves, index)
          or @spliced.originals.has(some(index))) {
      @landings[index + 1] is not none
    }
  }

pub fn Revision.new(
  take map: StreetMap,
  take guide: Guide,
  take trace: Trace,
  take closed: Blocks,
  rounding: Rounding = 1,
) -> Revision {
  require trace.moves.size > 0
  proved require is_on_map(map, trace.moves)
  claim if succeeds {
    identical(result.map, old map)
      and identical(result.guide, old guide)
      and identical(result.trace, old trace)
      and identical(result.closed, old closed)
      and result.rounding == rounding
  }

  claim if splice.has_way_through(old map, old closed, (old trace).moves) { succeeds }

  seen = sights.along(map, trace.moves)
  corners = Set.of(seen.keys())
  spliced = splice.splice(map, closed, trace.moves, corners)
  Revision {
    changes: spliced.changes(trace.moves),
    itinerary: itinerary.plan(map, guide, trace, spliced, rounding),
    landings: sights.landings(trace.moves, spliced, corners),
    sights: seen,
    passed: sights.corners(spliced.moves),
    spliced,
    map,
    guide,
    trace,
    closed,
    rounding,
  }
}

// Gives up the author's words for any way back that could be misread in the revised walk.
pub fn Revision.spell_out_ways_back(edit self) {
  @itinerary = itinerary.plan(@map, @guide, @trace, @spliced, @rounding, spells_out: true)
}

pub fn Revision.moves_of(self, leg: Leg) -> [Move] {
  @spliced.moves[leg.course.first..leg.course.end]
}

// The first revised leg that's all or part of this leg of the author's.
pub fn Revision.first_part(self, source: Int) -> Int? {
  @itinerary.legs.find_where(leg => leg.source == source)
}

// The position just after the walker has set out on the detour that replaces this move.
pub fn Revision.detour_start(self, original: Int) -> Int {
  change = @changes.first_where(change => change.from <= original < change.to)
  (change else panic("the move has been replaced")).first + 1
}

// How far along the revised route to tell of this position on the author's.
pub fn Revision.due(self, position: Int) -> Int { @landings[position] else @detour_start(position) }
