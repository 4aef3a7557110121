// What the visitor is told about the closures, and about the sights that they'll miss.
import ./revision { Revision }
import ./sights { corner_at, is_sight_at, passes }
import ./splice { Change }
import ./streets { Named, PlaceId }
import ./wording

pub const off_route = "[No longer on the route.]"

fn names(revision: Revision, places: [PlaceId]) -> Text {
  wording.list(places.map(place => revision.map.places[place].name))
}

// Whether the revised walk passes the sight at all, in its turn or not.
pub fn is_passed(revision: Revision, sight: PlaceId) -> Bool {
  claim result == passes(revision.spliced.moves, revision.map.places[sight].corner)

  revision.passed.has(revision.map.places[sight].corner)
}

// Sights that aren't reached in their turn. The revised walk passes those in `moved` at another
// point.
pub data Losses { missed: List<PlaceId> = [], moved: List<PlaceId> = [] }

// The sight is in the list that's true of it.
spec fn tells_of(losses: Losses, revision: Revision, sight: PlaceId) -> Bool {
  place = revision.map.places.get(Int(sight)) else return false
  if passes(revision.spliced.moves, place.corner) {
    losses.moved.has(sight)
  } else {
    losses.missed.has(sight)
  }
}

// The author's walk is at the sight at this position.
spec fn is_visit(revision: Revision, sight: PlaceId, position: Int) -> Bool {
  route = revision.trace.moves
  if route.size == 0 or not 0 <= position <= route.size { return false }
  is_sight_at(
    revision.map,
    sight,
    if position == 0 { route[0].from } else { route[position - 1].to },
  )
}

spec fn is_lost(revision: Revision, sight: PlaceId, position: Int) -> Bool {
  is_visit(revision, sight, position) and revision.landings.get(position) is some(none)
}

// The author's walk comes to the sight, and the revised one never does.
spec fn is_missed(revision: Revision, sight: PlaceId) -> Bool {
  place = revision.map.places.get(Int(sight)) else return false
  place.is_sight
    and passes(revision.trace.moves, place.corner)
    and not passes(revision.spliced.moves, place.corner)
}

fn Losses.add(edit self, revision: Revision, lost: [PlaceId]) {
  claim every sight: PlaceId {
    if lost.has(sight) or tells_of(old self, revision, sight) { tells_of(self, revision, sight) }
  }

  claim every sight in @missed {
    (old @missed).has(sight) or (lost.has(sight) and not is_passed(revision, sight))
  }

  for sight in lost {
    if is_passed(revision, sight) { @moved.push_unique(sight) } else { @missed.push_unique(sight) }
  }
}

fn Losses.sentences(self, revision: Revision) -> List<Text> {
  var sentences = List<Text>()
  if not @missed.is_empty() { sentences.push("Missed: {names(revision, @missed)}.") }
  if not @moved.is_empty() {
    sentences.push("Passed at another point: {names(revision, @moved)}.")
  }

  sentences
}

pub fn closed_streets(revision: Revision, change: Change) -> Text {
  var streets = List<Text>()
  for move in revision.trace.moves[change.from..change.to] {
    if revision.closed.has(move) { streets.push_unique(revision.map.streets[move.street].name) }
  }

  wording.list(streets)
}

fn lost_in(revision: Revision, change: Change) -> Losses {
  claim every position in change.from..change.to + 1 {
    every sight: PlaceId {
      if is_lost(revision, sight, position) { tells_of(result, revision, sight) }
    }
  }

  claim every sight in result.missed { is_missed(revision, sight) }

  var lost = Losses {}
  for position in change.from..change.to + 1 {
    invariant every earlier in change.from..position {
      every sight: PlaceId {
        if is_lost(revision, sight, earlier) { tells_of(lost, revision, sight) }
      }
    }

    invariant every sight in lost.missed { is_missed(revision, sight) }

    if revision.landings[position] is not none { continue }
    here = revision.sights.get(corner_at(revision.trace.moves, position)) else continue
    prove every sight: PlaceId { is_visit(revision, sight, position) == here.has(sight) }
    lost.add(revision, here)
  }

  lost
}

proof fn is_lost_in_a_change(revision: Revision, sight: PlaceId, position: Int) {
  require is_lost(revision, sight, position)
  claim any change in revision.changes { change.from < position <= change.to }

  // The sight would be kept if the move that leads to it were still walked, so a change has that
  // move.
  prove revision.sights.has(revision.trace.moves[position - 1].to)
    and not revision.spliced.originals.has(some(position - 1))
}

// What each detour's notice has to say of the sights.
pub fn losses(revision: Revision) -> List<Losses> {
  // A sight is called missed if the visitor really misses it, and not otherwise.
  claim every sight: PlaceId {
    is_missed(revision, sight) == any lost in result { lost.missed.has(sight) }
  }

  // Each sight that isn't kept in its turn is told of, as missed or as passed at another point.
  claim every sight: PlaceId, position: Int {
    if is_lost(revision, sight, position) {
      any lost in result { tells_of(lost, revision, sight) }
    }
  }

  found = revision.changes.map(change => lost_in(revision, change))
  prove every sight: PlaceId, position: Int {
    if is_lost(revision, sight, position) {
      any lost in found { tells_of(lost, revision, sight) }
    }
  } by {
    is_lost_in_a_change(revision, sight, position)
  }

  found
}

// Heads a detour. It names every sight that's lost, whether or not a story does.
pub fn for_change(revision: Revision, change: Change) -> Text {
  reason = "Detour: the way along {closed_streets(revision, change)} is closed."
  ([reason] + lost_in(revision, change).sentences(revision)).join(" ")
}

// `due` is how far along the revised route a story belongs. `flag` is empty if its sights are kept.
pub data Placing { due: Int, flag: Text }

// Places a story by the sights that it's about, of those at positions first..=last of the author's
// route. Returns none if it's about none of them.
pub fn for_story(revision: Revision, topics: [Named], first: Int, last: Int) -> Placing? {
  var dues = List<Int>(), lost = Losses {}
  for topic in topics {
    :place(place) = topic else continue
    if not revision.map.places[place].is_sight { continue }
    visits = List.filled_by(last + 1 - first, at => first + at).filter(position => {
      corner_at(revision.trace.moves, position) == revision.map.places[place].corner
    })

    visit = visits.min_by(position => revision.landings[position] is none) else continue
    dues.push(revision.due(visit))
    if revision.landings[visit] is none { lost.add(revision, [place]) }
  }

  flag = if lost == (Losses {}) { "" } else { "[{lost.sentences(revision).join(" ")}]" }
  Placing { due: try dues.min(), flag }
}
