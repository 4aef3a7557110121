// What the visitor is told about the closures, and about the sights that they'll miss.
import ./revision { Revision }
import ./sights { corner_at }
import ./splice { Change }
import ./streets { Named, PlaceId }
import ./wording

pub const off_route = "[No longer on the route.]"

fn names(revision: Revision, places: [PlaceId]) -> Text {
  wording.list(places.map(place => revision.map.places[place].name))
}

// Whether the revised walk passes the sight at all, in its turn or not.
pub fn is_passed(revision: Revision, sight: PlaceId) -> Bool {
  revision.passed.has(revision.map.places[sight].corner)
}

fn missing(revision: Revision, lost: [PlaceId]) -> List<Text> {
  missed = lost.filter(sight => not is_passed(revision, sight))
  moved = lost.filter(sight => is_passed(revision, sight))
  var sentences = List<Text>()
  if not missed.is_empty() { sentences.push("Missed: {names(revision, missed)}.") }
  if not moved.is_empty() {
    sentences.push("Passed at another point: {names(revision, moved)}.")
  }

  sentences
}

pub fn closed_streets(revision: Revision, change: Change) -> Text {
  var streets = List<Text>()
  for move in revision.trace.moves[change.from..change.to] {
    if revision.closed.has(move) { streets.push_unique(revision.map.streets[move.street].name) }
  }

  wording.list(streets)
}

// Heads a detour. It names every sight that's lost, whether or not a story does.
pub fn for_change(revision: Revision, change: Change) -> Text {
  var lost = List<PlaceId>()
  for position in change.from..=change.to {
    if revision.landings[position] is not none { continue }
    here = revision.sights.get(corner_at(revision.trace.moves, position)) else continue
    for sight in here { lost.push_unique(sight) }
  }

  reason = "Detour: the way along {closed_streets(revision, change)} is closed."
  "[{([reason] + missing(revision, lost)).join(" ")}]"
}

// `due` is how far along the revised route a story belongs. `flag` is empty if its sights are kept.
pub data Placing { due: Int, flag: Text }

// Places a story by the sights that it's about, of those at positions first..=last of the author's
// route. Returns none if it's about none of them.
pub fn for_story(revision: Revision, topics: [Named], first: Int, last: Int) -> Placing? {
  var dues = List<Int>(), lost = List<PlaceId>()
  for topic in topics {
    :place(place) = topic else continue
    if not revision.map.places[place].is_sight { continue }
    visits = List.filled_by(last + 1 - first, at => first + at).filter(position => {
      corner_at(revision.trace.moves, position) == revision.map.places[place].corner
    })

    visit = visits.min_by(position => revision.landings[position] is none) else continue
    dues.push(revision.due(visit))
    if revision.landings[visit] is none { lost.push_unique(place) }
  }

  flag = if lost.is_empty() { "" } else { "[{missing(revision, lost).join(" ")}]" }
  Placing { due: try dues.min(), flag }
}
