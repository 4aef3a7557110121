// Reads a map, whose lines may come in any order:
//
//   corner LABEL EAST NORTH, or corner LABEL 51.7520N 1.2577W
//   street NAME: LABEL LABEL...
//   place NAME: LABEL
//   sight NAME: LABEL
import ./coordinates { Grid }
import ./problem { Problem }
import ./streets { CornerId, Named, Place, PlaceId, StreetId, StreetMap }
import ./words

type Mistake { message: Text }

pub fn read(text: Str) -> StreetMap {
  var map = StreetMap(), grid = Grid.undecided
  for wants_corners in [true, false] {
    for index, line in text.lines() {
      parts = line.cut('#').0.trim().words_n(2)
      keyword = parts.first() else continue
      if (keyword == "corner") != wants_corners { continue }

      read_line(edit map, edit grid, keyword, parts.get(1) else "") catch mistake {
        fail Problem { line: index + 1, message: mistake.message }
      }
    }
  }

  map
}

fn read_line(edit map: StreetMap, edit grid: Grid, keyword: Str, rest: Str) {
  match keyword {
    "corner" => add_corner(edit map, edit grid, rest)
    "street" => add_street(edit map, rest)
    "place" | "sight" => add_place(edit map, rest, is_sight: keyword == "sight")
    else => fail Mistake { message: "a line begins with corner, street, place or sight" }
  }
}

fn add_corner(edit map: StreetMap, edit grid: Grid, rest: Str) {
  parts = rest.words().list()
  [label, first, second] = parts[..]
    else fail Mistake { message: "expected: corner LABEL EAST NORTH" }
  if map.labels.has(label) { fail Mistake { message: "there's already a corner {label}" } }
  point = grid.locate(first, second) catch e { fail Mistake { message: e.message } }
  map.add_corner(label, point)
}

// Reads "NAME: LABEL...".
fn read_entry(map: StreetMap, rest: Str) -> (Text, List<CornerId>) {
  (name, some(labels)) = rest.cut_last(':')
    else fail Mistake { message: "expected a colon after the name" }

  if words.name_key(name).is_empty() { fail Mistake { message: "the name is missing" } }
  if name.has('[') or name.has(']') {
    fail Mistake { message: "a name can't have square brackets, which mark the notes in a walk" }
  }

  var corners = List<CornerId>()
  for label in labels.words() {
    corners.push(map.labels.get(label) else fail Mistake { message: "there's no corner {label}" })
  }

  (name.trim(), corners)
}

fn add_name(edit map: StreetMap, name: Str, named: Named) {
  if map.find(name) is not none { fail Mistake { message: "the name {name} is already taken" } }
  key = words.name_key(name)
  map.longest_name = max(map.longest_name, key.size)
  map.names[key] = named
}

// A street that forks or has a gap takes several lines.
fn add_street(edit map: StreetMap, rest: Str) {
  (name, corners) = read_entry(map, rest)
  if corners.size < 2 {
    fail Mistake { message: "a street needs at least two corners" }
  }

  street = if map.find(name) is some(:street(known)) { known } else { new_street(edit map, name) }
  for at in 1..corners.size { add_block(edit map, street, corners[at - 1], corners[at]) }
}

fn new_street(edit map: StreetMap, name: Str) -> StreetId {
  street = map.add_street(name)
  add_name(edit map, name, :street(street))
  street
}

fn add_block(edit map: StreetMap, street: StreetId, from: CornerId, to: CornerId) {
  pair = "{map.corners[from].label} and {map.corners[to].label}"
  if map.corners[from].point == map.corners[to].point {
    fail Mistake { message: "{pair} are at the same spot, to the nearest metre" }
  }

  // With two names for one block, closing either would leave a way through.
  if map.corners[from].exits.first_where(exit => exit.to == to) is some(exit) {
    fail Mistake { message: "{pair} are already joined by {map.streets[exit.street].name}" }
  }

  map.add_block(street, from, to)
}

fn add_place(edit map: StreetMap, rest: Str, is_sight: Bool) {
  (name, corners) = read_entry(map, rest)
  [corner] = corners[..] else fail Mistake { message: "a place or a sight stands at one corner" }
  map.places.push(Place { name, corner, is_sight })
  add_name(edit map, name, :place(PlaceId.at(map.places, map.places.size - 1)))
}
