// Reads the closures, one to a line:
//
//   STREET
//   STREET between END and END
//
// An end is a street that meets it, a place on it, or the label of one of its corners.
import ./problem { Problem }
import ./routes { Blocks }
import ./streets { CornerId, Move, StreetId, StreetMap, is_block }

type Mistake { message: Text }

// A line that isn't understood is an error, since skipping it would leave a closed street open.
pub fn read(map: StreetMap, text: Str) -> Blocks {
  var closed = List<Move>()
  for index, line in text.lines() {
    entry = line.cut('#').0.words().list().join(" ")
    if entry.is_empty() { continue }
    closed.append(read_entry(map, entry) catch mistake {
      fail Problem { line: index + 1, message: mistake.message }
    })
  }

  Blocks.of(closed)
}

fn read_entry(map: StreetMap, entry: Str) -> List<Move> {
  // A street's name alone closes all of its blocks, and no others.
  claim if map.find(entry) is some(:street(street)) {
    succeeds and every move: Move {
      result.has(move) == (is_block(map, move) and move.street == street)
    }
  }

  (name, section) = if map.find(entry) is none {
    entry.cut_text(" between ")
  } else {
    (entry, none)
  }

  some(:street(street)) = map.find(name) else fail Mistake {
    message: "{name} isn't a street on the map; write STREET, or STREET between END and END",
  }

  ends = section else return map.blocks_of(street)
  (first, second) = split_ends(map, ends)
  (from, to) = (find_end(map, street, first), find_end(map, street, second))
  if from == to {
    fail Mistake { message: "{first} and {second} are the same corner" }
  }

  if map.corners[from].exits.first_where(exit => exit.to == to and exit.street == street)
      is some(block) {
    return [block]
  }

  side_streets = map.exits_along(street).filter(exit => exit.street != street)
  way = routes.shortest(map, Blocks.of(side_streets), Blocks.of([]), from, to)
    else fail Mistake { message: "{name} doesn't run from {first} to {second}" }
  if has_rival(map, way, side_streets) {
    fail Mistake {
      message: "{name} has two ways between {first} and {second}; "
        + "close it in parts, by naming a corner on the side that you mean",
    }
  }

  way
}

// Whether the street has another way between the ends of its shortest, at most twice as long. Any
// other way parts from this one at a fork, and so does without the block that comes next.
fn has_rival(map: StreetMap, way: [Move], side_streets: [Move]) -> Bool {
  (from, to) = (way[0].from, way[way.size - 1].to)
  way.any(block => {
    ways_out = map.corners[block.from].exits.count(exit => exit.street == block.street)
    is_fork = ways_out > if block.from == from { 1 } else { 2 }
    is_fork
      and routes.shortest(map, Blocks.of(side_streets + [block]), Blocks.of([]), from, to)
        is some(other)
      and streets.length(other) <= 2 * streets.length(way)
  })
}

// An end may have "and" in its own name.
fn split_ends(map: StreetMap, text: Str) -> (Text, Text) {
  parts = text.split_text(" and ")
  if parts.size < 2 {
    fail Mistake { message: "expected: STREET between END and END" }
  }

  for at in reverse 2..parts.size {
    first = parts[..at].join(" and ")
    if map.find(first) is not none { return (first, parts[at..].join(" and ")) }
  }

  (parts[0], parts[1..].join(" and "))
}

fn find_end(map: StreetMap, street: StreetId, name: Str) -> CornerId {
  (label, named) = (map.labels.get(name), map.find(name))
  if label is none and named is none { fail Mistake { message: "{name} isn't on the map" } }

  street_name = map.streets[street].name
  corners = map.streets[street].corners.filter(corner => {
    label == corner or (named is some(other) and map.is_at(corner, other))
  })

  match corners[..] {
    [corner] => corner
    [] => fail Mistake { message: "{street_name} doesn't meet {name}" }
    else => fail Mistake {
      message: "{street_name} meets {name} more than once; use a corner's label",
    }
  }
}
