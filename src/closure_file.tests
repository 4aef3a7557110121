import random
import ./map_file
import ./town

const more_streets = """

  corner x 900 0
  corner y 900 90
  street High Street: x y
  street Crescent: b g d
  sight Rose and Crown: c
  """

// The closed blocks, or else the complaint.
fn closes(text: Str) -> Text {
  map = map_file.read(town.map_text + more_streets)
  closed = read(map, text) catch problem { return "{problem.line else 0}: {problem.message}" }
  moves = map.corners.flat_map(corner => corner.exits)
  moves
    .filter(move => closed.has(move) and move.from < move.to)
    .map(move => town.labels(map, [move]))
    .join(", ")
}

test "a line closes a street, or a part of it" {
  expect closes("# Nothing today.\n\n") == ""
  expect closes("mill lane  # Gas main.\nWest Street") == "a e, b m, m f, e i, f j"
  expect closes("High Street between East Street and Mill Lane") == "b c, c d"
  expect closes("Mill Lane  between the Old Mill and j") == "m f, f j"
  expect closes("High Street between Rose and Crown and the Quay") == "c d, d q"
  expect closes("High Street between b and Rose and Crown") == "b c"
}

test "a line that isn't understood is never skipped" {
  expect closes("\n{each("Mil Lane", "Castle")}").starts_with("2: ")
  expect closes("Mill Lane between b") == "1: expected: STREET between END and END"
  expect closes("Mill Lane between b and z") == "1: z isn't on the map"
  expect closes("Mill Lane between b and West Street") == "1: Mill Lane doesn't meet West Street"
  expect closes("Mill Lane between b and High Street") == "1: b and High Street are the same corner"
  expect closes("High Street between a and x") == "1: High Street doesn't run from a to x"
  expect closes("High Street between a and Crescent").contains("meets Crescent more than once")
}

test "on a ring, the shorter way round is closed, and no short cut" {
  map = map_file.read(town.map_text + "\ncorner x 0 -50\ncorner y 0 900\nstreet Ring: a x c y a")
  closed = read(map, "Ring between {each("a and c", "c and a")}")
  expect town.moves(map, "a x c").all(move => closed.has(move))
  expect not town.moves(map, "a y c b a").any(move => closed.has(move))
}

// A slow model: every way along the street that begins with `so_far` and passes no corner twice.
fn all_ways(map: StreetMap, so_far: [Move], from: CornerId, to: CornerId) -> List<List<Move>> {
  if from == to { return [copy so_far] }
  var ways = List<List<Move>>()
  for exit in map.corners[from].exits {
    if map.streets[exit.street].name == "Maze" and so_far.all(move => move.from != exit.to) {
      ways.append(all_ways(map, so_far + [exit], exit.to, to))
    }
  }

  ways
}

// The one way that a closure can mean, if there is one.
fn meant(ways: [List<Move>]) -> List<Move>? {
  if ways.first_where(way => way.size == 1) is some(block) { return block }
  least = try ways.map(way => streets.length(way)).min()
  [only] = ways.filter(way => streets.length(way) <= 2 * least)[..] else return none
  only
}

// Seven corners, of which any two may be joined by the Maze or by a lane. They're so close that
// lengths often tie, and that rounding can make a way round shorter than a block.
fn maze(seed: u64) -> StreetMap {
  var rng = random.new(seed), text = "street Maze: c0 c1"
  for corner in 0..7 {
    text.add("\ncorner c{corner} {corner} {rng.below(6)}")
    for other in max(corner + 1, 2)..7 {
      name = ["Maze", "Maze", "Lane"].get(rng.below(6)) else continue
      text.add("\nstreet {name}: c{corner} c{other}")
    }
  }

  map_file.read(text)
}

test "a closure closes the one way that it can mean, or else it's refused" (seed: u64) {
  set_time_limit(120s)
  map = maze(seed)
  blocks = map.corners.flat_map(corner => corner.exits)
  for from: CornerId, first in map.corners {
    for to: CornerId, second in map.corners {
      if from == to { continue }
      ways = all_ways(map, [], from, to)
      closed = read(map, "Maze between {first.label} and {second.label}") catch problem {
        expect meant(ways) is none
        expect problem.message.contains("two ways") == (ways.size > 1)
        continue
      }

      expect meant(ways) is some(way)
        and blocks.all(move => closed.has(move) == (way.has(move) or way.has(move.reversed())))
    }
  }
}

test "another way makes a closure unclear up to exactly twice the length" {
  (north, is_unclear) = each((99, true), (100, true), (101, false))
  ring = "corner a 0 0\ncorner b 100 0\ncorner c 200 0\ncorner x 0 {north}\ncorner y 200 {north}\n"
  map = map_file.read(ring + "street Ring: a b c y x a")
  message = {
    _ = read(map, "Ring between a and c")
    ""
  } catch problem {
    problem.message
  }

  expect message.contains("two ways") == is_unclear
}
