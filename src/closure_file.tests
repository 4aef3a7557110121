import ./map_file
import ./town

const more_streets = """

  corner x 900 0
  corner y 900 90
  street High Street: x y
  street Crescent: b g d
  sight Rose and Crown: c
  """

// The closed blocks, or else the complaint.
fn closes(text: Str) -> Text {
  map = map_file.read(town.map_text + more_streets)
  closed = read(map, text) catch problem { return "{problem.line else 0}: {problem.message}" }
  moves = map.corners.flat_map(corner => corner.exits)
  moves
    .filter(move => closed.has(move) and move.from < move.to)
    .map(move => town.labels(map, [move]))
    .join(", ")
}

test "a line closes a street, or a part of it" {
  expect closes("# Nothing today.\n\n") == ""
  expect closes("mill lane  # Gas main.\nWest Street") == "a e, b m, m f, e i, f j"
  expect closes("High Street between East Street and Mill Lane") == "b c, c d"
  expect closes("Mill Lane  between the Old Mill and j") == "m f, f j"
  expect closes("High Street between Rose and Crown and the Quay") == "c d, d q"
  expect closes("High Street between b and Rose and Crown") == "b c"
}

test "a line that isn't understood is never skipped" {
  expect closes("\n{each("Mil Lane", "Castle")}").starts_with("2: ")
  expect closes("Mill Lane between b") == "1: expected: STREET between END and END"
  expect closes("Mill Lane between b and z") == "1: z isn't on the map"
  expect closes("Mill Lane between b and West Street") == "1: Mill Lane doesn't meet West Street"
  expect closes("Mill Lane between b and High Street") == "1: b and High Street are the same corner"
  expect closes("High Street between a and x") == "1: High Street doesn't run from a to x"
  expect closes("High Street between a and Crescent").contains("meets Crescent more than once")
}

test "on a ring, the shorter way round is closed, and no short cut" {
  map = map_file.read(town.map_text + "\ncorner x 0 -50\ncorner y 0 900\nstreet Ring: a x c y a")
  closed = read(map, "Ring between {each("a and c", "c and a")}")
  expect town.moves(map, "a x c").all(move => closed.has(move))
  expect not town.moves(map, "a y c b a").any(move => closed.has(move))
}
