// A small town for the tests. Blocks are 100 m long, and north is up.
//
//   i --- j --- k --- l    North Road
//   |     |     |     |
//   e --- f --- g --- h    Middle Row
//   |     m     |     |
//   a --- b --- c --- d --- q    High Street
//
// From the west, the others are West Street, Mill Lane, Fish Street and East Street.
import ./map_file
import ./streets { CornerId, Move, StreetMap }

pub const map_text = """
  corner a 0 0
  corner b 100 0
  corner c 200 0
  corner d 300 0
  corner q 400 0
  corner m 100 50
  corner e 0 100
  corner f 100 100
  corner g 200 100
  corner h 300 100
  corner i 0 200
  corner j 100 200
  corner k 200 200
  corner l 300 200
  street High Street: a b c d q
  street Middle Row: e f g h
  street North Road: i j k l
  street West Street: a e i
  street Mill Lane: b m f j
  street Fish Street: c g k
  street East Street: d h l
  place Market Cross: a
  place the Quay: q
  sight the Old Mill: m
  sight St. Anne's Church: g
  sight Castle: l
  """

pub fn map() -> StreetMap { map_file.read(map_text) }

pub fn corner(map: StreetMap, label: Str) -> CornerId {
  map.labels.get(label) else panic("the test names a corner of its map")
}

// The moves through corners such as "a b c".
pub fn moves(map: StreetMap, labels: Str) -> List<Move> {
  corners = labels.words().map(label => corner(map, label))
  List.filled_by(corners.size - 1, at => {
    exits = map.corners[corners[at]].exits
    exits.first_where(exit => exit.to == corners[at + 1]) else panic("the corners are joined")
  })
}

pub fn labels(map: StreetMap, route: [Move]) -> Text {
  first = route.first() else return ""
  map.corners[first.from].label + route.map(move => " {map.corners[move.to].label}").join("")
}

// A route from Market Cross that each number extends by a block. It seldom turns back.
pub fn wander(map: StreetMap, choices: [u8]) -> List<Move> {
  var route = moves(map, "a b")
  for choice in choices.first_items(24) {
    last = route[route.size - 1]
    exits = map.corners[last.to].exits.filter(exit => not exit.undoes(last))
    turns_back = exits.is_empty() or choice % 11 == 10
    route.push(if turns_back { last.reversed() } else { exits[Int(choice) % exits.size] })
  }

  route
}

// Up to five blocks, most of which are on the route.
pub fn some_blocks(map: StreetMap, route: [Move], choices: [u8]) -> List<Move> {
  all = map.corners.flat_map(corner => corner.exits)
  choices.first_items(5).map(choice => {
    if choice % 3 == 2 { all[Int(choice) % all.size] } else { route[Int(choice) % route.size] }
  })
}
