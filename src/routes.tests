import ./town

fn way(start: Str, finish: Str, closed: Str, walked: Str = "a") -> Text? {
  map = town.map()
  (shut, used) = (Blocks.of(town.moves(map, closed)), Blocks.of(town.moves(map, walked)))
  found = try shortest(map, shut, used, town.corner(map, start), town.corner(map, finish))
  town.labels(map, found)
}

expect way("b", "c", closed: "c b") == "b m f g c"
expect way("b", "b", closed: "a") == ""
expect way("a", "q", closed: "d q") is none

test "of equally short ways, it takes new streets, and then few of them" {
  expect way("f", "g", closed: "f g", walked: "j f") == "f m b c g"
  expect way("f", "g", closed: "f g", walked: "b m") == "f j k g"
  expect way("a", "l", closed: "a b") == "a e i j k l"
}

test "it agrees with relaxing every block until nothing changes" (shut: List<u8>, from: u8) {
  map = town.map()
  moves = map.corners.flat_map(corner => corner.exits)
  closed = Blocks.of(shut.first_items(12).map(at => moves[Int(at) % moves.size]))
  start = moves[Int(from) % moves.size].from

  var best = Map.of_pairs([(start, 0)])
  for _ in map.corners {
    for move in moves.filter(move => not closed.has(move)) {
      metres = (best.get(move.from) else continue) + move.metres
      best[move.to] = min(best.get(move.to) else metres, metres)
    }
  }

  expect reachable(map, closed, start) == Set.of(best.keys())
  for finish: CornerId, _ in map.corners {
    found = shortest(map, closed, Blocks.of(moves[..9]), start, finish)
    expect found.map(route => streets.length(route)) == best.get(finish)
  }
}
