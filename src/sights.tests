import ./revisions
import ./routes { Blocks }
import ./town

fn landings_of(route: Str, closed: Str, sights: Str) -> Text {
  map = town.map()
  moves = town.moves(map, route)
  blocks = Blocks.of(closed.split(',').list().flat_map(stretch => town.moves(map, stretch)))
  seen = Set.of(sights.words().map(label => town.corner(map, label)))
  found = landings(moves, splice.splice(map, blocks, moves, seen), seen)
  found.map(landing => landing.map(at => "{at}") else "-").join(" ")
}

expect landings_of("a b m f j", closed: "b m f, b c", sights: "m") == "0 - - 2 3"

test "a detour keeps the sights that it passes, unless that would change their order" {
  // The detour is i e f g k.
  expect landings_of("i j f j k", closed: "i j k, j f", sights: "f") == "0 - 2 - 4"

  // The detour is a e f g h, which comes to f before g.
  expect landings_of("a b c g k j f m b c d h", closed: "a b c g k j f m b, c d h", sights: "f g")
    == "0 - - 3 - - - - - - - 4"
}

test "only the sights on the route count" {
  map = town.map()
  expect along(map, town.moves(map, "a b m f")).keys() == [town.corner(map, "m")]
}

fn expect_sights_kept(turns: [u8], shut: [u8]) {
  map = town.map()
  route = town.wander(map, turns)
  closed = Blocks.of(town.some_blocks(map, route, shut))
  seen = Set.of(along(map, route).keys())
  reachable = routes.reachable(map, closed, route[0].from)
  spliced = splice.splice(map, closed, route, seen) catch reason {
    revisions.expect_rightly_refused(map, route, closed, reason)
    return
  }

  expect spliced.moves.all(move => map.corners[move.from].exits.has(move))
  if not route.any(move => closed.has(move)) { expect spliced.moves == route }

  found = landings(route, spliced, seen)
  expect found[0] == 0 and found[route.size] is not none
  for at, move in route {
    if closed.has(move) or not reachable.has(move.to) { continue }
    if seen.has(move.from) { expect found[at] is not none }
    if seen.has(move.to) { expect found[at + 1] is not none }
  }
}

test "on any route, a sight beside an open block that can be reached is kept" (
  turns: List<u8>,
  shut: List<u8>,
) {
  expect_sights_kept(turns, shut)
}

test "a sight that a detour passes by chance doesn't displace one that it was heading for" {
  expect_sights_kept("9\0\0\0\0\0\0\0\0\0Y\0s [\0\0Y\0\0y\0\0\0", " s`")
}
