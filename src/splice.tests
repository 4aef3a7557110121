import ./town

// `closed` lists stretches such as "a b, f g", and `sights` lists corners.
fn spliced(route: Str, closed: Str, sights: Str = "") -> Spliced {
  map = town.map()
  blocks = Blocks.of(closed.split(',').list().flat_map(stretch => town.moves(map, stretch)))
  corners = Set.of(sights.words().map(label => town.corner(map, label)))
  splice(map, blocks, town.moves(map, route), corners)
}

fn new_route(route: Str, closed: Str, sights: Str = "") -> Text {
  town.labels(town.map(), spliced(route, closed, sights).moves)
}

test "a detour joins the two ends of each blocked stretch" {
  expect new_route("a b c d q", closed: "b c") == "a b m f g c d q"
  expect new_route("a b c d q", closed: "a b c") == "a e f g c d q"
  expect new_route("a b c d q", closed: "a b, c d") == "a e f m b c g h d q"
  expect new_route("a b c d q d", closed: "i j") == "a b c d q d"
}

test "nobody walks to a barrier and back, except to see a sight" {
  expect new_route("a b m f j", closed: "m f") == "a e f j"
  expect new_route("a b m f j", closed: "m f, a e") == "a b c g f j"
  expect new_route("a b m f j", closed: "m f, a e", sights: "m") == "a b m b c g f j"
  expect new_route("a b m f j", closed: "b m, a e", sights: "m") == "a b c g f m f j"
}

test "a part of the route that's cut off is passed by" {
  expect new_route("c b m f j", closed: "b m, m f", sights: "m") == "c g f j"
  expect new_route("c d q d h", closed: "d q", sights: "q") == "c d h"
}

test "a detour leaves early if that's shorter, but not past a sight, or to gut a circular walk" {
  expect new_route("e f g k", closed: "f g") == "e f j k"
  expect new_route("e f g k", closed: "f g", sights: "g") == "e f m b c g k"
  expect new_route("e f j i e", closed: "f j") == "e f g k j i e"
}

test "a trip out and back still reaches its far end" {
  expect new_route("a b c b a", closed: "b c", sights: "c") == "a b m f g c g f m b a"
  expect new_route("c d q d c", closed: "d q") == "c d c"
}

expect new_route("c d q", closed: "d q") fails :finish_cut_off
expect new_route("q d c", closed: "d q") fails :finish_cut_off
expect new_route("q d q", closed: "d q") fails :nothing_left

test "the changes say what gave way to what" {
  route = town.moves(town.map(), "a b c d q d")
  expect spliced("a b c d q d", closed: "b c, d q").changes(route)
    == [Change { from: 1, to: 2, first: 1, end: 5 }, Change { from: 3, to: 5, first: 6, end: 6 }]
}
