import ./town

fn complaint(lines: Str) -> Text {
  _ = read("corner a 0 0\ncorner b 0 9\n{lines}") catch problem {
    expect problem.line == 2 + lines.lines().size
    return problem.message
  }

  ""
}

test "blocks are measured, and go both ways" {
  map = town.map()
  expect streets.length(town.moves(map, "a b m f")) == 200
  expect streets.length(town.moves(map, "f m b a")) == 200
  expect map.describe(town.corner(map, "a")) == "Market Cross"
  expect map.describe(town.corner(map, "b")) == "the corner of High Street and Mill Lane"
  expect map.find("old mill") is some(:place(_)) and map.find("Mill") is none
}

test "lines come in any order, and a street that forks is followed along its straightest branch" {
  map = read("""
    street Y: a b left  # A comment.
    street Y: b right

    corner a 0 0
    corner b 0.4 99.6
    corner left -90 150
    corner right 20 200
    """)

  [up] = town.moves(map, "a b")[..] else panic("one block")
  expect up.metres == 100 and map.onward(up) == town.moves(map, "b right")[0]
  expect map.onward(up.reversed()) is none
}

test "each mistake is reported with its line" {
  expect complaint("road X: a b") == "a line begins with corner, street, place or sight"
  expect complaint("corner c 1") == "expected: corner LABEL EAST NORTH"
  expect complaint("corner a 1 1") == "there's already a corner a"
  expect complaint("corner c 1 {each("x", "nan", "1e300", "100000001")}").starts_with("a coord")
  expect complaint("street X a b") == "expected a colon after the name"
  expect complaint("street ?: a b") == "the name is missing"
  expect complaint("street X]: a b").starts_with("a name can't have square brackets")
  expect complaint("street X: a") == "a street needs at least two corners"
  expect complaint("street X: a z") == "there's no corner z"
  expect complaint("street X: a a") == "a and a are at the same spot, to the nearest metre"
  expect complaint("street X: a b\nstreet Y: b a") == "b and a are already joined by X"
  expect complaint("sight X: a b") == "a place or a sight stands at one corner"
  expect complaint("sight X: a\nstreet x: a b") == "the name x is already taken"
}
