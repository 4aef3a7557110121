import ./revisions
import ./rounding { Rounding }
import ./town

// Each leg's corners and metres. Those on the slip are in brackets, a section at a time.
fn walked(steps: Str, closures: Str, rounding: Rounding = 1) -> Text {
  found = revisions.in_town("Start at Market Cross.\n{steps}", closures, rounding)
  slip = plan(found)
  var legs =
    slip.itinerary.legs.map(leg => { "{town.labels(found.map, found.moves_of(leg))} {leg.metres}" })

  for section in reverse slip.sections {
    own = legs[section.first..section.end].join(", ")
    legs.remove_range(section.first, section.end)
    legs.insert(section.first, "[{own}]")
  }

  "{legs.join(", ")} = {slip.itinerary.total}"
}

const rounded = """
  1. Head east along High Street for 95 m.
  2. Turn left into Mill Lane for 110 m.
  3. Turn right into Middle Row for 190 m.
  4. Turn left into East Street for 120 yards.
  5. Turn left into North Road to Fish Street.
  6. Continue for 105 m.
  """

test "a leg that isn't skipped keeps the author's figure, even just before a detour" {
  expect walked(rounded, "Mill Lane between b and f")
    == "a b 95, [b c 100, c g 100, g h 100], h l 100, l k 100, k j 105 = 700"
}

test "with nothing closed, the total is that of the revised walk" {
  found = revisions.in_town("Start at Market Cross.\n{rounded}", "")
  expect plan(found).sections.is_empty() and plan(found).itinerary.total == found.itinerary.total
}

test "each section has its own legs and changes" {
  closures = "Mill Lane between b and f\nNorth Road between k and j"
  expect walked(rounded, closures)
    == "a b 95, [b c 100, c g 100, g h 100], h l 100, l k 100, [k g 100, g f 100, f j 100] = 895"

  found = revisions.in_town("Start at Market Cross.\n{rounded}", closures)
  expect plan(found).sections.map(section => section.changes)
    == found.changes.map(change => List.filled(1, change))
}

test "old and new blocks along one street are one leg, measured on the map" {
  steps = "1. Head north for 95 m. Turn right for 95 m. Continue for 95 m. Turn left for 95 m."
  expect walked(steps, "Fish Street\nMill Lane") == "[a e 100, e f g h 300, h l 100, l k 100] = 600"
}

test "a section has no legs if the walk now ends where it begins" {
  steps = "1. Head east for 95 m.\n2. Turn left to the Old Mill.\n3. Turn back for 50 m."
  expect walked(steps, "Mill Lane") == "a b 95, [] = 95"
}

test "a slip's legs are rounded, and so are the leaflet's that have no metres" {
  expect walked(rounded, "Mill Lane between b and f", 30)
    == "a b 95, [b c 90, c g 90, g h 90], h l 90, l k 90, k j 105 = 650"
}

test "a leg that isn't skipped is rounded as it is with nothing closed" {
  // 70 m would do before the slip's right turn, but the leaflet's step 3 could begin at the mill.
  steps = """
    1. Head east for 100 m.
    2. Turn left for 109 yards.
    3. Continue for 100 m.
    """

  expect revisions.in_town("Start at Market Cross.\n{steps}", "", 70).itinerary.legs[1].metres
    == 100
  expect walked(steps, "Mill Lane between f and j\nWest Street", 70)
    == "a b 100, b m f 100, [f g 70, g k 70, k j 70] = 410"
}
