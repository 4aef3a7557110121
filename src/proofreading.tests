// Walks are made up in many styles, and revised. A visitor who shares no code with the program then
// paces the result out on the town's grid, by its turns and distances alone.
import ./leaflet
import ./pacing { pace_out, turned }
import ./revisions
import ./streets { Move, StreetMap }
import ./town

test "a text with a wrong turn, distance or total isn't faithful" {
  found = revisions.in_town(
    "1. From Market Cross, follow High Street for 200 m.",
    "High Street between a and b",
  )
  text = revisions.proofread(found)
  (right, wrong) =
    each(("right", "left"), ("100 m to Middle", "99 m to Middle"), ("400", "401"), ("1.", ""))
  expect text.contains(right) and not is_faithful(found, text.replace_first(right, wrong))
}

test "a text isn't faithful unless each leg is in whole metres" {
  found = revisions.in_town("1. From Market Cross, follow High Street to Mill Lane.", "")
  text = "Total distance: 100 m.\n1. From Market Cross, follow High Street to Mill Lane"
  expect is_faithful(found, "{text} (100 m).")
  expect not is_faithful(found, "{text}{each("", " (109 yards)")}.")
}

test "a rounded text is only faithful if each figure is what its leg rounds to" {
  steps = "1. From Market Cross, head east to Mill Lane (A m). Turn left for B m."
  found = revisions.in_town(steps.replace(" (A m)", "").replace("B m", "109 yards"), "", 65)
  text = "Total distance: 260 m.\n{steps}"
  expect is_faithful(found, text.replace("A", "130").replace("B", "130"))
  (first, second) = each(("135", "125"), ("65", "195"))
  expect not is_faithful(found, text.replace("A", first).replace("B", second))
}

test "a text with a stray step number isn't faithful" {
  found = revisions.in_town("1. From Market Cross, head east for 100 m. Turn left for 50 m.", "")
  text = "Total distance: 150 m.\n1. From Market Cross, head east for 100 m.\nN Turn left for 50 m."
  expect is_faithful(found, text.replace("N", "2."))
  expect not is_faithful(found, text.replace("N", each(" 2.", "1a.")))
}

test "a text that doesn't tell of a detour or a lost sight isn't faithful" {
  found = revisions.in_town(
    "1. From Market Cross, head east for 100 m. Turn left for 100 m. Turn right for 200 m. "
      + "Turn left to Castle. Turn left for 100 m. Turn left for 100 m.",
    "Mill Lane between b and f\nMiddle Row between f and h",
  )
  text = revisions.proofread(found)
  (right, wrong) = each(
    ("[Detour:", "[Note:"),
    ("Missed:", "See:"),
    ("the Old Mill", "Castle"),
    ("Passed at another point:", "And"),
  )
  expect text.contains(right) and not is_faithful(found, text.replace_first(right, wrong))
}

fn stride(map: StreetMap, move: Move) -> (Int, Int) {
  (from, to) = (map.corners[move.from].point, map.corners[move.to].point)
  ((to.east - from.east).sign(), (to.north - from.north).sign())
}

// Returns the text of a walk along the route, and the stories in it. `back` is its order for
// turning round.
fn compose(
  map: StreetMap,
  route: [Move],
  styles: [u8],
  back: Str = "turn back",
) -> (Text, List<Text>) {
  var text = "A walk\nTotal distance: 5 km. Start at Market Cross.", stories = List<Text>()
  var first = 0, step = 0, lead = "", is_open = false
  while first < route.size {
    style = if styles.is_empty() { 0 } else { Int(styles[first % styles.size]) }
    var end = first + 1
    while route.get(end) is some(next)
        and stride(map, next) == stride(map, route[first])
        and (style + end) % 7 > 0 {
      end += 1
    }

    facing = stride(map, route[max(first - 1, 0)])
    side = ["left", "right", "back"].first_where(
      word => turned(facing, word) == stride(map, route[first])
    )
    turn = if first == 0 {
      "head east"
    } else {
      side.map(word => if word == "back" { "{back}" } else { "turn {word}" })
        else if style % 2 == 0 { "continue" } else { "go straight on" }
    }

    (street, metres) = (map.streets[route[first].street].name, streets.length(route[first..end]))
    if is_open {
      text.add(", then ")
    } else if first == 0 or style % 3 > 0 {
      step += 1
      text.add("\n{step}. ")
    } else {
      text.add(" ")
    }

    opening = if lead.is_empty() { turn } else { "{lead}{turn}" }
    text.add(if is_open { opening } else { opening[..1].upper_ascii() + opening[1..] })
    lead = if style % 5 == 4 and end < route.size { "after {metres} m, " } else { "" }
    stop = map.places.first_where(place => place.corner == route[end - 1].to)
    destination = stop.map(goal => " to {goal.name}") else ""
    if style % 5 == 2 {
      text.add(" along {street}.")
      if style / 5 % 2 == 1 {
        place = map.places.get((style + first) % 9)
        topic = place?.name else "a walk of {streets.length(route)} yards"
        stories.push("Tale{stories.size} tells of {topic}.")
        text.add(" {stories[stories.size - 1]}")
      }
    }

    onward = ["Follow it", "Follow {street}", "Continue", "Go straight on"][style / 10 % 4]
    text.add(match style % 5 {
      0 => " along {street} for {metres} m"
      1 => " along lovely {street} and walk {metres} m{destination}"
      2 => " {onward} for {metres} metres"
      3 => " along {street} ({metres} m)"
      else => if lead.is_empty() { " along {street} for {metres} m" } else { " along {street}" }
    })

    is_open = style % 4 == 3 and end < route.size
    if not is_open {
      text.add(".")
      passed = map.places.filter(place => route[first..end].any(move => move.to == place.corner))
      for topic in passed.map(place => place.name) + ["nothing"] {
        if style % 11 == 1 {
          step += 1
          text.add("\n{step}.")
        }

        stories.push("Tale{stories.size} tells of {topic}.")
        text.add(" {stories[stories.size - 1]}")
      }
    }

    first = end
  }

  (text + "\n", stories)
}

// Numbers a composed walk afresh. Each sentence begins a step, unless `joins` says that it doesn't.
fn renumbered(source: Str, joins: [Bool]) -> Text {
  lines = source.lines()
  steps = lines[2..].map(line => line.cut('.').1 else panic("a step number"))
  parts = steps.join("").replace("St. ", "St_ ").split('.').filter(part => part != "")
  var text = lines[..2].join("\n"), step = 0
  for at, sentence in parts {
    if at == 0 or joins.get(at) != true {
      step += 1
      text.add("\n{step}.")
    }

    text.add("{sentence.replace("St_ ", "St. ")}.")
  }

  text + "\n"
}

// The block that the point lies inside. The grid's blocks only meet at their ends.
fn block_at(map: StreetMap, east: Int, north: Int) -> Move? {
  map.corners.flat_map(corner => corner.exits).first_where(move => {
    (from, to) = (map.corners[move.from].point, map.corners[move.to].point)
    from.east <= east <= to.east and from.north <= north <= to.north
  })
}

// Returns the revised text, if the closures leave a walk.
fn expect_good_revision(
  map: StreetMap,
  route: [Move],
  source: Str,
  stories: [Text],
  shut: [u8],
) -> Text? {
  walk = revisions.traced(map, source)
  expect walk.trace.moves == route

  closed = town.some_blocks(map, route, shut)
  found = try walk.revised_if_open(closed)
  text = revisions.proofread(found)

  points = pace_out(text)
  finish = map.corners[route[route.size - 1].to].point
  expect points.last() == (finish.east, finish.north)
  for at in 1..points.size {
    block =
      block_at(map, (points[at - 1].0 + points[at].0) / 2, (points[at - 1].1 + points[at].1) / 2)
    expect block is some(move) and not closed.has(move) and not closed.has(move.reversed())
  }

  total = text.cut_text("Total distance: ").1?.cut(' ').0.to_float()
  expect total.map(km => (km * 1000.0).round()) == F64(50 * (points.size - 1))

  // The old leaflet and a slip lead the same way.
  slip = revisions.slip(found)
  expect pace_out(leaflet.read_with(source, slip)) == points
  expect slip.ends_with("Total distance: {(50 * (points.size - 1)).with_commas()} m.\n")

  numbers = text.lines().filter_map(line => line.cut('.').0.to_int())
  expect numbers == List.filled_by(numbers.size, at => at + 1)

  places = stories.map(story => text.find_bytes(story) else panic("{story} is lost"))
  expect places.is_sorted() and text.count("Tale") == stories.size
  expect text.count("lovely") == source.count("lovely")

  flagged = leaflet.missed(text)
  for sight in map.places.filter(place => place.is_sight) {
    point = map.corners[sight.corner].point
    is_missed =
      route.any(move => move.to == sight.corner) and not points.has((point.east, point.north))
    expect flagged.contains(sight.name) == is_missed
    expect leaflet.missed(slip).contains(sight.name) == is_missed
  }

  text
}

test "a visitor can follow any revised walk, and loses no story" (
  turns: List<u8>,
  styles: List<u8>,
  shut: List<u8>,
) {
  set_time_limit(120s)
  map = town.map()
  route = town.wander(map, turns)
  (source, stories) = compose(map, route, styles)
  _ = expect_good_revision(map, route, source, stories, shut)
}

test "the route and the total are right wherever the step numbers fall" (
  turns: List<u8>,
  styles: List<u8>,
  shut: List<u8>,
  joins: List<Bool>,
) {
  set_time_limit(120s)
  map = town.map()
  route = town.wander(map, turns)
  (source, stories) = compose(map, route, styles)
  text = expect_good_revision(map, route, renumbered(source, joins), stories, shut) else return

  // Nor do they decide whether a story between a turn and its distance is flagged.
  as_composed = expect_good_revision(map, route, source, stories, shut) else panic("the same route")
  for story in stories.filter(story => story.ends_with("yards.")) {
    flagged = "[No longer on the route.] {story}"
    expect text.contains(flagged) == as_composed.contains(flagged)
  }
}

table WayBack | order: Str {
  walk_back   | "walk back"
  go_back     | "go back"
  head_back   | "head back"
  returning   | "return"
  stroll_back | "stroll back"
  turn_first  | "turn round and walk back"
}

test "a visitor who turns round at every 'back' or 'return' stays on the revised walk" (
  out: List<u8>,
  onward: List<u8>,
  styles: List<u8>,
  shut: List<u8>,
  back: WayBack,
) {
  set_time_limit(120s)
  map = town.map()

  // 10 turns back.
  route = town.wander(map, concat([out.first_items(6), [10], onward.first_items(6)]))
  (source, stories) = compose(map, route, styles, back.order)
  _ = expect_good_revision(map, route, source, stories, shut)
}

test "a walk is the same whether 'after 100 m' comes before its turn or follows it" (
  turns: List<u8>,
  shut: List<u8>,
) {
  set_time_limit(120s)
  map = town.map()
  route = town.wander(map, turns.first_items(8))
  later = each(
    "Turn SIDE after FAR into STREET",
    "Turn SIDE into STREET after FAR",
    "Turn SIDE, after about FAR, into STREET",
  )
  var text = "Total distance: 5 km. Start at Market Cross.\n1. Head east along High Street"
  for at in 1..route.size {
    (turn, far) = (map.turn(route[at - 1], route[at]), "{route[at - 1].metres} m")
    worded = if turn.side is :left | :right {
      later
    } else {
      "After FAR, {turn.phrase} along STREET"
    }

    street = map.streets[route[at].street].name
    text.add(".\n{at + 1}. ")
    text.add(worded.replace("SIDE", turn.side.name).replace("FAR", far).replace("STREET", street))
  }

  walk = revisions.traced(map, "{text} and walk {route[route.size - 1].metres} m.")
  expect walk.trace.moves == route
  for leg, move in route {
    expect tracing.stated_distance(walk.guide, leg)?.metres == move.metres
  }

  found = walk.revised_if_open(town.some_blocks(map, route, shut)) else return
  expect is_faithful(found, revisions.printed(found))
}
