// Side trips, and the words that turn the walker round.
import server/scenarios { run_command, write_file }
import ../main { expect_revised, expect_traced, with_tool, write_walk }
import ../map_file
import ../streets { StreetMap }
import ../town
import ./wexcombe { example_map, to_dyers_row, to_the_mill }

const into_mill_lane = """
  1. Head east along High Street for 180 m.
  2. Turn left into Mill Lane. The Old Mill ground flour.
  """

test "the opposite compass point, or a destination behind, turns the walker round" with scenarios {
  (back, step) =
    each((" Walk south for 90 m.", 2), ("\n3. Follow Mill Lane back to High Street.", 3))
  expect_traced(
    "{into_mill_lane}{back}\n{step + 1}. Turn left into High Street and walk 120 m.",
    """
      From Market Cross, 482 m on the map:
      Step  Street       Metres  To
         1  High Street     182  the corner of High Street and Mill Lane
         2  Mill Lane        90  the Old Mill
         {step}  Mill Lane        90  the corner of High Street and Mill Lane
         {step + 1}  High Street     120  the corner of High Street and Fish Street
      """,
  )
}

test "an order to go back turns round, even if going on fits the figure more closely"
    with scenarios {
  with_tool(() => {
    write_walk("1. Head east for 300 m. Turn left into Fish Street for 90 m. Walk back for 100 m.")
    expect run_command("trace walk map").stdout.ends_with("High Street and Fish Street\n")
  })
}

test "back means homeward where the destination lies ahead" with scenarios {
  expect_traced(
    """
      1. Head east along High Street for 180 m.
      2. Turn left into Mill Lane and walk to Dyers Row.
      3. Turn right into Dyers Row and walk 135 m.
      4. Turn right into Fish Street.
      5. Follow it back to High Street.
      6. Turn right into High Street.
      7. Walk back to the Corn Exchange.
      """,
    """
      From Market Cross, 895 m on the map:
      Step  Street       Metres  To
         1  High Street     182  the corner of High Street and Mill Lane
         2  Mill Lane       180  the corner of Mill Lane and Dyers Row
         3  Dyers Row       136  the corner of Fish Street and Dyers Row
         4  Fish Street     186  the corner of High Street and Fish Street
         6  High Street     211  the Corn Exchange
      """,
  )
}

test "a compass point that only says which way to follow a street is no turn" with scenarios {
  with_tool(() => {
    write_walk("""
      1. Follow West Street, then turn right into Dyers Row.
      2. Turn right for 210 m.
      3. Follow High Street. Head west to Mill Lane.
      """)

    expect run_command("trace walk map").stdout.starts_with("From Market Cross, 812 m")
  })
}

test "a compass point is compared with the way into the street, even a leg earlier" with scenarios {
  with_tool(() => {
    write_walk("""
      1. Follow West Street, then go straight on into Ford Lane for 100 m.
      2. Continue along Ford Lane, which bends north-east.
      3. Walk south-east for 110 m.
      """)

    expect run_command("trace walk map").stdout.ends_with("108  corner ford\n")
  })
}

test "a turn and 'walk back' are one direction" with scenarios {
  expect_traced(
    """
      {to_dyers_row}
      3. Turn left into Dyers Row and walk 180 m.
      4. Turn left into West Street and walk back 190 m.
      """,
    """
      From Market Cross, 732 m on the map:
      Step  Street       Metres  To
         1  High Street     182  the corner of High Street and Mill Lane
         2  Mill Lane       180  the corner of Mill Lane and Dyers Row
         3  Dyers Row       180  the corner of Dyers Row and West Street
         4  West Street     190  Market Cross
      """,
  )
}

test "three returns in a row keep their side trip" with scenarios {
  expect_traced(
    """
      1. Head east along High Street to Fish Street.
      2. Return along High Street.
      3. Return along High Street.
      4. Return along High Street for 120 m to Mill Lane.
      """,
    """
      From Market Cross, 662 m on the map:
      Step  Street       Metres  To
         1  High Street     302  the corner of High Street and Fish Street
         2  High Street     120  the corner of High Street and Mill Lane
         3  High Street     120  the corner of High Street and Fish Street
         4  High Street     120  the corner of High Street and Mill Lane
      """,
  )
}

test "the last of several returns doesn't turn round if its destination lies ahead" with scenarios {
  steps = """
    1. Head east along High Street to Fish Street.
    2. Return along High Street.
    3. Return along High Street to Market Cross.
    """

  legs = """
    From Market Cross, 604 m on the map:
    Step  Street       Metres  To
       1  High Street     302  the corner of High Street and Fish Street
       2  High Street     302  Market Cross
    """

  expect_traced(steps, legs)
}

test "a rounded distance back doesn't move the turning point" with scenarios {
  expect_traced(
    """
      1. Head east along High Street for 300 m.
      2. Turn left into Fish Street. St Anne's Church has a Norman font.
      3. Turn back along Fish Street for 100 m.
      """,
    """
      From Market Cross, 484 m on the map:
      Step  Street       Metres  To
         1  High Street     302  the corner of High Street and Fish Street
         2  Fish Street      91  St Anne's Church
         3  Fish Street      91  the corner of High Street and Fish Street
      """,
  )
}

test "a side trip with no distance out keeps its way back" with scenarios {
  measured = into_mill_lane.replace("Lane.", "Lane (90 m).")
  back = each("Walk back along Mill Lane for 90 m.", "Walk south for 90 m.")
  expect_revised(
    "{into_mill_lane}\n3. {back}",
    "",
    "{measured}\n3. {back}\n\nTotal distance: 360 m.",
  )
}

test "a side trip needs no distance either way" with scenarios {
  expect_revised(
    "{into_mill_lane}\n3. Return to High Street.\n4. Turn left into High Street and walk 120 m.",
    "",
    """
      1. Head east along High Street for 180 m.
      2. Turn left into Mill Lane (90 m). The Old Mill ground flour.
      3. Return to High Street (90 m).
      4. Turn left into High Street and walk 120 m.

      Total distance: 480 m.
      """,
  )
}

const west_high_street = "High Street between Market Cross and Mill Lane"

// Directions from Market Cross, a block at a time, and the last block, which is given no distance.
fn way_out(map: StreetMap, turns: [u8]) -> (Text, streets.Move) {
  var text = "1. Head east along High Street", last = town.moves(map, "market exchange")[0]
  for choice in turns.first_items(8) {
    exits = map.corners[last.to].exits.filter(exit => not exit.undoes(last))
    next = exits[Int(choice) % exits.size]
    turn = map.turn(last, next).phrase
    text.add(" for {last.metres} m, then {turn} along {map.streets[next.street].name}")
    last = next
  }

  (text, last)
}

table Pause | text: Str {
  clause    | ", then "
  sentence  | ". Now "
  story     | ". It is very old. Now "
  step      | ".\n2. Now "
  own_step  | ".\n2. It is very old.\n3. Now "
}

table WayBack | text: Str {
  walk_back   | "walk back along STREET for FAR"
  go_back     | "go back for FAR"
  head_back   | "head back along STREET. Follow it for FAR"
  returning   | "return along STREET for FAR"
  compass     | "walk POINT along STREET for FAR"
  bare        | "turn POINT and walk FAR"
  follow      | "follow STREET back to GOAL for FAR"
  after_name  | "follow STREET POINT for FAR"
  after_it    | "follow it POINTwards for FAR"
  after_far   | "walk FAR POINT"
  heading     | "take STREET, heading POINT, for FAR"
  turn_first  | "turn POINT and follow STREET for FAR"
  both        | "walk back POINT along STREET for FAR"
}

test "a side trip has the same route and total however its way back is worded" (
  turns: List<u8>,
  pause: Pause,
  back: WayBack,
  rounding: u8,
  shut: u8,
) with scenarios {
  set_time_limit(120s)

  // So that each corner has a name.
  map_text = example_map.utf8_lossy() + "place the Old Ford: ford\n"
  map = map_file.read(map_text)
  (out, last) = way_out(map, turns)
  street = map.streets[last.street].name
  far = "{Int(last.metres) + Int(rounding) % 31 - 15} m"
  crossing = map.corners[last.from].exits.first_where(exit => exit.street != last.street)
  goal: Text = if crossing is some(exit) {
    map.streets[exit.street].name
  } else {
    map.describe(last.from)
  }

  point = map.heading(last.reversed()).compass().word
  worded = back.text
    .replace("STREET", street)
    .replace("FAR", far)
    .replace("GOAL", goal)
    .replace("POINT", point)
  twin = "turn back{if back.text.contains("STREET") { " along {street}" } else { "" }} for {far}"
  closures = ["", "Mill Lane", west_high_street, "Fish Street", "Bridge Street"][Int(shut) % 5]
  with_tool(() => {
    write_file("map", map_text)
    var results = List<(Text, Text?)>()
    for way in [worded, twin] {
      write_walk("{out}{pause.text}{way}.", closures)
      traced = run_command("trace walk map").stdout
      expect traced.ends_with(" {last.metres}  {map.describe(last.from)}\n")
      revised = run_command("revise walk map closures").stdout
      results.push((traced, revised.cut_text("Total distance").1))
    }

    expect results[0] == results[1]
  })
}

const to_the_mill_from_dyers_row = """
  1. [Detour: the way along High Street is closed. Missed: the Corn Exchange.]
     Head north along West Street for 190 m to Dyers Row.
  2. Turn right into Dyers Row and follow it for 180 m to Mill Lane.
  3. Turn right into Mill Lane and follow it for 90 m to the Old Mill.
  """

test "an order to go back is corrected when a detour arrives from the other side" with scenarios {
  order = each("Turn back", "Walk back", "Go back", "Head back", "Return")
  ending = "Turn left into High Street and walk 120 m."
  expect_revised(
    "{to_the_mill}\n3. {order} along Mill Lane for 90 m.\n4. {ending}",
    west_high_street,
    "{to_the_mill_from_dyers_row}\n4. Go straight on along Mill Lane for 90 m.\n5. {ending}"
      + "\n\nTotal distance: 670 m.",
  )
}

test "a way back that ends the walk is corrected, or else replaced" with scenarios {
  fresh = "Go straight on along Mill Lane and follow it for 90 m."
  (written, revised) = each(
    (
      "At the Old Mill, return along Mill Lane for 90 m.",
      "At the Old Mill, go straight on along Mill Lane for 90 m.",
    ),
    (
      "Walk back along Mill Lane for 90 m, past the back of the inn.",
      "Go straight on along Mill Lane for 90 m, past the back of the inn.",
    ),
    ("Follow Mill Lane back to High Street.", fresh),
    ("Turn round and walk back along Mill Lane for 90 m.", fresh),
    ("At the Old Mill, turn back. Walk back along Mill Lane for 90 m.", fresh),
  )

  quote = if written.contains("round") {
    "\n   [Before the detour, this read: {written}]"
  } else {
    ""
  }

  expect_revised(
    "{to_the_mill}\n3. {written}",
    west_high_street,
    "{to_the_mill_from_dyers_row}\n4. {revised}{quote}\n\nTotal distance: 550 m.",
  )
}

test "a way back keeps the author's round figure, even if it's reworded" with scenarios {
  order = each("Turn back along Mill Lane", "Follow Mill Lane back")
  with_tool(() => {
    write_walk("{to_the_mill}\n3. {order} to High Street for 100 m.", west_high_street)
    expect run_command("revise walk map closures").stdout.ends_with("Total distance: 560 m.\n")
  })
}

test "a way back that would be misread once it's printed is put in plain words" with scenarios {
  (steps, closures, ending) = each(
    // With a distance out, the compass point would lead along Dyers Row.
    (
      "1. Head east for 420 m.\n2. Turn left into Wall Walk.\n3. Walk south-west for 240 m.",
      "",
      "Turn back along Wall Walk and follow it for 240 m.\n\nTotal distance: 870 m.\n",
    ),
    // "Turn left to High Street" would be a turn into it.
    (
      "1. Head east for 180 m. Turn left for 180 m. Turn right for 136 m.\n"
        + "2. Go back to Mill Lane along Dyers Row.",
      "Mill Lane",
      "Turn left into Dyers Row and follow it for 136 m.\n\nTotal distance: 624 m.\n",
    ),
  )

  with_tool(() => {
    write_walk(steps, closures)
    expect run_command("revise walk map closures").stdout.ends_with(ending)
  })
}
