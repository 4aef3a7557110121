// The slip for a printed leaflet, and when none is printed.
import server/scenarios { CommandResult, run_command, write_file }
import ../main { expect_printed, refusal, with_tool, write_walk }
import ./wexcombe { example_slip, example_walk }

test "slip prints a note for the old leaflet, and reports to the author" with scenarios {
  with_tool(() => {
    line_end = each("\n", "\r\n")
    write_file("walk", example_walk.utf8_lossy().replace("\n", line_end))
    expect run_command("slip walk map closures") == CommandResult {
      stdout: example_slip.utf8_lossy().replace("\n", line_end),
      stderr: """
        Closed: Mill Lane. A detour of 306 m replaces 316 m.
        Missed: the Old Mill.
        Total: 1,142 m.

        """,
    }
  })
}

test "one section of a slip can hold two detours and a side trip" with scenarios {
  wanted = """
    A Walk Through Old Wexcombe

    Detour: the way along Dyers Row is closed.
    Skip the directions in steps 2 to 5.
    From the corner of High Street and Mill Lane:
    - Turn left into Mill Lane and follow it for 90 m to the Old Mill.
      See the Old Mill (step 2).
    - Turn back along Mill Lane and follow it for 90 m to High Street.
    - Turn left into High Street and follow it for 120 m to Fish Street.
    - Turn left into Fish Street and follow it for 186 m to Dyers Row.
      See St Anne's Church.
    - Turn right into Dyers Row and follow it for 126 m to the Town Quay.
      See the Town Quay (step 3).
    - Turn back along Dyers Row and follow it for 126 m to Fish Street.
    - Turn left into Fish Street and follow it for 186 m to High Street.
    - Turn right into High Street and follow it for 120 m to Mill Lane.
    - Turn right into Mill Lane and follow it for 180 m to Bridge Street.
    - Go straight on into Bridge Street and follow it for 140 m to Castle Hill.
      See the Packhorse Bridge (step 4).
    - Turn left into Castle Hill and follow it for 126 m to Wexcombe Castle.
      See Wexcombe Castle (step 5).
    That's the end of the walk.

    Total distance: 1,670 m.
    """

  _ = expect_printed(
    "slip",
    example_walk.utf8_lossy(),
    "Dyers Row between Mill Lane and Fish Street",
    wanted,
  )
}

const colleges_map = """
  corner carfax 0 0
  corner turl-s 170 10
  corner catte-s 330 20
  corner queens-s 520 0
  corner longwall-s 700 -60
  corner market-w -10 120
  corner turl-m 160 130
  corner brase-e 300 150
  corner camera 325 150
  corner ship-w -20 220
  corner turl-ship 155 225
  corner broad-w -25 290
  corner turl-n 145 310
  corner sheld 260 330
  corner catte-n 305 345
  corner sighs 315 280
  corner newcol 470 270
  corner longwall-n 690 300
  corner oriel 290 -130
  corner merton 450 -150
  corner merton-e 620 -130
  corner merton-n 625 -35
  corner bear-w 20 -120
  corner tom 35 -220
  corner oriel-n 280 17
  street High Street: carfax turl-s oriel-n catte-s queens-s merton-n longwall-s
  street Cornmarket Street: carfax market-w ship-w broad-w
  street Market Street: market-w turl-m
  street Turl Street: turl-s turl-m turl-ship turl-n
  street Ship Street: ship-w turl-ship
  street Brasenose Lane: turl-m brase-e camera
  street Broad Street: broad-w turl-n sheld catte-n
  street Catte Street: catte-s camera sighs catte-n
  street New College Lane: sighs newcol
  street Queen's Lane: newcol queens-s
  street Holywell Street: catte-n longwall-n
  street Longwall Street: longwall-n longwall-s
  street Oriel Street: oriel-n oriel
  street Merton Street: oriel merton merton-e merton-n
  street Bear Lane: bear-w oriel
  street St Aldate's: carfax bear-w tom
  place Carfax Tower: carfax
  sight the Sheldonian Theatre: sheld
  sight the Bridge of Sighs: sighs
  sight the Radcliffe Camera: camera
  sight New College: newcol
  sight Merton College: merton
  sight Tom Tower: tom
  sight the Saxon Tower: ship-w
  """

test "a slip has a section for each run of skipped steps" with scenarios {
  walk = """
    Colleges and Lanes

    Distance: 2.5 km. Allow about an hour. Start at Carfax Tower.

    1. Walk north up Cornmarket Street for 290 m. On your right you pass the Saxon Tower,
       the oldest building in the city. Its door once held three bishops.

    2. Turn right into Broad Street and continue for 340 m, passing the Sheldonian Theatre
       on your right. Wren designed it when he was 31. The stone heads outside have been
       replaced twice.

    3. At the crossroads turn right into Catte Street. After 65 m turn left under the
       Bridge of Sighs into New College Lane. The bridge dates only from 1914.

    4. Follow the lane for 155 m to New College. Its cloisters are worth the entry fee.

    5. Turn right into Queen's Lane and follow it for 275 m to the High Street. Look up for
       the gargoyles.

    6. Turn left along the High Street for 110 m, then turn right into Merton Street.
       Follow the cobbles for 430 m, past Merton College. Tolkien taught here. The
       library is the oldest in daily use.

    7. Continue straight ahead along Bear Lane for 270 m. The pub on the corner has a
       collection of ties.

    8. Turn left down St Aldate's for 100 m to finish at Tom Tower. The bell rings 101 times
       every night.
    """

  wanted = """
    Colleges and Lanes

    Detour: the way along Cornmarket Street is closed.
    Skip the directions in step 1.
    From Carfax Tower:
    - Head east along High Street for 170 m to Turl Street.
    - Turn left into Turl Street and follow it for 120 m to Market Street.
    - Turn left into Market Street and follow it for 170 m to Cornmarket Street.
    - Turn right into Cornmarket Street and follow it for 170 m to Broad Street.
      See the Saxon Tower (step 1).
    Then go on from step 2.

    Detour: the way along Merton Street is closed. Missed: Merton College.
    Skip the directions in steps 6 to 7.
    From the corner of High Street and Queen's Lane:
    - Turn right into High Street and follow it for 241 m to Oriel Street.
    - Turn left into Oriel Street and follow it for 147 m to Bear Lane.
    - Turn right into Bear Lane and follow it for 270 m to St Aldate's.
    Then go on from step 8.

    Total distance: 2,223 m.
    """

  report_text = expect_printed(
    "slip",
    walk,
    "Cornmarket Street between Carfax Tower and Market Street\nMerton Street",
    wanted,
    colleges_map,
  )
  expect report_text.contains("missing leg")
}

test "a slip skips a step that leans on a skipped one, and goes on from a story" with scenarios {
  walk = """
    Start at Market Cross.

    1. Head east along High Street.
    2. The Corn Exchange was paid for by a brewer.
    3. Turn left into Mill Lane and walk 180 m.
    5. Turn right into Dyers Row and walk 260 m to the Town Quay.
    6. Barges left here with flour.
    """

  wanted = """
    Detour: the way along Mill Lane is closed. Missed: the Old Mill.
    Skip the directions in steps 1 to 5.
    From Market Cross:
    - Head east along High Street for 302 m to Fish Street.
      See the Corn Exchange (step 2).
    - Turn left into Fish Street and follow it for 186 m to Dyers Row.
      See St Anne's Church.
    - Turn right into Dyers Row and follow it for 126 m to the Town Quay.
      See the Town Quay (step 5).
    Then go on from step 6.

    Total distance: 614 m.
    """

  _ = expect_printed("slip", walk, "Mill Lane", wanted)
}

test "a slip can leave nothing to walk" with scenarios {
  walk = """
    Mill Walk

    Start at Market Cross.

    1. Head east along High Street for 180 m.
    2. Turn left into Mill Lane and walk 90 m to the Old Mill. Its wheel still turns.
    3. Turn back along Mill Lane for 90 m.
    """

  wanted = """
    Mill Walk

    Detour: the way along Mill Lane is closed. Missed: the Old Mill.
    Skip the directions in steps 2 to 3.
    That's the end of the walk.

    Total distance: 180 m.
    """

  _ = expect_printed("slip", walk, "Mill Lane", wanted)
}

test "no slip is printed if no closure is on the route" with scenarios {
  with_tool(() => {
    write_file("closures", each("", "Wall Walk"))
    expect run_command("slip walk map closures")
      == CommandResult { stderr: "No closure is on the route.\nTotal: 1,150 m.\n" }
  })
}

const numbered_twice = """
  1. Head east along High Street for 180 m.
  2. Turn left into Mill Lane and walk 180 m.
  2. Turn right into Dyers Row and walk 260 m to the Town Quay.
  """

test "slip refuses a step number that's used twice, whatever is closed" with scenarios {
  with_tool(() => {
    steps = each(numbered_twice, numbered_twice.replace("2. Turn right", "2. Rest.\n3. Turn right"))
    write_walk(steps, each("Mill Lane", "Wall Walk"))
    expect run_command("slip walk map closures") == refusal(
      2,
      "walk:5: the step number 2 is used twice, so a slip can't say which step it means",
    )
  })
}

test "slip refuses what revise does, ahead of a number that's used twice" with scenarios {
  (more, closures) = each(
    ("", "Dyers Row\nWall Walk"),
    ("", "Nowhere Lane"),
    ("\n3. Turn left into Castle Hill for 50 m.", "Mill Lane"),
    ("\n3. Wander down Wall Walk for 210 m.", ""),
    ("\n   Step 3: Turn back for 260 m.", "Mill Lane"),
  )
  with_tool(() => {
    write_walk(numbered_twice + more, closures)
    refused = run_command("revise walk map closures")
    expect refused.exit_code != 0 and run_command("slip walk map closures") == refused
  })
}

test "a slip isn't printed if it would lose the words that tell two turnings apart" with scenarios {
  // Both arms of the crescent are on the left, and lead to Top Road. Unless the far end is moved,
  // they're equally long.
  (moved, is_refused) = each((0, true), (60, false))
  crescent = """
    corner a 0 0
    corner b 100 0
    corner near 70 100
    corner far 130 {100 + moved}
    corner east 230 100
    corner south 150 50
    street High Street: a b
    street Twin Crescent: near b far
    street Top Road: near far east
    street Back Lane: near south east
    place Market Cross: a
    place the Pump: near
    place the Gate: east
    """

  steps = """
    1. Head east along High Street for 100 m.
    2. Turn left into Twin Crescent and walk to the Pump. Turn right into Back Lane to the Gate.
    """

  with_tool(() => {
    write_file("map", crescent)
    write_walk(steps, "Back Lane")
    expect run_command("revise walk map closures").exit_code == 0
    outcome = run_command("slip walk map closures")
    expect run_command("slip walk map closures --round {each(10, 100)}").exit_code
      == outcome.exit_code
    if is_refused {
      expect outcome == refusal(
        1,
        "the slip's direction along Twin Crescent from the corner of High Street and Twin Crescent "
          + "could lead two ways, so it wasn't printed; use revise",
      )
    } else {
      expect outcome.stdout.contains(
        "- Turn left into Twin Crescent and follow it for 104 m to Top"
      )
    }
  })
}

test "no slip is printed if the finish is cut off" with scenarios {
  steps = """
    1. Head east along High Street for 420 m.
    2. Turn left into Wall Walk and walk 210 m to the Town Quay.
    """

  with_tool(() => {
    write_walk(steps, "Wall Walk\nDyers Row between Fish Street and the Town Quay")
    expect run_command("slip walk map closures")
      == refusal(1, "no open way leads from Market Cross to the finish at the Town Quay")
  })
}
