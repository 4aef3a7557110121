import ./revisions

// What the stories after the direction at `at` in step 2 are about. Step 1 ends at Mill Lane.
fn subject(text: Str, at: Int = 0) -> Text {
  found =
    revisions.in_town("Start at Market Cross.\n1. Follow High Street for 100 m.\n2. {text}", "")
  steps = found.guide.steps
  implied(found, steps[1], at, steps[2..]).map(named => found.map.name_of(named)) else ""
}

const passing = "Turn left into Mill Lane for 100 m, passing the Old Mill"

test "stories are about the last sight that's named on the leg" {
  expect subject("{passing}.{each(" ", "\n3. ")}It is old.") == "the Old Mill"
  expect subject("{passing}, with a view of Castle. It is old.") == "the Old Mill"
  expect subject("Turn left into Mill Lane, past the Old Mill. It is old.\n3. Follow it for 100 m.")
    == "the Old Mill"
}

test "a story that names a place is no guess, up to the next direction" {
  expect subject("{passing}. It is old.{each(" ", "\n3. ")}The Quay is older.") == ""
  expect subject("{passing}. It is old.\n3. Turn left into Middle Row for 100 m. The Quay is far.")
    == "the Old Mill"
}

test "a place as the destination comes first" {
  direction = "Continue along High Street to the Quay."
  expect subject("{direction} It is old.\n3. Castle is older.") == "the Quay"
  expect subject("{direction}\n3. It is old.") == "the Quay"
  expect subject("{direction}\n3. It is old. Castle is older.") == ""
}

test "a sight that only says where the leg begins doesn't count" {
  first = "Turn left into Mill Lane for 50 m."
  back = each(
    "At the Old Mill, turn back for 50 m.",
    "Turn back along Mill Lane by the Old Mill for 50 m.",
  )
  expect subject("{first} {back} It is old.", 1) == ""
  expect subject("{first} Continue for 50 m, past the Old Mill. It is old.", 1) == "the Old Mill"
}
