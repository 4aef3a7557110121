import ./town

// A walk of 1,000 m has grown to 1,234 m.
fn retotaled(opening: Str) -> Text {
  walk = guide.read(town.map(), "{opening}\n1. From Market Cross, follow High Street.")
  walk.opening.map(passage => passage.gap + updated(passage, 1000, 1234)).join("")
}

expect retotaled("A Walk\nTotal distance: 3km (0.6 miles)")
  == "A Walk\nTotal distance: 1.234km (0.77 miles)"

expect retotaled("Length: about 500 m. Total ascent: 40 m.")
  == "Length: about 1,234 m. Total ascent: 40 m."

expect retotaled("*A 1.2 km stroll.*") == "*A 1.234 km stroll.*"
expect retotaled("This 1 km walk climbs 40 m.") == "This 1.234 km walk climbs 40 m."
expect retotaled("The wall has a length of 300 m. It's 1 km away.").count("234") == 0

test "the length of anything else stays, however near it is to the walk's" (metres: u16) {
  story = each(
    "The station is a FAR walk from here.",
    "The castle lies a FAR stroll from the Quay.",
    "This castle is a FAR walk from here.",
    "It's a FAR walk back to Market Cross.",
    "A FAR trail to the beach begins here.",
    "Lunch is FAR away, at the end of the walk.",
    "Barges took a route of FAR to the sea lock.",
    "The wall has a total length of FAR.",
    "The total length of the wall is FAR.",
    "The walk follows a wall that ran for FAR.",
    "The wall (length FAR) is on our route.",
    "Archers could hit a distance of FAR.",
  ).replace("FAR", "{600 + Int(metres) % 800} m")
  expect retotaled(story) == story
}

test "the walk's own length is updated, however it's given" {
  words = each(
    "Total walking distance: FAR",
    "Time: 1 hour | Total distance: FAR",
    "Time: 1 hour, distance: FAR",
    "The total length is about FAR.",
    "The walk has a total length of FAR.",
    "The total length of the walk is FAR.",
    "Old Town Walk (FAR)",
    "This walk is just over FAR long.",
    "The route covers FAR from Market Cross to the Quay.",
    "A FAR circular walk from Market Cross",
    "This is a FAR walk to whet the appetite.",
    "Enjoy our gentle FAR stroll.",
    "You have now walked FAR.",
    "You will cover a distance of FAR.",
    "That makes FAR in total.",
  )
  expect retotaled(words.replace("FAR", "900 m")) == words.replace("FAR", "1,234 m")
}

test "a labeled total that ends its sentence with two joined figures is replaced as a whole" {
  words = each(
    "Total distance: FAR",
    "Total distance: FAR. Allow an hour.",
    "**Length is about FAR.**",
    "Time: 1 hour | Total distance: FAR!",
    "- Distance: FAR\n- Time: 1 hour",
  )
  joint = each(" and ", ", ", ",", " and\n  ", "\nand ", ",\n", "\u{a0}and\u{a0}")
  (written, wanted) = each(("1 km{joint}60 m", "1.234 km"), ("2 miles{joint}9 yd", "0.77 miles"))
  expect retotaled(words.replace("FAR", written)) == words.replace("FAR", wanted)

  right = words.replace("FAR", "1 km{joint}234 m")
  expect retotaled(right) == right
}

expect retotaled("Distance: 1 km [flat] and [about] 60 m.") == "Distance: 1.234 km [flat] [about]."

test "other joined figures stay two distances" {
  words = each(
    "Total distance: FAR km, 60 m of it uphill.",
    "Total distance: FAR km and 60 m\nof climbing.",
    "Total distance: FAR km, and 60 m.",
    "Total distance: FAR km or 60 m.",
    "Total distance: FAR km and 60 yards.",
    "Total distance: FAR km and",
    "This walk covers FAR km and 60 m.",
  )
  expect retotaled(words.replace("FAR", "1")) == words.replace("FAR", "1.234")
}

expect retotaled("Distance: {each("1.5 km", "1 km 5 m")} and 60 m.")
  == "Distance: 1.234 km and 60 m."

test "joined figures in a direction are two distances, whatever comes before them" {
  step = "1. From Market Cross, follow High Street, total distance 1 km{each(" and", ",")} 60 m."
  expect guide.read(town.map(), step).legs[0].direction.distance?.metres == 1000
}

test "a remark in parentheses never changes what becomes of a labeled total" (
  whole: u8,
  part: u16,
) {
  (big, small) = (Int(whole) % 3 + 1, Int(part) % 1000)
  joint = each(" ", " and ", ", ")
  total = each("{big} km{joint}{small} m", "{big} miles{joint}{small} yd")
  (opening, remark) = each(
    ("Total distance: ", " (20 minutes)"),
    ("Length is about ", "(flat) in all"),
    ("Distance: **", "**\n(with a 5 m climb)"),
    ("A walk (total distance ", ") for all"),
  )
  expect retotaled("{opening}{total}{remark}.") == retotaled(opening + total) + "{remark}."
}
