import ./town

// A walk of 1,000 m has grown to 1,234 m.
fn retotaled(opening: Str) -> Text {
  walk = guide.read(town.map(), "{opening}\n1. From Market Cross, follow High Street.")
  walk.opening.map(passage => passage.gap + with_total(passage, 1000, 1234)).join("")
}

expect retotaled("A Walk\nTotal distance: 3km (0.6 miles)")
  == "A Walk\nTotal distance: 1.234km (0.77 miles)"

expect retotaled("Length: about 500 m. Total ascent: 40 m.")
  == "Length: about 1,234 m. Total ascent: 40 m."

expect retotaled("*A 1.2 km stroll.*") == "*A 1.234 km stroll.*"
expect retotaled("This 1 km walk climbs 40 m.") == "This 1.234 km walk climbs 40 m."
expect retotaled("The wall has a length of 300 m. It's 1 km away.").count("234") == 0

fn renumbered(text: Str) -> Text {
  with_references(text, Map.of_pairs([(2, 5), (3, 6), (4, 10)]))
}

expect renumbered("See Step 2, 3 times (step\n 4).") == "See Step 5, 3 times (step\n 10)."
expect renumbered("steps 2, 3 and 4 or steps 2–4") == "steps 5, 6 and 10 or steps 5–10"

expect renumbered("Climb the steps, 2 by 2, step 3 m back, and skip step 9 and steps to 4 doors.")
  == "Climb the steps, 2 by 2, step 3 m back, and skip step 9 and steps to 4 doors."
