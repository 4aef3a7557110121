// Steps 2, 3 and 4 have become 5, 6 and 10.
fn moved(text: Str) -> Text { renumbered(text, Map.of_pairs([(2, 5), (3, 6), (4, 10)])) }

expect moved("See Step 2, 3 times (step\n 4).") == "See Step 5, 3 times (step\n 10)."
expect moved("steps 2, 3 and 4 or steps 2–4") == "steps 5, 6 and 10 or steps 5–10"

expect moved("Climb the steps, 2 by 2, step 3 m back, and skip step 9 and steps to 4 doors.")
  == "Climb the steps, 2 by 2, step 3 m back, and skip step 9 and steps to 4 doors."

expect moved("See step 2 or 3.") == "See step 5 or 6."

test "every number of a reference is renumbered, however they're joined" {
  label = each("step ", "steps ", "Steps #", "step no. ", "steps **")
  link = each(" or ", " and ", " to ", " through ", ", and ", "-", "–", "—", " & ", "/", "** or **")
  ending = each("", ".", ") on", " above", " for more")
  expect moved("See {label}2{link}3{ending}") == "See {label}5{link}6{ending}"
}

expect moved("See step 2 and 3 other mills.") == "See step 5 and 3 other mills."
