import ./town

fn revised(walk: Str) -> Text {
  found = town.revised(walk, "High Street between a and b")
  text(found, layout.lay_out(found))
}

const steps = """
  1. From Market Cross, follow High Street for 100 m. The route of the wall ran 200 m.
  2. Continue along High Street for 100 m.
  """

test "the total and the references are updated wherever the author put them" {
  printed =
    revised("A 0.2 km walk, ending at step 2.\n{steps} You have walked 200 m.\n\nStep 2 ends it.\n")
  expect printed.starts_with("A 0.4 km walk, ending at step 4.\n")
  expect printed.contains("The route of the wall ran 200 m.")
  expect printed.ends_with("for 100 m. You have walked 400 m.\n\nStep 4 ends it.\n")
}

test "a total in metres is added if there's none" {
  expect revised("{each("", "Distance: 220 yards\n")}{steps}\n")
    .ends_with("m.\n\nTotal distance: 400 m.\n")
}

test "a total with a fraction or a space in it is replaced as a whole" {
  (written, wanted) =
    each(("1½ miles", "0.25 miles"), ("1/8 mile", "0.25 mile"), ("1 060 m", "400 m"))
  expect revised("Distance: {written}.\n{steps}").starts_with("Distance: {wanted}.\n")
}

expect revised("Distance: 350-450 m.\n{steps}").starts_with("Distance: 400 m.\n")
