import ./map_file
import ./revisions
import ./sentences
import ./town

// The walk as it's printed, with its first block closed.
fn after_detour(walk: Str) -> Text {
  revisions.printed(revisions.in_town(walk, "High Street between a and b"))
}

const steps = """
  1. From Market Cross, follow High Street for 100 m. The route of the wall ran 200 m.
  2. Continue along High Street for 100 m.
  """

test "the total and the references are updated wherever the author put them" {
  printed = after_detour(
    "A 0.2 km walk, ending at step 2.\n{steps} You have walked 200 m.\n\nStep 2 ends it.\n"
  )
  expect printed.starts_with("A 0.4 km walk, ending at step 4.\n")
  expect printed.contains("The route of the wall ran 200 m.")
  expect printed.ends_with("for 100 m. You have walked 400 m.\n\nStep 4 ends it.\n")
}

test "a total in metres is added if there's none" {
  expect after_detour("{each("", "Distance: 220 yards\n")}{steps}\n")
    .ends_with("m.\n\nTotal distance: 400 m.\n")
}

test "a total with a fraction or a space in it is replaced as a whole" {
  (written, wanted) =
    each(("1½ miles", "0.25 miles"), ("1/8 mile", "0.25 mile"), ("1 060 m", "400 m"))
  expect after_detour("Distance: {written}.\n{steps}").starts_with("Distance: {wanted}.\n")
}

expect after_detour("Distance: 350-450 m.\n{steps}").starts_with("Distance: 400 m.\n")

// A walk along two blocks of a long road, the first of which is `metres` long. There's a way round
// the second, which is 100 m long, and 200 m the long way.
fn long_walk(metres: Int, walk: Str, closures: Str) -> Revision {
  map = map_file.read(
    "corner a 0 0\ncorner b {metres} 0\ncorner c {metres} 100\nplace Home: a\nplace Inn: c\n"
      + "corner x {metres + 50} 0\ncorner y {metres + 50} 100\ncorner early {metres - 60} 0\n"
      + "street Long Road: a early b x\nstreet Hill: b c\nstreet Back Lane: x y\nstreet Top: y c"
  )
  revisions.on_map(map, "Start at Home.\n{walk}", closures)
}

fn figures_in(walk: Str) -> List<u32> {
  sentences.split(town.map(), walk)
    .flat_map(sentence => sentence.tokens.filter_map(token => token.distance()?.metres))
}

table Spacing | text: Str {
  spaced      | "BIG UNIT SMALL unit"
  close       | "BIGUNIT SMALLunit"
  wrapped     | "BIG UNIT\n   SMALL unit"
  no_break    | "BIG UNIT\u{a0}SMALL unit"
}

fn Spacing.of(self, big: Int, unit: Str, small: Int, small_unit: Str) -> Text {
  @text
    .replace("BIG", "{big}")
    .replace("SMALL", small.with_commas())
    .replace("unit", small_unit)
    .replace("UNIT", unit)
}

test "a leg in two units has the same route and length as it has in one" (
  whole: u8,
  part: u16,
  spacing: Spacing,
) {
  set_time_limit(120s)
  (big, small) = (Int(whole) % 20 + 1, Int(part) % 1760)
  (two, one, metres) = each(
    (spacing.of(big, "km", small, "m"), "{1000 * big + small} m", 1000 * big + small),
    (
      spacing.of(big, "miles", small, "yd"),
      "{1760 * big + small} yd",
      (1760 * big + small) * 9144 / 10_000,
    ),
  )
  walk = each(
    "1. Head east for FAR.\n2. Turn left for 100 m.",
    "1. Walk FAR along leafy Long Road. Turn left to Inn.",
    "1. Head east along Long Road.\n2. After FAR, turn left for 100 m.",
  )
  closures = each("", "Hill")
  (found, plain) = (
    long_walk(metres + 3, walk.replace("FAR", two), closures),
    long_walk(metres + 3, walk.replace("FAR", one), closures),
  )
  expect found.trace == plain.trace and found.itinerary.legs == plain.itinerary.legs

  // The figure stays as it is, or no part of it does.
  revised = revisions.proofread(found)
  expect revised.contains(two) == revisions.proofread(plain).contains(one)
  expect figures_in(revised) == figures_in(revisions.proofread(plain))
}

test "a total in two units stays while it's right, and is otherwise one figure in the first" (
  whole: u8,
  part: u16,
  spacing: Spacing,
) {
  set_time_limit(120s)
  (big, small) = (Int(whole) % 20 + 1, Int(part) % 1000)
  (unit, small_unit, size, metres) = each(
    ("km", "m", 1000.0, 1000 * big + small),
    ("miles", "yards", 1609.344, ((1760 * big + small) * 9144 + 5000) / 10_000),
  )
  (words, joint) = each(
    ("Total distance: FAR.", ""),
    ("**This FAR walk is flat.**", ""),
    ("Total distance: FAR.", " and"),
    ("Total distance: FAR.", ","),
  )
  written = words.replace("FAR", spacing.of(big, "{unit}{joint}", small, small_unit))
  walk = "{written}\n1. Head east to Hill.\n2. Turn left to Inn."
  expect revisions.proofread(long_walk(metres - 100, walk, "")).contains("\n{written}\n1. ")

  number = (F64(metres + 100) / size).to_fixed(if unit == "km" { 3 } else { 2 })
  figure = "{number.without_trailing_zeros()}{if spacing == :close { "" } else { " " }}{unit}"
  expect revisions.proofread(long_walk(metres - 100, walk, "Hill"))
    .contains("\n{words.replace("FAR", figure)}\n1. ")
}

expect after_detour("Distance: 1 km [or so] 60 m.\n{steps}")
  .starts_with("Distance: 0.4 km [or so].\n")
