import ./revisions
import ./rounding { Rounding }
import ./routes { Blocks }
import ./slips
import ./streets
import ./town

// The first and last number of each run of skipped steps.
fn skipped(steps: Str, closures: Str) -> Text {
  found = revisions.in_town("Start at Market Cross.\n{steps}", closures)
  numbers = found.guide.steps.map(step => step.marker.number)
  find(found).map(run => "{numbers[run.first_step]}-{numbers[run.end_step - 1]}").join(" ")
}

const zigzag = """
  1. Head east along High Street for 100 m.
  2. Turn left into Mill Lane for 100 m.
  3. It is a fine street.
  4. Turn right into Middle Row for 200 m.
  5. So is this.
  6. Turn left into East Street for 100 m.
  7. Turn left into North Road for 100 m.
  8. Continue for 100 m.
  """

const mill_lane = "Mill Lane between b and f"

test "a step is skipped if its leg is lost, cut short or reached another way" {
  expect skipped(zigzag, "West Street") == ""
  expect skipped(zigzag, mill_lane) == "2-4"
  expect skipped(zigzag, "Middle Row between g and h") == "4-7"
  expect skipped(zigzag, "{mill_lane}\nNorth Road between k and j") == "2-4 8-8"

  // This detour comes down to the Old Mill and turns back, so it reaches step 4 the old way.
  expect skipped(zigzag, "High Street between a and b") == "1-2"
}

// Step 1 ends with a leg up Mill Lane from b to j, and step 3 begins with one along North Road.
// The first closure only disturbs step 1, and the second only disturbs step 3.
fn skipped_by_each(ending: Str, opening: Str) -> (Text, Text) {
  steps = """
    1. Head east along High Street for 100 m, then turn left into Mill Lane{ending}.
    2. It is a fine street.
    3. {opening} and walk 200 m.
    """

  (skipped(steps, mill_lane), skipped(steps, "North Road between k and l"))
}

test "steps that share a leg are skipped together, whichever of them is disturbed" {
  (ending, opening) = each(
    ("", "Turn right into North Road"),
    ("", "Take the second right into North Road"),
    ("", "Follow it for 200 m, then turn right into North Road"),
    ("", "After 200 m, turn right into North Road"),
    (" for 200 m", "After 200 m, turn right into North Road"),
    (" to North Road", "Turn right after 200 m into North Road"),
  )
  expect skipped_by_each(ending, opening) == ("1-3", "1-3")
}

test "a step whose last leg is complete is skipped alone" {
  ending = each(" for 200 m", " to North Road")
  opening = each("Turn right", "At the pump, turn right", "Take the next right")
  expect skipped_by_each(ending, "{opening} into North Road") == ("1-1", "3-3")
}

test "a step that counts turnings is skipped after a skipped step, but doesn't take it along" {
  expect skipped_by_each(" for 200 m", "Take the second right") == ("1-3", "3-3")
}

test "a tie carries on from step to step" {
  steps = """
    1. Head east along High Street for 100 m.
    2. Turn left into Mill Lane.
    3. Turn right into Middle Row.
    4. Turn left into Fish Street for 100 m.
    5. After 100 m, turn right into North Road for 100 m.
    """

  expect skipped(steps, "North Road between k and l") == "2-5"
}

// Where a leg's length is given: in its direction, in a sentence of its own, in the next direction,
// in both of those directions, or nowhere.
type Length = stated | followed | after | twice | unsaid

// A step begins before each of a leg's sentences that `breaks` marks, after a story if `has_story`.
data Style { length: Length, breaks: [Bool; 2], has_story: Bool }

// Writes one leg for each block, and notes the steps that each leg's sentences fall in.
type Draft {
  text: Text = "Start at Market Cross.",
  steps: Int = 0,
  steps_of: List<List<Int>> = [],
  ties: List<(Int, Int)> = [],
}

fn Draft.write(edit self, sentence: Str, style: Style, part: Int, is_tied: Bool) {
  before = @steps
  if @steps == 0 or style.breaks[part] {
    if style.has_story {
      @steps += 1
      @text.add("\n{@steps}. It is a fine street.")
    }

    @steps += 1
    @text.add("\n{@steps}.")
  }

  @text.add(" {sentence}.")
  @steps_of[@steps_of.size - 1].push(@steps)
  if is_tied { @ties.push((before, @steps)) }
}

fn Draft.of(map: streets.StreetMap, route: [streets.Move], styles: [Style]) -> Draft {
  var draft = Draft {}, before = Length.stated
  for at, move in route {
    // A leg can only do without a length if the next one leaves its street.
    is_left = route.get(at + 1) is some(next) and next.street != move.street
    length = if is_left or styles[at].length == :followed { styles[at].length } else { :stated }
    lead = if before is :after | :twice { "After {route[at - 1].metres} m, " } else { "Now " }
    turn = if at == 0 { "head east" } else { map.turn(route[at - 1], move).phrase }
    far = if length is :stated | :twice { " for {move.metres} m" } else { "" }

    draft.steps_of.push([])
    sentence = "{lead}{turn} along {map.streets[move.street].name}{far}"
    draft.write(sentence, styles[at], 0, before is :after | :twice | :unsaid)
    if length == :followed {
      draft.write("Follow it for {move.metres} m", styles[at], 1, true)
    }

    before = length
  }

  draft
}

// The steps with a direction that the rule skips. `originals` is as in Spliced.
fn Draft.skipped(self, originals: [Int?]) -> Set<Int> {
  var steps = Set<Int>()
  for leg, own in @steps_of {
    is_as_before = originals.find(some(leg)) is some(at)
      and if leg == 0 { at == 0 } else { originals.get(at - 1) == some(some(leg - 1)) }
    if not is_as_before { steps.extend(own) }
  }

  for _ in @ties {
    for (first, second) in @ties {
      if steps.has(first) or steps.has(second) { steps.extend([first, second]) }
    }
  }

  steps
}

test "just the steps that the rule names are skipped, in as few runs as can be" (
  turns: [u8; 9],
  styles: [Style; 10],
  shut: [u8; 2],
  rounding: Rounding,
) {
  set_time_limit(120s)
  map = town.map()
  route = town.wander(map, turns)
  draft = Draft.of(map, route, styles)
  walk = revisions.traced(map, draft.text)
  expect walk.trace.moves == route and walk.guide.legs.size == route.size

  closed = town.some_blocks(map, route, shut)
  found = walk.revised_if_open(closed) else return
  wanted = draft.skipped(found.spliced.originals)
  directed = Set.of(draft.steps_of.flat_map(own => own)).keys()
  runs = directed.split_where(step => not wanted.has(step)).filter(run => not run.is_empty())
  expect find(found).map(run => (run.first_step + 1, run.end_step))
    == runs.map(run => (run[0], run[run.size - 1]))
  expect find(walk.revised(Blocks.of(closed), rounding)) == find(found)
}

test "a slip counts the legs that aren't skipped as the walk does with nothing closed" (
  turns: [u8; 9],
  styles: [Style; 10],
  shut: [u8; 2],
  rounding: Rounding,
) {
  set_time_limit(120s)
  map = town.map()
  route = town.wander(map, turns)

  // Legs in yards are measured, even if they're not skipped.
  text = Draft.of(map, route, styles).text.replace("for 100 m", "for 110 yards")
  walk = revisions.traced(map, text)
  open = walk.revised(Blocks.of([]), rounding)
  found = walk.revised_if_open(town.some_blocks(map, route, shut), rounding) else return
  for leg in slips.plan(found).itinerary.legs {
    expect leg.metres == open.itinerary.legs[leg.source else continue].metres
  }
}
