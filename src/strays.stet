// Looks for a direction whose number has a letter, or is indented further than the first step's.
// Such a number wouldn't be renumbered with the steps. README.md gives the rule.
import unicode
import ./guide
import ./numbering { Item, Marker }
import ./problem { Problem }
import ./sentences
import ./streets { StreetMap }

fn indent(marker: Marker) -> Int {
  marker.prefix.char_list().find_where(c => not c.is_space()) else marker.prefix.char_count()
}

fn is_out_of_line(marker: Marker, first: Marker) -> Bool {
  marker.has_letter() or marker.prefix.size > first.prefix.size or indent(marker) > indent(first)
}

// Whether a step could have its number, going by the steps on either side.
fn is_due(item: Item, steps: [Item]) -> Bool {
  at = steps.partition_point(step => step.start < item.start)
  last = steps[at - 1].marker.number
  next = steps[at..].first_where(step => step.start > item.start)?.marker.number
  number = item.marker.number
  (number > last or (number == last and item.marker.has_letter()))
    and (next.map(later => number < later) else (number - 1 <= last))
}

// A sentence is seldom over at one of these.
const number_leads = "step number no page p room flat floor platform aged about around approx ca c "
  + "see the a in at of to by from until since and or is was are were"

// Whether its number only ends a sentence from the line before. That line may also be a heading, a
// step with no full stop, or the opening of a list.
fn ends_sentence(map: StreetMap, text: Str, before: Item, item: Item, steps: [Item]) -> Bool {
  sentence = sentences.split(map, text[before.body..item.body]).last() else return false
  line_start = item.start - before.body
  at = sentence.tokens.find_where(token => token.span.end > line_start) else return false
  (some(last), number) = (sentence.tokens.get(at - 1), sentence.tokens[at]) else return false
  if number.span.start < line_start { return true }  // It's the end of a name.

  if number.opens_phrase() {
    if item.marker.number == 1 and not number.gap.has(',') { return false }
  } else if last.meaning is not :word or last.is_one_of(number_leads) {
    return last.meaning is :word
  }

  is_next_in_list = Marker { ..item.marker, number: item.marker.number - 1 } == before.marker
  not is_next_in_list and not is_due(item, steps)
}

// The first of the suspects that would open with a direction if it were a step. It takes the whole
// walk to tell whether "Go back" is one.
fn first_way_back(map: StreetMap, text: Str, steps: [Item], suspects: [Item]) -> Item? {
  if suspects.is_empty() { return none }
  var all = (suspects + steps).sorted_by(item => item.start)
  all.dedup_by(item => item.start)
  lined_up = all.map(item => Item { ..item, marker: steps[0].marker })
  walk = guide.read_steps(map, text, lined_up) catch _ { return none }
  suspects.first_where(suspect => {
    passages = walk.steps[all.partition_point(item => item.start < suspect.start)].passages
    passages.first_where(passage => not passage.tokens.is_empty())?.is_direction() == true
  })
}

pub fn find(map: StreetMap, text: Str) -> Problem? {
  steps = numbering.steps(map, text)
  first = try steps.first()
  all = numbering.items(text, allows_letters: true)
  var suspects = List<Item>()
  for at, item in all {
    if item.start > first.start
        and is_out_of_line(item.marker, first.marker)
        and item.first_direction(map, text, (said, _) => said.may_turn_round()) == 0
        and not ends_sentence(map, text, all[at - 1], item, steps) {
      suspects.push(item)
    }
  }

  plain: Item? = suspects.first_where(item => item.first_direction(map, text, (_, _) => false) == 0)
  stray = try (plain else first_way_back(map, text, steps, suspects))
  Problem {
    line: stray.line,
    message: "the direction numbered \"{unicode.trim(stray.marker.text())}\" isn't one of the steps; "
      + "line the steps up and number them in one sequence",
  }
}
