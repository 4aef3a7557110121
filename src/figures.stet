// The numbers in the author's prose that a detour changes: the total, and references to steps.
import ./distances { Distance }
import ./guide { Passage }
import ./sentences { Token }
import ./wording { Edit }
import ./words

// "Total distance: 2 km", or a sentence that begins "Distance", "Length" or "Total" and the figure.
fn is_labeled(before: [Token]) -> Bool {
  end = before.find_last_where(
    token => not token.is_one_of("of is about roughly approx approximately")
  )
  match before[..(end else return false) + 1] {
    [only] => only.is_one_of("total distance length")
    [.., first, second] => first.word == "total" and second.is_one_of("distance length")
    else => false
  }
}

pub fn labeled_totals(passage: Passage) -> List<Distance> {
  var found = List<Distance>()
  for at, token in passage.tokens {
    if token.distance() is some(distance) and is_labeled(passage.tokens[..at]) {
      found.push(distance)
    }
  }

  found
}

pub fn is_about(distance: Distance, metres: Int) -> Bool {
  4 * (distance.metres - metres).abs() <= metres
}

// The figures in a passage that give the whole walk's length, which is about `metres`. Without a
// label, the sentence has to be about the walk, and the figure has to be within a quarter of that,
// if it's known.
pub fn totals(passage: Passage, metres: Int?) -> List<Distance> {
  topics = "walk walked stroll ramble hike route tour trail circuit loop total distance length"
  is_on_topic = passage.tokens.any(token => token.is_one_of(topics))
  var found = List<Distance>()
  for at, token in passage.tokens {
    distance = token.distance() else continue
    is_near = metres.map(length => is_about(distance, length)) else true
    if is_labeled(passage.tokens[..at]) or (is_on_topic and is_near) { found.push(distance) }
  }

  found
}

pub fn with_total(passage: Passage, old_metres: Int, new_metres: Int) -> Text {
  edits = totals(passage, old_metres)
    .filter(
      stated => stated.metres != new_metres or (stated.unit.is_metric() and not stated.is_exact)
    )
    .map(stated => Edit { span: stated.number, text: stated.unit.number_for(new_metres) })

  wording.apply(passage.text, edits, passage.offset)
}

// Updates "see step 3", "steps 3, 4 and 6" and "steps 3-5".
pub fn with_references(text: Str, numbers: Map<Int, Int>) -> Text {
  found = words.split(text)
  var edits = List<Edit>(), label = "", is_first = false
  for at, word in found {
    gap = if at == 0 { "" } else { text[found[at - 1].span.end..word.span.start].trim() }
    is_linked = if is_first {
      label != "" and gap == ""
    } else {
      label == "steps" and gap is "" | "," | "-" | "–"
    }

    is_distance = distances.read(text, found[at..]) is not none
    if is_linked
        and not is_distance
        and word.key.to_int() is some(number)
        and numbers.get(number) is some(now) {
      if now != number { edits.push(Edit { span: word.span, text: "{now}" }) }
      is_first = false
    } else if is_first or not is_linked or word.key is not "and" | "or" | "to" {
      label = if word.key is "step" | "steps" { word.key } else { "" }
      is_first = true
    }
  }

  wording.apply(text, edits)
}
