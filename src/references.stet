// Renumbers the references to steps in the author's prose.
import ./distances
import ./wording { Edit }
import ./words { Word }

// What lies before the word at `at`, without its spaces and emphasis.
fn mark_before(text: Str, found: [Word], at: Int) -> Str {
  found[at - 1].gap_before(found[at], text).trim_chars(ascii_set(" \t\n*_#"))
}

// Where the next number would be in a reference that has one at `at`.
fn next_in_list(text: Str, found: [Word], at: Int, is_plural: Bool) -> Int? {
  has_word = (try found.get(at + 1)).key is "and" | "or" | "to" | "through"
  mark = mark_before(text, found, at + 1)
  if mark is not "" | "," | "-" | "–" | "—" | "&" | "/" { return none }

  // The 3 of "step 2 and 3 other mills" is no step.
  next = at + if has_word { 2 } else { 1 }
  is_whole = found.get(next + 1).map(after => {
    mark_before(text, found, next + 1) != ""
      or after.key is "and" | "or" | "above" | "below" | "for"
  }) else true

  if is_plural or (is_whole and (has_word or mark is not "" | ",")) { next } else { none }
}

// Updates "see step 3", "steps 3, 4 and 6" and "steps 3-5".
pub fn renumbered(text: Str, numbers: Map<Int, Int>) -> Text {
  found = words.split(text)
  var edits = List<Edit>()
  for label, word in found {
    if word.key is not "step" | "steps" or label + 1 == found.size { continue }
    if mark_before(text, found, label + 1) != "" { continue }

    var next: Int? = label + if found[label + 1].key == "no" { 2 } else { 1 }
    while next is some(at) and found.get(at)?.key.to_int() is some(number) {
      now = numbers.get(number) else break
      if distances.read(text, found[at..]) is not none { break }
      if now != number { edits.push(Edit { span: found[at].span, text: "{now}" }) }
      next = next_in_list(text, found, at, word.key == "steps")
    }
  }

  wording.apply(text, edits)
}
