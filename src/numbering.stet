// Finds the lines that begin a walk's steps. Others begin with a number too: a line that wraps
// before a year, say, or a list of tips.
import ./clauses
import ./directions { Direction }
import ./distances
import ./sentences
import ./streets { StreetMap }
import ./words { Span }

// The text around a step's number, as in "Step 3: ".
pub data Marker { prefix: Text, number: Int, suffix: Text }

pub fn Marker.text(self) -> Text { "{@prefix}{@number}{@suffix}" }
pub fn Marker.has_letter(self) -> Bool { @suffix[0].is_letter() }

// A line that begins with a marker, and the text from there to the next one.
pub data Item {
  marker: Marker,
  line: Int,
  start: Int,  // Where the line begins.
  body: Int,   // And where the words after the marker do.
  end: Int,
  after: Text?,  // The word that ends the line before, if no punctuation follows it.
}

const digits = ascii_set("0123456789")
const letters = ascii_set_where(byte => byte.is_letter())

// The "a" of "3a." goes in the suffix. "90m." is a distance, and no marker.
fn read_marker(line: Str) -> Marker? {
  start = try line.find_in(digits)
  digits_end = line.skip(start, digits)
  end = line.skip(digits_end, letters)
  word = line[..start].replace("\u{a0}", " ").trim_chars(ascii_set(" \t#*")).lower_ascii()
  is_marked = line.get(end) is some('.' | ')') or (word == "step" and line.get(end) == ':')
  if word is not "" | "step" or not is_marked { return none }

  after = line.skip(end + 1, "*")
  if line.get(after) is some(byte) and not byte.is_space() { return none }
  if distances.read(line[start..end], words.split(line[start..end])) is not none { return none }
  Marker {
    prefix: line[..start],
    number: try line[start..digits_end].to_int(),
    suffix: line[digits_end..line.skip(after, ascii_set(" \t"))],
  }
}

// The last word, if it isn't the end of a sentence.
fn open_end(lines: Str) -> Text? {
  text = lines.trim_end().trim_suffix(",")
  last = try words.split(text).last()
  if last.span.end == text.size { last.key } else { none }
}

// Leaves out those in square brackets.
pub fn items(text: Str, allows_letters: Bool = false) -> List<Item> {
  masked = sentences.without_notes(text)
  var found = List<Item>(), start = 0, before: Str = ""
  for index, line in text.split_inclusive('\n') {
    if read_marker(line) is some(marker)
        and (allows_letters or not marker.has_letter())
        and masked[start + marker.prefix.size].is_digit() {
      if not found.is_empty() { found[found.size - 1].end = start }
      body = start + line.skip(marker.prefix.size, digits) + marker.suffix.size
      found.push(Item {
        marker,
        line: index + 1,
        start,
        body,
        end: text.size,
        after: open_end(before),
      })
    }

    (start, before) = (start + line.size, line)
  }

  found
}

// Which of its sentences is its first direction. `turns_round` is as for clauses.split.
pub fn Item.first_direction(
  self,
  map: StreetMap,
  text: Str,
  turns_round: fn(Direction, Span) -> Bool,
) -> Int? {
  body = text[@body..@end]
  sentences.split(map, body)
    .filter(sentence => not sentence.tokens.is_empty())
    .find_where(sentence => not clauses.split(map, body, sentence, turns_round).is_empty())
}

// The steps so far. The last `doubtful` of them may only be the end of another list, which has
// got as far as `listed`.
type Reader {
  map: read StreetMap,
  text: Str,
  steps: List<Item> = [],
  listed: Int? = none,
  doubtful: Int = 0,
}

fn Reader.first_direction(self, item: Item) -> Int? {
  item.first_direction(@map, @text, (_, _) => false)
}

fn Reader.close_list(edit self) {
  @steps.truncate(@steps.size - @doubtful)
  (@listed, @doubtful) = (none, 0)
}

// Whether its number is only a word of a sentence. `next` is the number of the item after it.
fn Reader.is_prose(self, item: Item, next: Int?) -> Bool {
  due = @steps.last().map(last => last.marker.number + 1) else 1
  number = item.marker.number
  if number - due >= 9 {
    is_followed = next.map(after => after - 1 == number) else (item.after is none)
    return not is_followed or @first_direction(item) != 0
  }

  // Directions before the first step aren't read.
  word = item.after else return false
  if @steps.is_empty() and @first_direction(item) is not none { return false }

  is_spare = next == due or (number != due and next is none)
  if word == "step" {
    return next == due or number != due or @first_direction(item) != 0
  }

  // Some authors end no step with a full stop.
  lacks_stops = open_end(@text[item.body..item.end]) is not none
  is_spare and not lacks_stops and @first_direction(item) != 0
}

// Whether it starts the count again, after a list with no direction in it.
fn Reader.is_fresh_start(self, item: Item) -> Bool {
  [first, .., last] = @steps[..] else return false
  is_nested = item.marker.prefix.is_blank() and item.marker.prefix.size > first.marker.prefix.size
  item.marker.number <= 1 < last.marker.number
    and not is_nested
    and @steps.all(step => @first_direction(step) is none)
}

fn Reader.add(edit self, item: Item, next: Int?) {
  number = item.marker.number
  if @is_fresh_start(item) { (@steps, @listed, @doubtful) = ([], none, 0) }
  if @steps.first() is some(first) and item.marker.prefix.size > first.marker.prefix.size { return }

  is_listed = @listed == number - 1
  if not is_listed {
    @close_list()
    if @is_prose(item, next) { return }
  }

  last = @steps.last()?.marker.number else {
    if number <= 1 { @steps.push(item) }
    return
  }

  if number > last {
    @steps.push(item)
    is_doubtful = is_listed and @first_direction(item) is none
    (@listed, @doubtful) = if is_doubtful { (number, @doubtful + 1) } else { (none, 0) }
  } else if (is_listed or number < last or next == 2) and @first_direction(item) != 0 {
    @listed = number
  } else {
    // A story with a higher number than this direction's was no step.
    while @steps.last() is some(step)
        and step.marker.number > number
        and @first_direction(step) is none {
      _ = @steps.pop()
    }

    @steps.push(item)
    @listed = none
  }
}

// The items that begin steps. A number only falls where a direction has it.
pub fn steps(map: StreetMap, text: Str) -> List<Item> {
  all = items(text)
  var reader = Reader { map, text }
  for at, item in all {
    next = all[at + 1..].first_where(later => later.marker.prefix.size <= item.marker.prefix.size)
    reader.add(item, next?.marker.number)
  }

  reader.close_list()
  reader.steps
}

expect read_marker("## Step 12: Go") == Marker { prefix: "## Step ", number: 12, suffix: ": " }
expect read_marker("**3.** Go") == Marker { prefix: "**", number: 3, suffix: ".** " }
expect read_marker(" 3a) Go") == Marker { prefix: " ", number: 3, suffix: "a) " }

expect read_marker(each("1.5 km", "In 3. Go", "10: Go", "90m. Go", "99999999999999999999. Go"))
  is none
