// Splits text into words, so that names match whatever their case and the punctuation between their
// words. An apostrophe parts a word too, so "Dyer's" doesn't match "Dyers".
import unicode

// A range of bytes in a text.
pub data Span { start: Int, end: Int }
pub data Word { span: Span, key: Text }

pub fn Span.of(self, text: Str) -> Str { text[@start..@end] }
pub fn Span.has(self, inner: Span) -> Bool { @start <= inner.start and inner.end <= @end }

// The space and punctuation between two words of a text.
pub fn Word.gap_before(self, next: Word, text: Str) -> Str { text[@span.end..next.span.start] }

pub fn is_capitalized(text: Str) -> Bool {
  text.char_list().first() is some(first) and unicode.is_upper(first)
}

fn is_word_char(c: Char) -> Bool {
  unicode.is_letter(c) or c.is_digit() or c is '\u{300}'..='\u{36f}'  // Combining accents.
}

pub const fractions: List<(Char, Text)> = [
  ('¼', "1/4"),
  ('½', "1/2"),
  ('¾', "3/4"),
  ('⅓', "1/3"),
  ('⅔', "2/3"),
  ('⅛', "1/8"),
]

// Whether `c`, which is at `at`, is a digit, a fraction, the point in "1.5" or ".5", or the comma
// in "1,500".
fn is_in_number(text: Str, at: Int, c: Char) -> Bool {
  if c is not '.' | ',' {
    return c.is_digit() or fractions.any(((sign, _)) => sign == c)
  }

  (some(before), some(after)) = (text.get(at - 1), text.get(at + 1)) else return false
  after.is_digit() and (before.is_digit() or (c == '.' and before == ' '))
}

pub fn Word.is_number(self, text: Str) -> Bool {
  is_in_number(text, @span.start, @span.of(text).char_list()[0])
}

// A number is a word of its own, even in "200m".
pub fn split(text: Str) -> List<Word> {
  var spans = List<Span>(), was_number = false
  for (at, c) in unicode.char_indices(text) {
    is_number = is_in_number(text, at, c)
    if not is_number and not is_word_char(c) { continue }

    end = at + c.utf8_size()
    if spans.last() is some(last) and last.end == at and is_number == was_number {
      spans[spans.size - 1].end = end
    } else {
      spans.push(Span { start: at, end })
    }

    was_number = is_number
  }

  spans.map(span => Word { span, key: unicode.name_key(span.of(text)) })
}

// "the Old Mill" is also found as "Old Mill", but "The Green" needs its article, or every green
// door would be a street.
pub fn name_key(name: Str) -> List<Text> {
  var keys = split(name).map(word => word.key)
  if keys.size > 2 and keys[0] == "the" { _ = keys.remove(0) }
  keys
}

expect split("Go 1,200m, to St. Anne’s.").map(word => word.key).join("|")
  == "go|1,200|m|to|st|anne|s"

expect name_key("the CAFÉ Royal") == name_key("Cafe\u{301}  royal")
expect name_key("The Green") != name_key("Green")
