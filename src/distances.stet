// Distances as an author writes them, such as "200 m", "1.2 km" or "150 yards".
import unicode
import ./rounding { Rounding }
import ./words { Span, Word }

pub table Unit | metres: F64 | spellings: Str {
  metre        | 1.0         | "m metre metres meter meters"
  kilometre    | 1000.0      | "km kilometre kilometres kilometer kilometers"
  foot         | 0.3048      | "ft feet"
  yard         | 0.9144      | "yd yds yard yards"
  mile         | 1609.344    | "mile miles"
}

pub fn Unit.spelled(word: Str) -> Unit? {
  Unit.all.first_where(unit => unit.spellings.words().has(word))
}

pub data Distance {
  number: Span,
  rest: Span?,  // The "60 m" of "1 km 60 m", whose `number` and `unit` are those of the "1 km".
  joint: Span? = none,  // The "and" or the comma before the rest, which only a total can have.
  unit: Unit,
  metres: u32,
  is_exact: Bool,          // It's a whole number of metres as written, so it can be added up.
  rounding: Rounding = 1,  // It may stand for any length that's rounded to it like this.
}

// A comma separates thousands in "1,200", and is a decimal point in "1,2".
fn read_decimal(text: Str) -> F64? {
  if text.is_empty() or not text.bytes.all(byte => byte.is_digit() or byte is '.' | ',') {
    return none
  }

  has_thousands = text.cut('.').0.cut_last(',').1?.size == 3
  "0{text.replace(",", if has_thousands { "" } else { "." })}".to_float()
}

// "3/4", but not "90/100".
fn read_fraction(text: Str) -> F64? {
  (top, some(bottom)) = text.cut('/') else return none
  (parts, whole) = (try top.parse_digits(10), try bottom.parse_digits(10))
  if parts < whole <= 16 { F64(parts) / F64(whole) } else { none }
}

// Reads "1.5", "1½", "1 1/2" and "1 500".
fn read_number(text: Str) -> F64? {
  var plain = text.replace("\u{a0}", " ").replace("\u{2009}", " ").replace("\u{202f}", " ")
  for (sign, fraction) in words.fractions { plain = plain.replace("{sign}", " {fraction}") }
  match plain.words().list()[..] {
    [only] => read_decimal(only) else read_fraction(only)
    [first, second] => {
      whole = F64(try first.parse_digits(10))
      if read_fraction(second) is some(part) { return whole + part }
      if first.size > 3 or second.size != 3 or plain.has('\n') { return none }
      1000.0 * whole + F64(try second.parse_digits(10))
    }
    else => none
  }
}

// The middle of "150-200".
fn read_range(text: Str) -> F64? {
  plain = text.replace("–", "-")
  (first, some(second)) = plain.cut('-') else return none
  (low, high) = (try read_decimal(first), try read_decimal(second))
  if low < high { (low + high) / 2.0 } else { none }
}

// White space that doesn't end a paragraph.
fn is_space(gap: Str) -> Bool { unicode.trim(gap).is_empty() and gap.count("\n") < 2 }

// Whether a number and a unit can be one figure, unlike those of "in 1820, yards from the river".
fn is_joined(gap: Str) -> Bool { gap == "-" or is_space(gap.trim_chars(ascii_set(" *_"))) }

// A number and its unit.
type Amount { number: Span, value: F64, is_range: Bool, unit: Unit }

fn Amount.of(text: Str, number: Span, unit: Unit) -> Amount? {
  exact = read_number(number.of(text))
  value = try (exact else read_range(number.of(text)))
  Amount { number, value, is_range: exact is none, unit }
}

// The amount that these words begin with, and how many of them it takes.
fn read_amount(text: Str, found: [Word]) -> (Amount, Int)? {
  size = try found.first_items(4).find_where(word => not word.is_number(text))
  if size == 0 or not is_joined(found[size - 1].gap_before(found[size], text)) { return none }
  number = Span { start: found[0].span.start, end: found[size - 1].span.end }
  (try Amount.of(text, number, try Unit.spelled(found[size].key)), size + 1)
}

// Metres can follow whole kilometres, and yards can follow whole miles.
fn Amount.goes_on_with(self, rest: Amount) -> Bool {
  is_whole = not @is_range and @value == @value.floor()
  is_whole and (@unit, rest.unit) is (:kilometre, :metre) | (:mile, :yard)
}

// The distance of one amount or two, whose last unit stops at `end`.
fn added_up(first: Amount, rest: Amount?, end: Int) -> Distance? {
  // It's added up in the smaller unit, so that it's rounded just as one figure would be.
  least = rest?.unit else first.unit
  count = (first.unit.metres / least.metres).round() * first.value + (rest?.value else 0.0)
  metres = least.metres * count
  is_range = first.is_range or rest?.is_range == true
  Distance {
    number: first.number,
    rest: rest.map(more => Span { start: more.number.start, end }),
    unit: first.unit,
    metres: try u32.of(try metres.round().to_int()),
    is_exact: first.unit.is_metric()
      and not is_range
      and (metres - metres.round()).abs() < 0.000_001,
  }
}

// The distance that these words of a text begin with, and how many of them it takes.
pub fn read(text: Str, found: [Word]) -> (Distance, Int)? {
  (first, size) = try read_amount(text, found)
  if read_amount(text, found[size..]) is some((rest, more))
      and first.goes_on_with(rest)
      and is_space(found[size - 1].gap_before(found[size], text)) {
    return (try added_up(first, rest, found[size + more - 1].span.end), size + more)
  }

  (try added_up(first, none, found[size - 1].span.end), size)
}

// Makes one distance of the two in "1 km and 60 m", if their units allow. They stop at `end`.
pub fn Distance.joined(self, text: Str, joint: Span, later: Distance, end: Int) -> Distance? {
  first = try Amount.of(text, @number, @unit)
  rest = try Amount.of(text, later.number, later.unit)
  if @rest is not none or not first.goes_on_with(rest) { return none }
  Distance { ..try added_up(first, rest, end), joint }
}

pub fn Unit.is_metric(self) -> Bool { self is :metre | :kilometre }

// The number to print before this unit. It's exact for metres and kilometres.
pub fn Unit.number_for(self, metres: Int) -> Text {
  match self {
    :metre => metres.with_commas()
    :kilometre => "{metres / 1000}.{(metres % 1000).zero_pad(3)}".without_trailing_zeros()
    :foot | :yard => (F64(metres) / @metres).to_fixed(0).with_commas()
    :mile => (F64(metres) / @metres).to_fixed(2).without_trailing_zeros()
  }
}

pub fn show(metres: Int) -> Text { "{metres.with_commas()} m" }

fn metres_in(text: Str) -> (u32, Bool)? {
  read(text, words.split(text)).map(((distance, _)) => (distance.metres, distance.is_exact))
}

expect metres_in(each("1,200 m", "1200m", "1.2 km", "1,2 Kilometers")) == (1200, true)
expect metres_in("1 km 60 m") == (1060, true) and metres_in("1 km 50-70 m") == (1060, false)
expect metres_in("1 mile 115 yd") == metres_in("1,875 yd")  // 1,714.5 m
expect metres_in("200 yards") == (183, false) and metres_in("12.5 m") == (13, false)

expect metres_in(each("3 minutes", "nan m", "1.2.3 m", "99999999999 km", "1820 300 m", "3/0 m"))
  is none

expect Unit.kilometre.number_for(1050) == "1.05" and Unit.kilometre.number_for(10_000) == "10"
expect Unit.mile.number_for(1200) == "0.75" and Unit.yard.number_for(1200) == "1,312"
