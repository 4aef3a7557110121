// Distances as an author writes them, such as "200 m", "1.2 km" or "150 yards".
import unicode
import ./words { Span, Word }

pub table Unit | metres: F64 | spellings: Str {
  metre        | 1.0         | "m metre metres meter meters"
  kilometre    | 1000.0      | "km kilometre kilometres kilometer kilometers"
  foot         | 0.3048      | "ft feet"
  yard         | 0.9144      | "yd yds yard yards"
  mile         | 1609.344    | "mile miles"
}

pub data Distance {
  number: Span,
  unit: Unit,
  metres: u32,
  is_exact: Bool,  // It's a whole number of metres as written, so it can be added up.
}

// A comma separates thousands in "1,200", and is a decimal point in "1,2".
fn read_number(text: Str) -> F64? {
  if not text[0].is_digit() { return none }
  has_thousands = text.cut('.').0.cut_last(',').1?.size == 3
  text.replace(",", if has_thousands { "" } else { "." }).to_float()
}

// Whether a number and a unit can be one figure, unlike those of "in 1820, yards from the river".
fn is_joined(gap: Str) -> Bool {
  gap == "-" or (unicode.trim(gap.trim_chars(ascii_set(" *_"))).is_empty() and gap.count("\n") < 2)
}

pub fn read(text: Str, number: Word, unit_word: Word) -> Distance? {
  value = try read_number(number.key)
  if not is_joined(number.gap_before(unit_word, text)) { return none }
  unit = try Unit.all.first_where(unit => unit.spellings.words().has(unit_word.key))
  metres = value * unit.metres
  Distance {
    number: number.span,
    unit,
    metres: try u32.of(try metres.round().to_int()),
    is_exact: unit is :metre | :kilometre and (metres - metres.round()).abs() < 0.000_001,
  }
}

// The number to print before this unit. It's exact for metres and kilometres.
pub fn Unit.number_for(self, metres: Int) -> Text {
  match self {
    :metre => metres.with_commas()
    :kilometre => "{metres / 1000}.{(metres % 1000).zero_pad(3)}".without_trailing_zeros()
    :foot | :yard => (F64(metres) / @metres).to_fixed(0).with_commas()
    :mile => (F64(metres) / @metres).to_fixed(2).without_trailing_zeros()
  }
}

pub fn show(metres: Int) -> Text { "{metres.with_commas()} m" }

fn metres_in(text: Str) -> (u32, Bool)? {
  [number, unit] = words.split(text)[..] else return none
  read(text, number, unit).map(distance => (distance.metres, distance.is_exact))
}

expect metres_in(each("1,200 m", "1200m", "1.2 km", "1,2 Kilometers")) == (1200, true)
expect metres_in("200 yards") == (183, false) and metres_in("12.5 m") == (13, false)
expect metres_in(each("3 minutes", "nan m", "1.2.3 m", "99999999999 km")) is none
expect Unit.kilometre.number_for(1050) == "1.05" and Unit.kilometre.number_for(10_000) == "10"
expect Unit.mile.number_for(1200) == "0.75" and Unit.yard.number_for(1200) == "1,312"
