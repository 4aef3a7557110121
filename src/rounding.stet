// Round figures for the legs that are measured from the map.

// Figures are multiples of this many metres, so 1 leaves them exact.
pub type Rounding = Int where 1 <= it <= 100, "must be whole metres, from 1 to 100"

// The figure is the nearest multiple, and a half goes up.
pub spec fn is_rounded(figure: Int, metres: Int, rounding: Rounding) -> Bool {
  figure % rounding == 0 and -rounding < 2 * (figure - metres) <= rounding
}

pub fn round_off(metres: Int, rounding: Rounding) -> Int {
  claim is_rounded(result, metres, rounding)
  claim if rounding == 1 { result == metres }

  (metres + rounding / 2).floor_div(rounding) * rounding
}

expect round_off(each(175, 180, 184), 10) == 180 and round_off(185, 10) == 190
expect round_off(187, 25) == 175 and round_off(188, 25) == 200
