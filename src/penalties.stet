// How badly a way of walking fits a direction. Penalties are on the scale of a metre's error in a
// distance, and none means that it doesn't fit at all.
import ./rounding { Rounding, round_off }

// A leg begins away from a landmark that its direction names. This outweighs all of the others.
pub const wrong_landmark = 1000

// Two penalties differ by this much only if one has a wrong landmark more than the other. It's half
// of one, since the small penalties can make up some of the difference, either way.
pub const landmark_gap = wrong_landmark / 2

// For each turning by which a count is out.
pub const wrong_count = 5

// The turn or the compass point only roughly fits.
pub const loose_turn = 2

// The walker turns into a street that's named, with no word of a turn.
pub const unsaid_turn = 2

// The walker leaves their street by going straight ahead, with no word of that.
pub const unsaid_straight_on = 1

// The walker carries on along their street, though the direction says "back".
pub const unheeded_back = 1

// An author may be out by a fifth, or by 15 m.
pub fn for_distance(stated: Int, walked: Int) -> Int? {
  error = (stated - walked).abs()
  if error <= 15 or 5 * error <= walked { error } else { none }
}

// A figure that was rounded may be further out, if it's what the length rounds to.
pub fn for_figure(figure: Int, rounding: Rounding, walked: Int) -> Int? {
  if round_off(walked, rounding) == figure {
    (figure - walked).abs()
  } else {
    for_distance(figure, walked)
  }
}
