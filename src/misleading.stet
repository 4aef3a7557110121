// Judges whether a round figure could send a walker wrong, so that its leg has to stay exact.
import ./departures
import ./directions { Direction }
import ./penalties
import ./rounding { Rounding, round_off }
import ./streets { Move, StreetMap }

// Whether rounding the leg along `moves` could lead a walker to another corner, from which
// the next direction can be followed too. That's one as near to the figure, or one that fits it on
// another arm of the street. The walker can't look further ahead than that.
pub fn could_mislead(
  map: StreetMap,
  leg: Direction,
  next: Direction?,
  arrival: Move?,
  moves: [Move],
  rounding: Rounding,
) -> Bool {
  (own_first, own_last) = (moves[0], moves[moves.size - 1])
  figure = round_off(streets.length(moves), rounding)
  error = (figure - streets.length(moves)).abs()
  exits = departures.find(map, leg, own_first.from, arrival)
  (_, own_penalty) = exits.first_where(((exit, _)) => exit == own_first) else return true
  own_onward = departures.onward_penalty(map, next, own_last) else return true
  for (first, penalty) in exits {
    if penalty > own_penalty { continue }
    var walked = 0
    for last in streets.follow(map, first) {
      walked += last.metres
      is_rival = if first == own_first {
        last != own_last and (figure - walked).abs() <= error
      } else {
        penalties.for_figure(figure, rounding, walked) is not none
      }

      if not is_rival or (leg.destination is some(named) and not map.is_at(last.to, named)) {
        continue
      }

      onward = departures.onward_penalty(map, next, last) else continue

      // Only a landmark in the next direction would tell the walker that this is the wrong corner.
      if onward - own_onward < penalties.landmark_gap { return true }
    }
  }

  false
}
