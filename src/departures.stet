// The ways out of a corner that a direction allows, and how badly each of them fits.
import ./directions { Direction }
import ./penalties
import ./streets { CornerId, Move, StreetMap, is_block }

// The penalty for leaving by `exit`, or none if the direction rules that out.
fn turn_penalty(map: StreetMap, direction: Direction, arrival: Move?, exit: Move) -> Int? {
  if direction.street is some(street) and exit.street != street { return none }
  heading = map.heading(exit)
  cue = direction.meant_cue()
  if cue is :compass(compass) {
    if not compass.fits(heading) { return none }
    if direction.calls_street_it and arrival is some(last) and last.street != exit.street {
      return none
    }

    return if heading.compass() == compass { 0 } else { penalties.loose_turn }
  }

  // At the start, nothing says which way the walker faces.
  arriving = arrival else return 0
  is_onward = map.onward(arriving) == exit
  side = map.turn(arriving, exit).side
  if cue is :side(said) {
    if side == said { return 0 }
    fits = said.fits(map.heading(arriving), heading) or (said == :ahead and is_onward)
    return if fits { penalties.loose_turn } else { none }
  }

  if exit.undoes(arriving) {
    return if direction.says_back { 0 } else { none }
  }

  if direction.goes_to_street_end and direction.calls_street_it and exit.street != arriving.street {
    return none
  }

  if is_onward {
    return if direction.says_back { penalties.unheeded_back } else { 0 }
  }

  if direction.street_side is some(said) and not said.fits(map.heading(arriving), heading) {
    return none
  }

  if side == :ahead { return penalties.unsaid_straight_on }
  if direction.street is not none { penalties.unsaid_turn } else { none }
}

pub fn landmark_penalty(map: StreetMap, direction: Direction, corner: CornerId) -> Int {
  direction.landmarks.count(named => not map.is_at(corner, named)) * penalties.wrong_landmark
}

// Whether the cue allows `exit`, though nobody who was looking out for it would stop there.
pub fn is_strained(map: StreetMap, direction: Direction, arrival: Move, exit: Move) -> Bool {
  match direction.meant_cue() {
    :compass(compass) => not compass.is_near(map.heading(exit))
    :side(:left | :right) => map.turn(arrival, exit) == :straight and map.onward(arrival) == exit
    :side(:behind) => not exit.undoes(arrival)
    :side(:ahead) | :back | :onward => false
  }
}

pub fn find(
  map: StreetMap,
  direction: Direction,
  corner: CornerId,
  arrival: Move?,
) -> List<(Move, Int)> {
  claim every departure in result { is_block(map, departure.0) }

  // With no leg before it, nothing would lead past a street that's further on.
  if arrival is none and direction.is_unnamed_turn() and direction.beyond.any(passed => {
    passed.is_sure and not map.is_at(corner, :street(passed.street))
  }) {
    return []
  }

  misplaced = landmark_penalty(map, direction, corner)
  map.corners[corner].exits.filter_map(exit => {
    (exit, try turn_penalty(map, direction, arrival, exit) + misplaced)
  })
}

// The penalty for setting out on the next leg after this block, or none if that can't be done.
pub fn onward_penalty(map: StreetMap, next: Direction?, last: Move) -> Int? {
  find(map, next else return 0, last.to, last).map(((_, penalty)) => penalty).min()
}
