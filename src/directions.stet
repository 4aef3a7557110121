// What a direction says of its leg. Where its words are is in reader.Spans, and whether they
// survive a detour is in ties.Ties.
import ./cues { Count, Cue }
import ./distances { Distance }
import ./geometry { Compass, Side }
import ./streets { Named, StreetId, StreetMap }

// A street that's passed on the way to a turn. One that isn't sure may come after the turn instead.
pub data Passed { street: StreetId, is_sure: Bool = true }

// "At the end of High Street" names the street, and "at the end" doesn't.
pub data StreetEnd { street: StreetId? }

pub data Direction {
  // How the walker sets off.
  cue: Cue,
  says_back: Bool = false,  // "Walk back along" may mean turning round, but "continue" never does.
  turns_round: Bool = false,  // It was found to mean "turn back". See side_trips.stet.
  bearings: List<Compass> = [],  // Each compass point that says which way the leg goes.

  // Where the leg begins.
  approach: Distance? = none,  // "After 50 m, turn left" gives the length of the leg before.
  count: Count? = none,  // "Take the second left", or "At the second junction".
  beyond: List<Passed> = [],  // "Pass Mill Lane and turn left" begins beyond that street.
  begins_at_street_end: StreetEnd? = none,  // It begins "at the end" of the street before.
  landmarks: List<Named> = [],  // "At the Old Mill, turn left off High Street" has two.
  opens_with_spot: Bool = false,  // Such as "At the pump", which needn't be on the map.

  // The street that it follows.
  street: StreetId? = none,
  street_side: Side? = none,  // A turn that comes after the name, as in "Follow Dyers Row left".
  calls_street_it: Bool = false,  // As in "Follow it south", which stays on the walker's street.
  unknown_street: Text? = none,  // This looks like a street's name, but isn't on the map.

  // Where it ends.
  distance: Distance? = none,
  destination: Named? = none,
  is_stop_inferred: Bool = false,    // Any distance or destination comes from a description.
  goes_to_street_end: Bool = false,  // It says "to the end" of its own street.
  passes: List<Passed> = [],         // "Walk past Mill Lane", if the sentence goes on to a turn.
}

pub fn Direction.has_distance_or_destination(self) -> Bool {
  @distance is not none or @destination is not none
}

// Whether a walker can tell where to stop without the next direction. "To the end" is enough for
// that, though more words about the same leg may still follow it.
pub fn Direction.says_where_to_stop(self) -> Bool {
  @has_distance_or_destination() or @goes_to_street_end
}

// Whether it leaves the walker to find which turning it means.
pub fn Direction.is_unnamed_turn(self) -> Bool {
  @street is none and (@cue.is_turn() or @cue is :compass(_))
}

// A leg's length can be given by the leg itself, or by the next, as in "After 50 m, turn left".
pub fn Direction.distance_before(self, next: Direction?) -> Distance? {
  @distance else next?.approach
}

// Whether it names anything that can be traced.
pub fn Direction.has_way(self) -> Bool { @street is not none or @says_where_to_stop() }

// Whether it says enough to be a whole leg.
pub fn Direction.can_be_traced(self) -> Bool { @has_way() or @names_its_start() }

// Whether it says where it begins by something on the map.
fn Direction.names_its_start(self) -> Bool {
  not @landmarks.is_empty() or not @beyond.is_empty() or @begins_at_street_end is not none
}

// Whether it takes the map to tell if it means "turn back".
pub fn Direction.may_turn_round(self) -> Bool {
  not @cue.is_turn() and @unknown_street is none and (@says_back or @cue is :compass(_))
}

pub fn Direction.meant_cue(self) -> Cue {
  if @turns_round { :side(:behind) } else { @cue }
}

// The compass points that the cue doesn't stand for, as in "Turn left and walk north".
pub fn Direction.further_bearings(self) -> List<Compass> {
  @bearings.filter(compass => @cue != :compass(compass))
}

// Whether it names its own start. A spot that isn't on the map only matters to a distance.
pub fn Direction.says_where_it_begins(self) -> Bool {
  @names_its_start() or (@opens_with_spot and @distance is not none)
}

// Whether `later` only says more about this leg, as "follow it for 50 m" does after a turn.
pub fn Direction.is_continued_by(self, map: StreetMap, later: Direction) -> Bool {
  if later.meant_cue().is_turn() or later.approach is not none { return false }
  same_street = @street is none or later.street is none or @street == later.street

  // After "to the end", only words that are about the same street can still describe it.
  is_over = @has_distance_or_destination()
    or (@goes_to_street_end and later.street is none and not later.calls_street_it)
  not later.has_way() or (same_street and not is_over and not @is_left_by(map, later))
}

// "Head north" leaves a street that nowhere runs that way.
fn Direction.is_left_by(self, map: StreetMap, later: Direction) -> Bool {
  (some(street), none, :compass(compass)) = (@street, later.street, later.cue) else return false
  not later.calls_street_it
    and not map.blocks_of(street).any(move => compass.is_near(map.heading(move)))
}

// Whether `later`, in a sentence of its own, describes the rest of this leg, in whichever step.
pub fn Direction.goes_on_with(self, map: StreetMap, later: Direction) -> Bool {
  not later.says_where_it_begins() and @is_continued_by(map, later)
}

// Takes in what a later part of the same leg says.
pub fn Direction.add(edit self, later: Direction) {
  @bearings.extend(later.bearings)
  @street = @street else later.street
  @distance = @distance else later.distance
  @destination = @destination else later.destination
  @goes_to_street_end = @goes_to_street_end or later.goes_to_street_end
  @passes.extend(later.passes)
}
