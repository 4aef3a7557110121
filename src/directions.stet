// Reads what a direction says.
import ./asides { Role }
import ./bearings
import ./cues { Count, Cue, Phrase }
import ./distances { Distance }
import ./geometry { Compass, Side }
import ./sentences { Token, token_before }
import ./streets { Named, StreetId, StreetMap }
import ./turnings
import ./words { Span }

// A street that's passed on the way to a turn. One that isn't sure may come after the turn instead.
pub data Passed { street: StreetId, is_sure: Bool = true }

// "At the end of High Street" names the street, and "at the end" doesn't.
pub data StreetEnd { street: StreetId? }

pub data Direction {
  cue: Cue,
  phrase: Span,        // The words of the cue.
  link: Span? = none,  // The "into" or the like, if no other words part the cue from the street.
  count: Count?,
  count_words: Span? = none,  // The "At the second junction, ", if it can be cut out cleanly.
  says_back: Bool,  // "Walk back along" may mean turning round, but "continue along" never does.
  turns_round: Bool = false,  // It was found to mean "turn back". See side_trips.stet.
  bearings: List<Compass> = [],  // Each compass point that says which way the leg goes.
  street: StreetId? = none,
  calls_street_it: Bool = false,  // As in "Follow it south", which stays on the walker's street.
  street_side: Side? = none,  // A turn that comes after the name, as in "Follow Dyers Row left".
  distance: Distance? = none,
  destination: Named? = none,
  goes_to_street_end: Bool = false,  // It says "to the end" of its own street.
  begins_at_street_end: StreetEnd? = none,  // It begins "at the end" of the street before.
  beyond: List<Passed> = [],  // "Pass Mill Lane and turn left" begins beyond that street.
  passes: List<Passed> = [],  // "Walk past Mill Lane", if the sentence goes on to a turn.
  is_stop_inferred: Bool = false,  // Any distance or destination comes from a description.
  landmarks: List<Named> = [],  // "At the Old Mill, turn left off High Street" has two.
  opens_with_spot: Bool = false,  // Such as "At the pump", which needn't be on the map.
  approach: Distance? = none,  // "After 50 m, turn left" gives the length of the leg before.
  approach_words: Span? = none,  // The "After 50 m, ", if it can be cut out cleanly.
  unknown_street: Text? = none,  // This looks like a street's name, but isn't on the map.
  destination_words: Span? = none,  // The "to the Quay", if it follows a space.
}

pub fn Direction.has_distance_or_destination(self) -> Bool {
  @distance is not none or @destination is not none
}

// Whether a walker can tell where to stop without the next direction. "To the end" is enough for
// that, though more words about the same leg may still follow it.
pub fn Direction.says_where_to_stop(self) -> Bool {
  @has_distance_or_destination() or @goes_to_street_end
}

// Whether it leaves the walker to find which turning it means.
pub fn Direction.is_unnamed_turn(self) -> Bool {
  @street is none and (@cue.is_turn() or @cue is :compass(_))
}

// A leg's length can be given by the leg itself, or by the next, as in "After 50 m, turn left".
pub fn Direction.distance_before(self, next: Direction?) -> Distance? {
  @distance else next?.approach
}

// Whether it names anything that can be traced.
pub fn Direction.has_way(self) -> Bool { @street is not none or @says_where_to_stop() }

// Whether it says enough to be a whole leg.
pub fn Direction.can_be_traced(self) -> Bool { @has_way() or @names_its_start() }

// Whether it says where it begins by something on the map.
fn Direction.names_its_start(self) -> Bool {
  not @landmarks.is_empty() or not @beyond.is_empty() or @begins_at_street_end is not none
}

// Whether it takes the map to tell if it means "turn back".
pub fn Direction.may_turn_round(self) -> Bool {
  not @cue.is_turn() and @unknown_street is none and (@says_back or @cue is :compass(_))
}

pub fn Direction.meant_cue(self) -> Cue {
  if @turns_round { :side(:behind) } else { @cue }
}

// The compass points that the cue doesn't stand for, as in "Turn left and walk north".
pub fn Direction.further_bearings(self) -> List<Compass> {
  @bearings.filter(compass => @cue != :compass(compass))
}

// Whether it names its own start. A spot that isn't on the map only matters to a distance.
pub fn Direction.says_where_it_begins(self) -> Bool {
  @names_its_start() or (@opens_with_spot and @distance is not none)
}

// Whether `later` only says more about this leg, as "follow it for 50 m" does after a turn.
pub fn Direction.is_continued_by(self, map: StreetMap, later: Direction) -> Bool {
  if later.meant_cue().is_turn() or later.approach is not none { return false }
  same_street = @street is none or later.street is none or @street == later.street

  // After "to the end", only words that are about the same street can still describe it.
  is_over = @has_distance_or_destination()
    or (@goes_to_street_end and later.street is none and not later.calls_street_it)
  not later.has_way() or (same_street and not is_over and not @is_left_by(map, later))
}

// "Head north" leaves a street that nowhere runs that way.
fn Direction.is_left_by(self, map: StreetMap, later: Direction) -> Bool {
  (some(street), none, :compass(compass)) = (@street, later.street, later.cue) else return false
  not later.calls_street_it
    and not map.blocks_of(street).any(move => compass.is_near(map.heading(move)))
}

// Whether `later`, in a sentence of its own, describes the rest of this leg, in whichever step.
pub fn Direction.goes_on_with(self, map: StreetMap, later: Direction) -> Bool {
  not later.says_where_it_begins() and @is_continued_by(map, later)
}

// Takes in what a later part of the same leg says.
pub fn Direction.add(edit self, later: Direction) {
  @bearings.extend(later.bearings)
  @street = @street else later.street
  @distance = @distance else later.distance
  @destination = @destination else later.destination
  @goes_to_street_end = @goes_to_street_end or later.goes_to_street_end
  @passes.extend(later.passes)
}

// The word that governs the token at `at`, such as "to" in "to the junction with Mill Lane".
fn governor(tokens: [Token], at: Int) -> Str {
  for before in reverse 0..at {
    if tokens[before].is_one_of("the junction corner with of about roughly around") { continue }
    follows = token_before(tokens, before)
    if tokens[before].word == "to" and follows.is_one_of("home next close dedicated parallel") {
      return ""
    }

    if tokens[before].word == "as" and follows.word != "far" { return "" }
    if tokens[before].word == "at" and follows.is_one_of("finish end arrive") { return "to" }
    return tokens[before].word
  }

  ""
}

// Whether the name at `at` of its tokens is worded as a place to set out from.
pub fn Direction.is_from(self, tokens: [Token], at: Int) -> Bool {
  tokens[at].span.start < @phrase.start
    or "at by off from opposite outside after beside leaving".words().has(governor(tokens, at))
}

// Finds the leg's length, and not the height of a tower that it passes.
pub fn leg_distance(tokens: [Token]) -> Distance? { distance_among(tokens, _ => true) }

// Whether the figure at `at` is worded as how far to go, as in "for 90 m", "(90 m)", "walk 90 m"
// or "follow Mill Lane north about 90 m".
fn is_announced(tokens: [Token], at: Int) -> Bool {
  if tokens[at].gap.has('(') or governor(tokens, at) is "for" | "after" { return true }
  for before in reverse 0..at {
    if tokens[before + 1].opens_phrase() { break }
    token = tokens[before]
    if token.is_one_of("for follow climb descend return {cues.moving_verbs}") { return true }
    is_way = token.name() is some(:street(_))
      or token.is_one_of("it the along up down on straight ahead back due uphill downhill")
      or cues.compass_at(tokens, before) is not none
    if not is_way and not token.is_one_of("{cues.hedges} another a further") { break }
  }

  false
}

fn distance_among(tokens: [Token], counts: fn(Int) -> Bool) -> Distance? {
  var found = List<(Bool, Distance)>()
  for at, token in tokens {
    distance = token.distance() else continue
    if asides.is_size(tokens, at) or not counts(at) { continue }
    found.push((is_announced(tokens, at), distance))
  }

  found.min_by(((is_sure, distance)) => (not is_sure, not distance.is_exact))?.1
}

// The capitalized words after "into" or the like, if they aren't a name on the map.
fn unknown_street(text: Str, tokens: [Token]) -> Text? {
  for at, token in tokens {
    if token.meaning is not :word or not token.is_capitalized(text) { continue }
    if governor(tokens, at) is not "into" | "onto" | "along" | "down" | "up" | "follow" { continue }
    size = tokens[at..].find_where(next => not next.is_capitalized(text)) else tokens.size - at
    return text[token.span.start..tokens[at + size - 1].span.end]
  }

  none
}

fn destination_words(tokens: [Token], name: Int) -> Span? {
  before = try tokens[..name].last_where(token => token.word != "the")
  if before.word != "to" or not before.gap.ends_with(" ") { return none }
  Span { start: before.span.start, end: tokens[name].span.end }
}

// `lead` has the words before the cue. "From here" and "after the turn" name no new spot.
fn opens_with_spot(lead: [Token]) -> Bool {
  [link, article, noun, ..] = lead.filter(
    token => not token.is_one_of("{cues.connectives} just when once you")
  )[..] else return false
  link.is_one_of("at after from by opposite outside reach")
    and article.is_one_of("the a")
    and not noun.is_one_of("turn turning")
}

// Reads "left" or "on your right" after a street's name, but not "right to the end".
fn street_side(after: [Token]) -> Side? {
  at = if after is [link, article, ..]
      and link.is_one_of("to on")
      and article.is_one_of("the your") {
    2
  } else {
    0
  }

  side = try cues.side_at(after, at)
  if after[0].gap.trim() is not "" | "," | "(" { return none }
  next = after.get(at + 1) else return side
  may_mean_all_the_way = side == :right and at == 0
  is_turn = next.follows_pause()
    or next.is_one_of("for and then")
    or (next.is_one_of("to as until till past") and not may_mean_all_the_way)
  if is_turn { side } else { none }
}

// The words that can be corrected in place.
pub fn Direction.correctable(self) -> List<Span> {
  [some(@phrase), @approach_words, @count_words, @destination_words, @distance?.number].filter_map(
    span => span
  )
}

// Where the figure is in "turn left after 50 m" or "turn left into Mill Lane after 50 m". In "turn
// left, and after 50 m you reach the mill", it's counted from the turn.
fn late_approach(tokens: [Token], at: Int, phrase: Phrase) -> Int? {
  if phrase.cue is not :side(:left | :right) { return none }
  first = at + phrase.size
  figure = first + try tokens[first..].find_where(token => token.distance() is not none)
  if governor(tokens, figure) != "after" { return none }

  has_break = tokens[first..figure].any(token => {
    token.opens_phrase()
      or token.is_one_of("and then to reaching past passing")
      or token.name() is some(:place(_))
  })

  comes_before_street = tokens[first].word == "after"
    and tokens.get(figure + 1)?.is_one_of(cues.street_prepositions) == true
  if comes_before_street or not has_break { figure } else { none }
}

// Whether the street at `at` is only passed or crossed. `passed` has those that are said to be.
fn is_passed(tokens: [Token], at: Int, role: Role, cue: Cue, passed: [Int]) -> Bool {
  word = governor(tokens, at)
  if role == :beside or word is "past" | "passing" | "towards" | "toward" | "crossing" {
    return true
  }

  if word is "across" | "over" { return not cue.is_turn() }
  (not cue.is_turn() and role == :passing) or passed.has(at)
}

fn streets_at(tokens: [Token], positions: [Int], is_sure: Bool = true) -> List<Passed> {
  positions.map(at => {
    some(:street(street)) = tokens[at].name() else panic("only streets are found as passed")
    Passed { street, is_sure }
  })
}

// The end of a street where the direction with its cue at `at` begins.
fn opening_end(tokens: [Token], at: Int, phrase: Phrase) -> turnings.End? {
  turnings.ends(tokens, "at reach reaching from").first_where(end => {
    end.last < at or (end.link == at + phrase.size and tokens[end.link].word == "at")
  })
}

// Adds what says which turning is meant, for the cue at `at`.
fn Direction.find_turning(edit self, tokens: [Token], at: Int, phrase: Phrase) {
  @begins_at_street_end =
    opening_end(tokens, at, phrase).map(end => StreetEnd { street: end.street })
  @beyond = streets_at(tokens, turnings.passed(tokens[..at]))
  if phrase.cue.is_turn() {
    (positions, is_sure) = turnings.passed_before(tokens, at + phrase.size)
    @beyond.extend(streets_at(tokens, positions, is_sure or @count is not none))
  }

  if @is_unnamed_turn() {
    @landmarks =
      @landmarks.filter(named => not @beyond.any(passed => named == :street(passed.street)))
  }
}

// Adds a count that isn't part of the cue at `at`.
fn Direction.find_count(edit self, text: Str, tokens: [Token], at: Int, phrase: Phrase) {
  (link, said) = turnings.count(tokens, at, phrase) else return
  @count = said.count
  (start, end, is_whole) = if link < at {
    (tokens[link].span.start, @phrase.start, tokens[link].word == "at" and said.end == at)
  } else {
    (tokens[link - 1].span.end, tokens[said.end - 1].span.end, said.stands_alone)
  }

  if is_whole and text[start..end].find_in(ascii_set("[]()*_")) is none {
    @count_words = Span { start, end }
  }
}

// The streets that the leg with its cue at `at` passes once it has begun. A view isn't passed.
pub fn passed_on_leg(tokens: [Token], at: Int, phrase: Phrase) -> List<Passed> {
  cue_end = at + phrase.size
  (before, roles) = (turnings.passed_before(tokens, cue_end).0, asides.roles(tokens, at))
  positions = turnings.passed(tokens, cue_end).filter(street => {
    is_view = roles[street].describes() and governor(tokens, street) is "across" | "over"
    not is_view and not (phrase.cue.is_turn() and before.has(street))
  })

  streets_at(tokens, positions)
}

// `tokens` run from the cue to the street's name. With no word to link them, this is the place for
// one: the end of the cue, and any comma there.
fn link_span(tokens: [Token], cue: Span) -> Span {
  size = tokens.find_where(token => token.word is "the" | "") else panic("they end with a name")
  if size > 0 {
    return Span { start: tokens[0].span.start, end: tokens[size - 1].span.end }
  }

  Span { start: cue.end, end: cue.end + if tokens[0].gap.starts_with(",") { 1 } else { 0 } }
}

// Adds the street, the distance and the destination that come after the cue at `at`.
fn Direction.with_way(
  self,
  tokens: [Token],
  at: Int,
  phrase: Phrase,
  heeds_descriptions: Bool,
) -> Direction {
  var direction = copy self
  (roles, late) = (asides.roles(tokens, at), late_approach(tokens, at, phrase))
  if late is some(figure) {
    direction.approach = @approach else tokens[figure].distance()
  }

  direction.distance = distance_among(tokens, position => {
    position >= at
      and late != position
      and (heeds_descriptions or not roles[position].describes())
      and not (roles[position] == :passing and governor(tokens, position) == "after")
  })

  cue_end = at + phrase.size
  passed = turnings.passed(tokens, cue_end) + turnings.passed_before(tokens, cue_end).0
  for position in at..tokens.size {
    named = tokens[position].name() else continue
    if roles[position].describes() and not heeds_descriptions { continue }
    word = governor(tokens, position)
    is_goal = word is "to" | "until" | "till" | "as" | "reach" | "meet" | "meets"
    link = tokens[cue_end..position]
    is_linked = link.all(token => token.is_one_of("on in to into onto the"))

    // "Turn left on to Mill Lane" takes the street, but "walk on to Mill Lane" stops there.
    is_turned_to = is_linked and phrase.cue is :side(:left | :right)

    is_landmark = word is "at" | "off" | "from" or opening_end(tokens, at, phrase)?.last == position
    if is_landmark and not passed.has(position) and direction.street is none {
      direction.landmarks.push(named)
    } else if named is :street(street)
        and direction.street is none
        and (heeds_descriptions or roles[position] == :order)
        and not is_passed(tokens, position, roles[position], phrase.cue, passed)
        and (not is_goal or is_turned_to) {
      direction.street = street
      if phrase.cue is not :side(_) { direction.street_side = street_side(tokens[position + 1..]) }
      if is_linked {
        direction.link = link_span(tokens[cue_end..=position], @phrase)
      }
    } else if is_goal {
      direction.destination = named
      direction.destination_words = destination_words(tokens, position)
    }
  }

  direction.goes_to_street_end = turnings.ends(tokens, "to until till as reach").any(end => {
    end.link > at
      and roles[end.link] == :order
      and (end.street is none or end.street == direction.street)
  })

  direction
}

// Reads one clause, whose cue is at `at`. One that runs on from another has no cue of its own.
pub fn read(text: Str, tokens: [Token], at: Int, phrase: Phrase, is_run_on: Bool) -> Direction {
  var direction = Direction {
    cue: phrase.cue,
    phrase: Span { start: tokens[at].span.start, end: tokens[at + phrase.size - 1].span.end },
    count: phrase.count,
    says_back: tokens[at..].any(token => token.is_one_of("back return")),
    landmarks: tokens[..at].filter_map(token => token.name()),
    opens_with_spot: opens_with_spot(tokens[..at]),
    approach: leg_distance(tokens[..at]),
  }

  direction.find_count(text, tokens, at, phrase)

  if at > 0 and tokens[0].word == "after" and tokens[at - 1].distance() is not none {
    direction.approach_words = Span { start: tokens[0].span.start, end: direction.phrase.start }
  }

  // A description only gives a street or an end if the order has none.
  described = direction.with_way(tokens, at, phrase, heeds_descriptions: true)
  direction = direction.with_way(tokens, at, phrase, heeds_descriptions: false)
  if direction.street is none {
    (direction.street, direction.street_side) = (described.street, described.street_side)
  }

  if not direction.says_where_to_stop() {
    (direction.distance, direction.destination) = (described.distance, described.destination)
    (direction.destination_words, direction.is_stop_inferred) = (described.destination_words, true)
  }

  if direction.street is none {
    direction.unknown_street = unknown_street(text, tokens[at..])
    object = tokens[at + phrase.size..].first_where(token => token.word != "along")
    direction.calls_street_it = object?.word == "it"
  }

  direction.bearings = bearings.mentions(direction, tokens)
    .filter(mention => mention.is_bearing)
    .map(mention => mention.compass)

  // "Follow Mill Lane south" is "Head south along Mill Lane".
  if phrase.cue == :onward and not is_run_on and direction.bearings.first() is some(compass) {
    direction.cue = :compass(compass)
  }

  direction.find_turning(tokens, at, phrase)
  direction
}
