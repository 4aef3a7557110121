// Reads what one clause of a direction says, and notes where its words are.
import ./asides { Role }
import ./bearings
import ./cues { Cue, Phrase }
import ./directions { Direction, Passed, StreetEnd }
import ./distances { Distance }
import ./geometry { Side }
import ./hedges
import ./sentences { Token, token_before }
import ./streets { Named, StreetId }
import ./turnings
import ./words { Span }

// Where the words are that a detour may correct. A distance has its own spans.
pub data Spans {
  cue: Span,
  link: Span?,         // The "into" or the like, if no other words part the cue from the street.
  approach: Span?,     // The "After 50 m, ", if it can be cut out cleanly.
  count: Span?,        // And likewise the "At the second junction, ". A count in the cue has none.
  destination: Span?,  // The "to the Quay", if it follows a space.
}

const fillers = "the junction corner with of {hedges.after_preposition}"

// The word that governs the token at `at`, such as "to" in "to the junction with Mill Lane".
fn governor(tokens: [Token], at: Int) -> Str {
  for before in reverse 0..at {
    if tokens[before].is_one_of(fillers) { continue }
    follows = token_before(tokens, before)
    if tokens[before].word == "to" and follows.is_one_of("home next close dedicated parallel") {
      return ""
    }

    if tokens[before].word == "as" and follows.word != "far" { return "" }
    if tokens[before].word == "at" and follows.is_one_of("finish end arrive") { return "to" }
    return tokens[before].word
  }

  ""
}

// Whether the name at `at` of a direction's tokens is worded as a place to set out from.
pub fn is_origin(tokens: [Token], at: Int, cue: Span) -> Bool {
  tokens[at].span.start < cue.start
    or "at by off from opposite outside after beside leaving".words().has(governor(tokens, at))
}

// Finds the leg's length, and not the height of a tower that it passes.
pub fn leg_distance(tokens: [Token]) -> Distance? { distance_among(tokens, _ => true) }

// Whether the figure at `at` is worded as how far to go, as in "for 90 m", "(90 m)", "walk 90 m"
// or "follow Mill Lane north about 90 m".
fn is_announced(tokens: [Token], at: Int) -> Bool {
  if tokens[at].gap.has('(') or governor(tokens, at) is "for" | "after" { return true }
  for before in reverse 0..at {
    if tokens[before + 1].opens_phrase() { break }
    token = tokens[before]
    if token.is_one_of("for follow climb descend return {cues.moving_verbs}") { return true }
    is_way = token.name() is some(:street(_))
      or token.is_one_of("it the along up down on straight ahead back due uphill downhill")
      or cues.compass_at(tokens, before) is not none
    if not is_way and not token.is_one_of("{hedges.after_order} another a further") { break }
  }

  false
}

fn distance_among(tokens: [Token], counts: fn(Int) -> Bool) -> Distance? {
  var found = List<(Bool, Distance)>()
  for at, token in tokens {
    distance = token.distance() else continue
    if asides.is_size(tokens, at) or not counts(at) { continue }
    found.push((is_announced(tokens, at), distance))
  }

  found.min_by(((is_sure, distance)) => (not is_sure, not distance.is_exact))?.1
}

// The capitalized words after "into" or the like, if they aren't a name on the map.
fn unknown_street(text: Str, tokens: [Token]) -> Text? {
  for at, token in tokens {
    if token.meaning is not :word or not token.is_capitalized(text) { continue }
    if governor(tokens, at) is not "into" | "onto" | "along" | "down" | "up" | "follow" { continue }
    size = tokens[at..].find_where(next => not next.is_capitalized(text)) else tokens.size - at
    return text[token.span.start..tokens[at + size - 1].span.end]
  }

  none
}

fn destination_words(tokens: [Token], name: Int) -> Span? {
  before = try tokens[..name].last_where(token => token.word != "the")
  if before.word != "to" or not before.gap.ends_with(" ") { return none }
  Span { start: before.span.start, end: tokens[name].span.end }
}

// `lead` has the words before the cue. "From here" and "after the turn" name no new spot.
fn opens_with_spot(lead: [Token]) -> Bool {
  [link, article, noun, ..] = lead.filter(
    token => not token.is_one_of("{cues.connectives} just when once you")
  )[..] else return false
  link.is_one_of("at after from by opposite outside reach")
    and article.is_one_of("the a")
    and not noun.is_one_of("turn turning")
}

// Reads "left" or "on your right" after a street's name, but not "right to the end".
fn street_side(after: [Token]) -> Side? {
  at = if after is [link, article, ..]
      and link.is_one_of("to on")
      and article.is_one_of("the your") {
    2
  } else {
    0
  }

  side = try cues.side_at(after, at)
  if after[0].gap.trim() is not "" | "," | "(" { return none }
  next = after.get(at + 1) else return side
  may_mean_all_the_way = side == :right and at == 0
  is_turn = next.follows_pause()
    or next.is_one_of("for and then")
    or (next.is_one_of("to as until till past") and not may_mean_all_the_way)
  if is_turn { side } else { none }
}

// Where the figure is in "turn left after 50 m" or "turn left into Mill Lane after 50 m". In "turn
// left, and after 50 m you reach the mill", it's counted from the turn.
fn late_approach(tokens: [Token], at: Int, phrase: Phrase) -> Int? {
  if phrase.cue is not :side(:left | :right) { return none }
  first = at + phrase.size
  figure = first + try tokens[first..].find_where(token => token.distance() is not none)
  if governor(tokens, figure) != "after" { return none }

  has_break = tokens[first..figure].any(token => {
    token.opens_phrase()
      or token.is_one_of("and then to reaching past passing")
      or token.name() is some(:place(_))
  })

  comes_before_street = tokens[first].word == "after"
    and tokens.get(figure + 1)?.is_one_of(cues.street_prepositions) == true
  if comes_before_street or not has_break { figure } else { none }
}

// Whether the street at `at` is only passed or crossed. `passed` has those that are said to be.
fn is_passed(tokens: [Token], at: Int, role: Role, cue: Cue, passed: [Int]) -> Bool {
  word = governor(tokens, at)
  if role == :beside or word is "past" | "passing" | "towards" | "toward" | "crossing" {
    return true
  }

  if word is "across" | "over" { return not cue.is_turn() }
  (not cue.is_turn() and role == :passing) or passed.has(at)
}

fn streets_at(tokens: [Token], positions: [Int], is_sure: Bool = true) -> List<Passed> {
  positions.map(at => {
    some(:street(street)) = tokens[at].name() else panic("only streets are found as passed")
    Passed { street, is_sure }
  })
}

// The end of a street where the direction with its cue at `at` begins.
fn opening_end(tokens: [Token], at: Int, phrase: Phrase) -> turnings.End? {
  turnings.ends(tokens, "at reach reaching from").first_where(end => {
    end.last < at or (end.link == at + phrase.size and tokens[end.link].word == "at")
  })
}

// The streets that the leg with its cue at `at` begins beyond. A count of turnings makes that sure.
fn streets_behind(tokens: [Token], at: Int, phrase: Phrase, has_count: Bool) -> List<Passed> {
  found = streets_at(tokens, turnings.passed(tokens[..at]))
  if not phrase.cue.is_turn() { return found }
  (positions, is_sure) = turnings.passed_before(tokens, at + phrase.size)
  found + streets_at(tokens, positions, is_sure or has_count)
}

// The words of a count outside the cue at `at`, if they can be cut out cleanly.
fn count_words(text: Str, tokens: [Token], at: Int, phrase: Phrase) -> Span? {
  (link, said) = try turnings.count(tokens, at, phrase)
  (start, end, is_whole) = if link < at {
    (tokens[link].span.start, tokens[at].span.start, tokens[link].word == "at" and said.end == at)
  } else {
    (tokens[link - 1].span.end, tokens[said.end - 1].span.end, said.stands_alone)
  }

  has_marks = text[start..end].find_in(ascii_set("[]()*_")) is not none
  if is_whole and not has_marks { Span { start, end } } else { none }
}

// The words of a distance before the cue at `at`, if they can be cut out cleanly.
fn approach_words(tokens: [Token], at: Int) -> Span? {
  if at == 0 or tokens[0].word != "after" or tokens[at - 1].distance() is none { return none }
  Span { start: tokens[0].span.start, end: tokens[at].span.start }
}

// The streets that the leg with its cue at `at` passes once it has begun. A view isn't passed.
pub fn passed_on_leg(tokens: [Token], at: Int, phrase: Phrase) -> List<Passed> {
  cue_end = at + phrase.size
  (before, roles) = (turnings.passed_before(tokens, cue_end).0, asides.roles(tokens, at))
  positions = turnings.passed(tokens, cue_end).filter(street => {
    is_view = roles[street].describes() and governor(tokens, street) is "across" | "over"
    not is_view and not (phrase.cue.is_turn() and before.has(street))
  })

  streets_at(tokens, positions)
}

// `tokens` run from the cue to the street's name. With no word to link them, this is the place for
// one: the end of the cue, and any comma there.
fn link_span(tokens: [Token], cue: Span) -> Span {
  size = tokens.find_where(token => token.word is "the" | "") else panic("they end with a name")
  if size > 0 {
    return Span { start: tokens[0].span.start, end: tokens[size - 1].span.end }
  }

  Span { start: cue.end, end: cue.end + if tokens[0].gap.starts_with(",") { 1 } else { 0 } }
}

fn cue_span(tokens: [Token], at: Int, phrase: Phrase) -> Span {
  Span { start: tokens[at].span.start, end: tokens[at + phrase.size - 1].span.end }
}

// What the words after a cue say. Each field is that of a Direction, or of its Spans.
type Way {
  landmarks: List<Named> = [],
  street: StreetId? = none,
  street_side: Side? = none,
  link: Span? = none,
  distance: Distance? = none,
  destination: Named? = none,
  destination_words: Span? = none,
  goes_to_street_end: Bool = false,
}

// Reads the street, the distance and the destination that come after the cue at `at`.
fn read_way(tokens: [Token], at: Int, phrase: Phrase, heeds_descriptions: Bool) -> Way {
  var way = Way {}
  (roles, late) = (asides.roles(tokens, at), late_approach(tokens, at, phrase))
  way.distance = distance_among(tokens, position => {
    position >= at
      and late != position
      and (heeds_descriptions or not roles[position].describes())
      and not (roles[position] == :passing and governor(tokens, position) == "after")
  })

  cue_end = at + phrase.size
  passed = turnings.passed(tokens, cue_end) + turnings.passed_before(tokens, cue_end).0
  for position in at..tokens.size {
    named = tokens[position].name() else continue
    if roles[position].describes() and not heeds_descriptions { continue }
    word = governor(tokens, position)
    is_goal = word is "to" | "until" | "till" | "as" | "reach" | "meet" | "meets"
    link = tokens[cue_end..position]
    is_linked = link.all(token => token.is_one_of("on in to into onto the"))

    // "Turn left on to Mill Lane" takes the street, but "walk on to Mill Lane" stops there.
    is_turned_to = is_linked and phrase.cue is :side(:left | :right)

    is_landmark = word is "at" | "off" | "from" or opening_end(tokens, at, phrase)?.last == position
    if is_landmark and not passed.has(position) and way.street is none {
      way.landmarks.push(named)
    } else if named is :street(street)
        and way.street is none
        and (heeds_descriptions or roles[position] == :order)
        and not is_passed(tokens, position, roles[position], phrase.cue, passed)
        and (not is_goal or is_turned_to) {
      way.street = street
      if phrase.cue is not :side(_) { way.street_side = street_side(tokens[position + 1..]) }
      if is_linked {
        way.link = link_span(tokens[cue_end..=position], cue_span(tokens, at, phrase))
      }
    } else if is_goal {
      way.destination = named
      way.destination_words = destination_words(tokens, position)
    }
  }

  way.goes_to_street_end = turnings.ends(tokens, "to until till as reach").any(end => {
    end.link > at and roles[end.link] == :order and (end.street is none or end.street == way.street)
  })

  way
}

// Reads one clause, whose cue is at `at`. One that runs on from another has no cue of its own.
pub fn read(
  text: Str,
  tokens: [Token],
  at: Int,
  phrase: Phrase,
  is_run_on: Bool,
) -> (Direction, Spans) {
  // A description only gives a street or a stop if the order has none.
  ordered = read_way(tokens, at, phrase, heeds_descriptions: false)
  described = read_way(tokens, at, phrase, heeds_descriptions: true)
  is_stop_inferred =
    ordered.distance is none and ordered.destination is none and not ordered.goes_to_street_end
  along = if ordered.street is none { described } else { ordered }
  stop = if is_stop_inferred { described } else { ordered }

  count = phrase.count else turnings.count(tokens, at, phrase)?.1.count
  late = late_approach(tokens, at, phrase)
  var direction = Direction {
    cue: phrase.cue,
    says_back: tokens[at..].any(token => token.is_one_of("back return")),
    approach: leg_distance(tokens[..at])
      else if late is some(figure) { tokens[figure].distance() } else { none },
    count,
    beyond: streets_behind(tokens, at, phrase, has_count: count is not none),
    begins_at_street_end: opening_end(tokens, at, phrase)
      .map(end => StreetEnd { street: end.street }),
    landmarks: tokens[..at].filter_map(token => token.name()) + ordered.landmarks,
    opens_with_spot: opens_with_spot(tokens[..at]),
    street: along.street,
    street_side: along.street_side,
    distance: stop.distance,
    destination: stop.destination,
    is_stop_inferred,
    goes_to_street_end: ordered.goes_to_street_end,
  }

  if direction.street is none {
    direction.unknown_street = unknown_street(text, tokens[at..])
    object = tokens[at + phrase.size..].first_where(token => token.word != "along")
    direction.calls_street_it = object?.word == "it"
  }

  spans = Spans {
    cue: cue_span(tokens, at, phrase),
    link: ordered.link,
    approach: approach_words(tokens, at),
    count: count_words(text, tokens, at, phrase),
    destination: stop.destination_words,
  }

  direction.bearings = bearings.mentions(direction, spans.cue, tokens)
    .filter(mention => mention.is_bearing)
    .map(mention => mention.compass)

  // "Follow Mill Lane south" is "Head south along Mill Lane".
  if phrase.cue == :onward and not is_run_on and direction.bearings.first() is some(compass) {
    direction.cue = :compass(compass)
  }

  // A turn that comes beyond a street isn't at it.
  if direction.is_unnamed_turn() {
    direction.landmarks = direction.landmarks.filter(
      named => not direction.beyond.any(passed => named == :street(passed.street))
    )
  }

  (direction, spans)
}
