// The phrases that set a walker moving: "turn left", "head north", "follow" and so on.
import ./geometry { Compass, Side }
import ./hedges
import ./sentences { Token }

// `onward` doesn't say which way, as in "follow High Street". `back` is "walk back" or "return",
// which may mean turning round, or only going homeward.
pub type Cue = side(Side) | compass(Compass) | back | onward

// Which turning to take, such as 2 for "the second left". Junctions are counted on either side.
pub data Count { number: Int, is_of_junctions: Bool = false }

pub data Phrase {
  cue: Cue,
  size: Int,  // In tokens.
  count: Count? = none,
  is_tentative: Bool = false,  // It's only taken for a direction if it turns the walker round.
}

// Whether the walker is told to leave the way that they were going.
pub fn Cue.is_turn(self) -> Bool { self is :side(:left | :right | :behind) }

pub const moving_verbs = "go continue keep carry walk head proceed stroll"
pub const street_prepositions = "into onto along down up on through"
pub const connectives = "and then now finally"

fn has(tokens: [Token], at: Int, choices: Str) -> Bool {
  tokens.get(at) is some(token) and token.is_one_of(choices)
}

// The position of the first token from `at` on that isn't one of these words.
pub fn skip(tokens: [Token], at: Int, choices: Str) -> Int {
  var next = at
  while has(tokens, next, choices) { next += 1 }
  next
}

fn is_street(tokens: [Token], at: Int) -> Bool {
  tokens.get(skip(tokens, at, "the"))?.name() is some(:street(_))
}

// "Take leafy Mill Lane", but not "Take in Mill Lane" or "Take care, Mill Lane is busy".
fn takes_described_street(tokens: [Token]) -> Bool {
  at = skip(tokens, 1, "the")
  has(tokens, 0, "take join enter")
    and not has(tokens, at, "in a an care note")
    and tokens.get(at + 1) is some(name)
    and name.name() is some(:street(_))
    and not name.follows_pause()
}

pub fn side_at(tokens: [Token], at: Int) -> Side? {
  if has(tokens, at, "left") { :left } else if has(tokens, at, "right") { :right } else { none }
}

const ordinals = "first second third fourth fifth sixth seventh eighth ninth tenth eleventh "
  + "twelfth thirteenth fourteenth fifteenth sixteenth seventeenth eighteenth nineteenth"

const tens = "twent thirt fort fift sixt sevent eight ninet"

// The number in "next", "second", "twenty-first" or "21st", and the position after it.
pub fn ordinal_at(tokens: [Token], at: Int) -> (Int, Int)? {
  word = (try tokens.get(at)).word
  if word == "next" { return (1, at + 1) }
  if ordinals.words().list().find(word) is some(index) { return (index + 1, at + 1) }
  if has(tokens, at + 1, "st nd rd th") { return (Int(try u32.of(try word.to_int())), at + 2) }

  stem = try (word.strip_suffix("ieth") else word.strip_suffix("y"))
  round = 20 + 10 * try tens.words().list().find(stem)
  if word.ends_with("ieth") { return (round, at + 1) }
  (round + 1 + try ordinals.words().list().find((try tokens.get(at + 1)).word), at + 2)
}

pub const junctions = "junction crossroads intersection corner"
pub const side_streets = "turning turn street road lane left right"

// "The second junction" or "the next street on the left", which stops at `end`. Unless it stands
// alone, the words after it would make no sense without it.
pub data CountWords { count: Count, end: Int, stands_alone: Bool }

// The count whose "the" is at `at`. "The second junction with Mill Lane" counts something else.
pub fn count_at(tokens: [Token], at: Int) -> CountWords? {
  if not has(tokens, at, "the") { return none }
  (number, noun) = try ordinal_at(tokens, at + 1)
  if not has(tokens, noun, "{junctions} {side_streets}") or has(tokens, noun + 1, "with of") {
    return none
  }

  has_side = has(tokens, noun + 1, "on to") and side_at(tokens, noun + 3) is not none
  end = if has_side { skip(tokens, noun + 4, "hand side") } else { noun + 1 }
  stands_alone = tokens.get(end).map(next => {
    next.follows_pause() or next.is_one_of("and then for as until {street_prepositions}")
  }) else true

  count = Count { number, is_of_junctions: has(tokens, noun, junctions) and not has_side }
  CountWords { count, end, stands_alone }
}

// "turn sharp left", "take the second street on the right", or just "left into Mill Lane".
fn left_or_right(tokens: [Token]) -> Phrase? {
  if side_at(tokens, 0) is some(side)
      and has(tokens, 1, street_prepositions)
      and is_street(tokens, 2) {
    return Phrase { cue: :side(side), size: 1 }
  }

  // The "turn" of "(a sharp turn), on your right" is no order.
  if tokens.get(1)?.gap.has(')') == true { return none }

  degrees = "sharp sharply slight slightly half hard immediately"
  fillers = match tokens[0].word {
    "turn" | "bear" | "veer" => "{degrees} to the your"
    "take" | "make" => "{degrees} a the your turn turning street road lane on to"
    "go" | "keep" | "head" | "fork" => degrees
    else => return none
  }

  var at = skip(tokens, 1, fillers), count: Count? = none
  while ordinal_at(tokens, at) is some((number, end)) {
    (count, at) = (count else Count { number }, skip(tokens, end, fillers))
  }

  cue = Cue.side(try side_at(tokens, at))
  pause = first_pause(tokens, at + 1)
  size = min(skip(tokens, at + 1, "hand fork turn turning road street lane again"), pause)

  // "Turn left at the second junction" is all one cue, as "take the second left" is.
  if size < pause
      and has(tokens, size, "at {street_prepositions}")
      and count_at(tokens, size + 1) is some(late)
      and late.stands_alone {
    return Phrase { cue, size: late.end, count: late.count }
  }

  Phrase { cue, size, count }
}

// The first token from `at` on that comes after a comma.
fn first_pause(tokens: [Token], at: Int) -> Int {
  at + (tokens[at..].find_where(token => token.gap.has(',')) else tokens.size - at)
}

fn turning_back(tokens: [Token]) -> Phrase? {
  if has(tokens, 0, "turn double") and has(tokens, 1, "back around round") {
    return Phrase { cue: :side(:behind), size: 2 }
  }

  if not has(tokens, 0, "retrace") or not has(tokens, 2, "steps") { return none }
  Phrase { cue: :side(:behind), size: 3 }
}

fn straight_on(tokens: [Token]) -> Phrase? {
  // With no verb, as in "Straight on at the lights", it never begins a leg.
  if has(tokens, 0, "straight")
      and has(tokens, 1, "on")
      and (tokens.size == 2 or has(tokens, 2, "at")) {
    return Phrase { cue: :side(:ahead), size: 2, is_tentative: true }
  }

  at = skip(tokens, 1, "on going")
  if not has(tokens, 0, moving_verbs) or not has(tokens, at, "straight ahead") { return none }
  Phrase { cue: :side(:ahead), size: skip(tokens, at + 1, "on ahead") }
}

// The compass point that begins at `at`, such as "north-eastwards", and the position after it.
pub fn compass_at(tokens: [Token], at: Int) -> (Compass, Int)? {
  first = try tokens.get(at)
  if not ["north", "south", "east", "west"].any(point => first.word.starts_with(point)) {
    return none
  }

  for end in reverse at + 1..min(at + 2, tokens.size) + 1 {
    word = tokens[at..end].map(token => token.word).join("")
    name = word.trim_suffix("s").trim_suffix("ward").trim_suffix("bound").trim_suffix("erly")
    if tokens[end - 1].meaning is :word and Compass.from_name(name) is some(compass) {
      return (compass, skip(tokens, end, "direction"))
    }
  }

  none
}

// "head north", "go due south" or "walk north-eastwards".
fn by_compass(tokens: [Token], verbs: Str) -> Phrase? {
  if not has(tokens, 0, verbs) { return none }
  (compass, size) = try compass_at(tokens, skip(tokens, 1, "due"))
  Phrase { cue: :compass(compass), size }
}

// These verbs are common in stories too, so the next word has to suit a direction.
fn onward(tokens: [Token]) -> Phrase? {
  links = "{street_prepositions} it this the for to until as past back across over about another a"
  has_link = has(tokens, 1, "{links} uphill downhill")
    or tokens.get(skip(tokens, 1, hedges.after_order))?.distance() is not none
  goes_on = has_link and has(tokens, 0, "return stay {moving_verbs}")
  takes_street = takes_described_street(tokens)
    or (is_street(tokens, 1) and has(tokens, 0, "take join enter cross {moving_verbs}"))
  if not goes_on and not takes_street and not has(tokens, 0, "follow climb descend") { return none }
  if has(tokens, 0, "walk go head return") and has(tokens, 1, "back") {
    return Phrase { cue: :back, size: 2 }
  }

  Phrase { cue: if has(tokens, 0, "return") { :back } else { :onward }, size: 1 }
}

// "Return south" or "return via Mill Lane" may only be advice on getting home after the walk.
fn returning(tokens: [Token]) -> Phrase? {
  if not has(tokens, 0, "return") { return none }
  is_order = tokens.size == 1
    or has(tokens, 1, "and then from toward towards")
    or (has(tokens, 1, "by via") and is_street(tokens, 2))
    or by_compass(tokens, "return") is not none
  if is_order { Phrase { cue: :back, size: 1, is_tentative: true } } else { none }
}

// The phrase that these tokens begin with.
pub fn phrase(tokens: [Token]) -> Phrase? {
  require tokens.size > 0

  left_or_right(tokens)
    else turning_back(tokens)
    else straight_on(tokens)
    else by_compass(tokens, "turn {moving_verbs}")
    else onward(tokens)
    else returning(tokens)
}
