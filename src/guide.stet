// Reads a walk: its numbered steps, the legs that they describe, and all of the text around them.
import ./clauses { Clause }
import ./directions { Direction }
import ./numbering { Item, Marker }
import ./problem { Problem }
import ./rounding { Rounding }
import ./sentences { Sentence, Token }
import ./side_trips { Order }
import ./starts { Start }
import ./straight_on { LeadIn, Spot }
import ./streets { Named, StreetMap }
import ./ties { Ties }
import ./totals
import ./words { Span }

pub type Kind =
  | story
  // The route is traced from these, and from nothing else.
  | direction(Clause)
  // A bare "go straight on". The walker obeys it, so it's corrected or skipped with its leg, but it
  // adds nothing to the route. Where the walk is read or traced, it therefore counts as a story.
  | straight_on(Clause, Spot)

// A sentence, or one clause of a sentence that holds several directions.
pub data Passage {
  gap: Text,  // What comes before it: white space, or connectives such as ", then ".
  text: Text,
  line: Int,
  opens_sentence: Bool,
  offset: Int,  // The spans in `tokens` and `kind` have this where `text` has 0.
  tokens: List<Token>,
  kind: Kind,
  leg: Int = 0,       // Unless it's a story, the index of its leg in Guide.legs.
  leg_part: Int = 0,  // How many of that leg's directions come before a direction.
}

pub data Step { gap: Text, marker: Marker, line: Int, passages: List<Passage> }

// One stretch of one street. It takes `parts` passages, which `direction` and `ties` sum up.
pub data Leg {
  line: Int,
  step: Int,
  direction: Direction,
  ties: Ties,
  parts: Int = 0,
  lead_in: LeadIn? = none,     // It has a bare "go straight on" before its own direction.
  shares_words: Bool = false,  // It opens with a "go straight on" that's about the leg before.
}

pub data Guide {
  opening: List<Passage>,
  steps: List<Step>,
  closing: List<Passage>,
  last_gap: Text,
  legs: List<Leg>,
  start: Start,
}

pub fn Passage.names(self) -> List<Named> { @tokens.filter_map(token => token.name()) }
pub fn Passage.follows_connective(self) -> Bool { not @gap.is_blank() }
pub fn Passage.span(self) -> Span { Span { start: @offset, end: @offset + @text.size } }

pub fn Passage.is_story(self) -> Bool { @kind is :story }
pub fn Passage.is_direction(self) -> Bool { @kind is :direction(_) }

// What it adds to the route.
pub fn Passage.direction(self) -> read Clause? {
  if @kind is :direction(clause) { clause } else { none }
}

// What it tells the walker to do, whether or not that adds to the route.
pub fn Passage.instruction(self) -> read Clause? {
  match @kind {
    :direction(clause) | :straight_on(clause, _) => clause
    :story => none
  }
}

// A later passage of the walk has a greater position.
pub fn Passage.position(self) -> (Int, Int) { (@line, @offset) }

// Whether any new turn goes in the bare "go straight on" that opens the leg.
pub fn Leg.turns_in_lead_in(self) -> Bool { @lead_in?.takes_turn == true }

// Whether it has words that may only be true of where it starts.
pub fn Leg.describes_start(self) -> Bool { @ties.describes_start or @lead_in is not none }

// Whether it has words about the way to its start, besides those that can be cut out.
pub fn Leg.describes_approach(self) -> Bool {
  @ties.describes_approach or @lead_in?.looks_back == true or @shares_words
}

// Whether changing its turn isn't enough for a walker who arrives along another street.
pub fn Leg.needs_its_arrival(self) -> Bool {
  @ties.needs_arrival(@direction) or @lead_in?.fixes_turn == true
}

pub fn Guide.passages(self) -> List<Passage> {
  @opening + @steps.flat_map(step => step.passages) + @closing
}

// The text from one marker to the next. The first section comes before any marker.
type Section {
  marker: Marker?,
  line: Int,
  text: Text,
  sentences: List<Sentence> = [],
  ways_back: Set<Int> = Set(),  // Where the cues begin that were found to turn the walker round.
}

fn sections(map: StreetMap, text: Str, steps: [Item], rounding: Rounding = 1) -> List<Section> {
  opening = text[..steps.first()?.start else text.size]
  var found: List<Section> = [Section { marker: none, line: 1, text: opening }]
  for at, step in steps {
    end = steps.get(at + 1)?.start else text.size
    found.push(Section { marker: step.marker, line: step.line, text: text[step.body..end] })
  }

  for edit section in found {
    section.sentences = sentences.split(map, section.text, rounding)
  }

  found
}

// The steps' directions, with a clause of its own for each that may turn the walker round.
fn orders(map: StreetMap, all: [Section]) -> List<Order> {
  var found = List<Order>()
  for section in 1..all.size {
    for sentence in all[section].sentences {
      cut = clauses.split(map, all[section].text, sentence, (said, _) => said.may_turn_round())
      is_tentative = cut.any(clause => clause.direction.turns_round)
        and clauses.split(map, all[section].text, sentence, (_, _) => false).is_empty()
      for at, clause in cut {
        direction = Direction { ..clause.direction, turns_round: false }
        found.push(Order {
          direction,
          section,
          cue_start: clause.spans.cue.start,
          is_mid_sentence: at > 0,
          is_tentative,
        })
      }
    }
  }

  found
}

fn passages(
  map: StreetMap,
  section: Section,
  turns_round: fn(Direction, Span) -> Bool,
) -> List<Passage> {
  text = section.text
  var found = List<Passage>(), end = 0, line = section.line
  for sentence in section.sentences {
    var parts = List<(Span, Kind)>()
    if section.marker is not none {
      cut = clauses.split(map, text, sentence, turns_round)
      for clause in cut { parts.push((clause.span, :direction(clause))) }
    }

    if parts.is_empty() { parts.push((sentence.span, :story)) }
    for at, (span, kind) in parts {
      gap = text[end..span.start]
      line += gap.count("\n")
      tokens = sentence.tokens.filter(token => span.start <= token.span.start < span.end)
      found.push(Passage {
        gap,
        text: span.of(text),
        line,
        opens_sentence: at == 0,
        offset: span.start,
        tokens: if kind is :story { totals.with_units_joined(text, tokens) } else { tokens },
        kind,
      })

      line += span.of(text).count("\n")
      end = span.end
    }
  }

  found
}

// Gathers the directions into legs, and tells each passage which leg it's in.
fn gather_legs(map: StreetMap, edit steps: List<Step>) -> List<Leg> {
  var legs = List<Leg>()
  for edit step in steps {
    for edit passage in step.passages {
      clause = passage.direction() else continue
      direction = clause.direction
      if direction.unknown_street is some(name) {
        fail Problem { line: passage.line, message: "{name} isn't a street on the map" }
      }

      if legs.last() is some(last) and last.direction.goes_on_with(map, direction) {
        legs[legs.size - 1].direction.add(direction)
        legs[legs.size - 1].ties.add(clause.ties, direction)
      } else {
        legs.push(Leg {
          line: passage.line,
          step: step.marker.number,
          direction,
          ties: clause.ties,
        })
      }

      passage.leg = legs.size - 1
      passage.leg_part = legs[passage.leg].parts
      legs[passage.leg].parts += 1
    }
  }

  if legs.first_where(leg => not leg.direction.can_be_traced()) is some(leg) {
    message =
      "this turn names no street on the map; if it isn't part of the route, put it in [brackets]"
    fail Problem { line: leg.line, message }
  }

  legs
}

// The closing words begin with an unindented paragraph after the last step's directions.
fn split_closing(edit last: Step) -> List<Passage> {
  after = (last.passages.find_last_where(passage => passage.is_direction()) else 0) + 1
  for at in after..last.passages.size {
    gap = last.passages[at].gap
    if sentences.has_blank_line(gap) and gap.ends_with("\n") { return last.passages.split_off(at) }
  }

  []
}

fn assemble(map: StreetMap, all: [Section]) -> Guide {
  var opening = List<Passage>(), steps = List<Step>(), gap = ""
  for section in all {
    found = passages(map, section, (_, cue) => section.ways_back.has(cue.start))
    end = found.last().map(last => last.offset + last.text.size) else 0
    if section.marker is some(marker) {
      if steps.last()?.marker.number is some(last) and marker.number < last {
        message = "step {marker.number} comes after step {last}; number the steps in one sequence"
        fail Problem { line: section.line, message }
      }

      steps.push(Step { gap, marker, line: section.line, passages: found })
    } else {
      opening = found
    }

    gap = section.text[end..]
  }

  if steps.is_empty() {
    fail Problem { line: none, message: "no line begins with a step number, such as 1." }
  }

  legs = gather_legs(map, edit steps)
  closing = split_closing(edit steps[steps.size - 1])

  passages = opening + steps.flat_map(step => step.passages)
  first = passages.find_where(passage => passage.is_direction()) else fail Problem {
    line: none,
    message: "no step gives a direction, such as Turn left into Mill Lane",
  }

  start = starts.find(map, passages[..first + 1]) else {
    message = "before this, say where to start, as in Start at PLACE or Start at the corner of STREET and STREET"
    fail Problem { line: passages[first].line, message }
  }

  Guide { opening, steps, closing, last_gap: gap, legs, start }
}

// The text's lines end with LF. `rounding` is for a text whose figures the program has rounded.
pub fn read(map: StreetMap, text: Str, rounding: Rounding = 1) -> Guide {
  read_steps(map, text, numbering.steps(map, text), rounding)
}

// Reads a walk whose steps begin at these items.
pub fn read_steps(map: StreetMap, text: Str, steps: [Item], rounding: Rounding = 1) -> Guide {
  var all = sections(map, text, steps, rounding)
  var guide = assemble(map, all)

  // The ways back from side trips can only be found once the start is known, and each begins a leg.
  ways_back = side_trips.ways_back(map, guide.start.corner, orders(map, all))
  for order in ways_back { all[order.section].ways_back.add(order.cue_start) }

  if not ways_back.is_empty() { guide = assemble(map, all) }
  straight_on.tie(map, all[1..].map(section => section.text[..]), edit guide)
  guide
}

// The passages of a walk that can't be followed. The map can't say which words turn the walker
// round, so all that might are taken for directions.
pub fn skim(map: StreetMap, text: Str) -> List<Passage> {
  sections(map, text, numbering.steps(map, text))
    .flat_map(section => passages(map, section, (said, _) => said.may_turn_round()))
}
