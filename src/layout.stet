// Lays the revised legs and the author's passages out as numbered steps. It goes through the
// passages in order, and slips each new leg in when the text needs the walker to have got past it.
import ./clauses { Clause }
import ./guide { Passage, Step }
import ./notices
import ./numbering { Marker }
import ./report { Doubt }
import ./revision { Revision }
import ./straight_on { Spot }
import ./streets { Named }
import ./subjects
import ./totals
import ./wording

pub data NewStep { gap: Text, marker: Marker, text: Text }

// What the last new step has room for. A leg in the program's words gets a step to itself.
type Room = any_direction | authors_directions | stories_only

pub type Layout {
  pub readonly steps: List<NewStep> = [],
  // The new number of each of the author's steps.
  pub readonly numbers: Map<Int, Int> = Map(),
  // The new steps that the author should read over, and why.
  pub readonly checks: Set<(Int, Doubt)> = Set(),
  // The revised legs before `next_leg`, and the author's before `next_source`, have been written.
  next_leg: Int = 0,
  next_source: Int = 0,
  next_change: Int = 0,
  // The author's leg before `next_source` has more directions to come, such as its distance.
  is_mid_leg: Bool = false,
  // The next new step is spaced and marked like this.
  next_gap: Text,
  marker: Marker,
  first_number: Int,
  room: Room = :stories_only,
  // Whether the text so far ends with the author's previous passage, and part way through a
  // sentence.
  is_verbatim: Bool = false,
  is_mid_sentence: Bool = false,
  // The flag that a story gets unless it names a sight, and the one that heads the current line.
  flag: Text = "",
  shown_flag: Text = "",
  // What the next story is about, if only the direction before it says.
  subject: Named? = none,
  // The positions of the passages in which the total may stand.
  total_places: Set<(Int, Int)>,
}

fn Layout.append(edit self, text: Str) { @steps[@steps.size - 1].text.add(text) }

// The last new step's number, or the one that the first will have.
fn Layout.number(self) -> Int { @first_number + max(@steps.size - 1, 0) }

// Ends a sentence whose next clause has been replaced or moved.
fn Layout.interrupt(edit self) {
  if @is_mid_sentence { @append(".") }
  (@is_mid_sentence, @is_verbatim, @shown_flag) = (false, false, "")
}

fn Layout.open_step(edit self, revision: Revision) {
  @interrupt()
  marker = Marker { ..@marker, number: @first_number + @steps.size }
  @steps.push(NewStep { gap: @next_gap, marker, text: "" })
  @next_gap = revision.guide.steps.get(1)?.gap else "\n"
  @room = :any_direction
}

// Adds text on a line of its own. If `gap` breaks the line already, it's kept.
fn Layout.add_line(edit self, revision: Revision, text: Str, gap: Str = "") {
  if @steps.is_empty() { @open_step(revision) }
  @interrupt()
  label = @steps[@steps.size - 1].marker.text()
  is_first_line = @steps[@steps.size - 1].text.is_empty() and label.trim_end() != label
  if not is_first_line {
    if gap.is_blank() and gap.has('\n') {
      @append(gap)
    } else {
      @append("\n" + " ".repeat(label.size))
    }
  }

  @append(text)
}

fn Layout.add_passage(edit self, revision: Revision, passage: Passage, text: Str) {
  if @is_verbatim {
    @append(passage.gap + text)
  } else if passage.follows_connective() {
    @add_line(revision, wording.capitalized(text))
  } else {
    @add_line(revision, text, passage.gap)
  }

  @is_verbatim = true
  if @flag.is_empty() {
    // A bare "go straight on" may come before its leg has begun.
    source = if passage.kind is :straight_on(_, _) { passage.leg } else { max(@next_source - 1, 0) }
    for doubt in report.doubts(revision, passage, source) { @checks.add((@number(), doubt)) }
  }
}

// Gives notice of the changes that begin by this position of the revised route.
fn Layout.announce(edit self, revision: Revision, position: Int) {
  while revision.changes.get(@next_change) is some(change) and change.first <= position {
    @add_line(revision, "[{notices.for_change(revision, change)}]")
    @next_change += 1
  }
}

fn Layout.add_fresh_leg(edit self, revision: Revision) {
  if @room != :any_direction { @open_step(revision) }
  leg = revision.itinerary.legs[@next_leg]
  @announce(revision, leg.course.first)
  @add_line(revision, wording.fresh(revision, leg))
  @room = :stories_only
  @next_leg += 1
}

// Writes the legs that begin before this position of the revised route. It stops short of any leg
// that belongs with a direction further on in the author's text, and never parts a leg that stays
// in the author's words.
fn Layout.advance_to(edit self, revision: Revision, position: Int) {
  if @is_mid_leg
      and revision.first_part(@next_source - 1) is some(part)
      and revision.itinerary.legs[part].keeps_words {
    return
  }

  while revision.itinerary.legs.get(@next_leg) is some(leg) and leg.course.first < position {
    if leg.source is some(source) and source >= @next_source { return }
    @add_fresh_leg(revision)
  }
}

// A direction that no longer holds is dropped, unless the author put something of their own in it.
fn Layout.retire(edit self, revision: Revision, passage: Passage, clause: Clause) {
  @interrupt()
  if clause.ties.is_plain and not report.has_unread_figure(passage) { return }
  quoted = passage.text.replace("[", "(").replace("]", ")")
  @add_line(revision, "[Before the detour, this read: {quoted}]")
  @checks.add((@number(), :quoted))
}

// Writes the author's words for the revised leg at `index`.
fn Layout.add_own_words(
  edit self,
  revision: Revision,
  index: Int,
  passage: Passage,
  text: Str,
  is_unfinished: Bool,
) {
  if @room == :stories_only { @open_step(revision) }
  if not @shown_flag.is_empty() { @interrupt() }
  @announce(revision, revision.itinerary.legs[index].course.first)
  @add_passage(revision, passage, text)
  (@room, @is_mid_sentence) = (:authors_directions, is_unfinished)
}

fn Layout.add_direction(
  edit self,
  revision: Revision,
  passage: Passage,
  clause: Clause,
  is_unfinished: Bool,
) {
  legs = revision.itinerary.legs
  part = revision.first_part(passage.leg)
  if passage.leg_part == 0 {
    @advance_to(
      revision,
      if part is some(index) {
        legs[index].course.first
      } else {
        revision.detour_start(revision.trace.bounds[passage.leg])
      },
    )

    @next_source = passage.leg + 1
    @flag = if part is none { notices.off_route } else { "" }
  }

  @is_mid_leg = passage.leg_part + 1 < revision.guide.legs[passage.leg].parts
  if part is some(index) and legs[index].keeps_words {
    text = if passage.is_direction() {
      wording.corrected(revision, index, passage, clause)
    } else {
      wording.corrected_straight_on(revision, index, passage, clause)
    }

    @add_own_words(revision, index, passage, text, is_unfinished)
    @next_leg = index + 1
  } else {
    if part == @next_leg and passage.leg_part == 0 { @add_fresh_leg(revision) }
    @retire(revision, passage, clause)
  }
}

// Bare words that don't open their leg leave the stories around them where they were. Those within
// a leg only hold while the walker is on the whole of it.
fn Layout.add_straight_on(
  edit self,
  revision: Revision,
  passage: Passage,
  clause: Clause,
  spot: Spot,
  is_unfinished: Bool,
) {
  if spot == :opens_leg {
    return @add_direction(revision, passage, clause, is_unfinished)
  }

  legs = revision.itinerary.legs
  if revision.first_part(passage.leg) is some(index)
      and legs[index].keeps_words
      and (spot == :before_leg or (legs[index].is_whole and @next_leg == index + 1)) {
    @advance_to(revision, legs[index].course.first)
    @add_own_words(revision, index, passage, passage.text, is_unfinished)
  } else {
    @retire(revision, passage, clause)
  }
}

// A story may be about the leg before it, or about anything up to the end of leg `last_source`.
fn Layout.add_story(edit self, revision: Revision, story: Passage, last_source: Int) {
  about: List<Named> = if @subject.take() is some(subject) { [subject] } else { story.names() }
  bounds = revision.trace.bounds
  first = bounds[max(@next_source - 1, 0)]
  if notices.for_story(revision, about, first, bounds[last_source + 1]) is some(placing) {
    // No leg comes before the words that say where to start.
    start = revision.guide.start
    if story.position() > start.position or start.in_direction is not none {
      @advance_to(revision, placing.due)
    }

    @flag = placing.flag
  }

  if @flag != @shown_flag { @interrupt() }
  needs_flag = @flag != @shown_flag
  text = if @total_places.has(story.position()) {
    totals.updated(story, streets.length(revision.trace.moves), revision.itinerary.total)
  } else {
    story.text
  }

  @add_passage(revision, story, if needs_flag { "{@flag} {text}" } else { text })
  @shown_flag = @flag
}

fn Layout.add_step(edit self, revision: Revision, step: Step, later: [Step]) {
  (@next_gap, @marker, @room) = (step.gap, step.marker, :stories_only)

  // A step that opens with a story is told where the last leg ends, or with that leg if it goes on.
  // A bare "go straight on" is placed by its own leg, so it doesn't decide this.
  opening = step.passages.first_where(passage => passage.kind is not :straight_on(_, _))
  if opening.map(passage => passage.is_story()) else step.passages.is_empty() {
    if @is_mid_leg {
      @flag = if revision.first_part(@next_source - 1) is none { notices.off_route } else { "" }
    } else {
      position = revision.trace.bounds[@next_source]
      @advance_to(revision, revision.due(position))
      @flag = if revision.landings[position] is none { notices.off_route } else { "" }
    }

    @open_step(revision)
  }

  last_source = step.passages.last_where(passage => passage.is_direction())?.leg
    else if @is_mid_leg {
      @next_source - 1
    } else {
      min(@next_source, revision.guide.legs.size - 1)
    }

  // A reference to this step leads to its first story, or else to its first direction.
  var story_number: Int? = none, direction_number: Int? = none
  for at, passage in step.passages {
    is_unfinished = step.passages.get(at + 1) is some(next) and next.follows_connective()
    match passage.kind {
      :direction(clause) => {
        @add_direction(revision, passage, clause, is_unfinished)
        @subject = subjects.implied(revision, step, at, later)
      }
      :straight_on(clause, spot) => {
        @add_straight_on(revision, passage, clause, spot, is_unfinished)
        @subject = subjects.implied(revision, step, at, later) else @subject
      }
      :story => {
        @add_story(revision, passage, last_source)
        story_number = story_number else @number()
      }
    }

    direction_number = direction_number else @number()
  }

  _ = @numbers.get_or_insert(step.marker.number, story_number else direction_number else @number())
}

pub fn lay_out(revision: Revision) -> Layout {
  steps = revision.guide.steps
  first = steps[0]
  var layout = Layout {
    next_gap: first.gap,
    marker: first.marker,
    first_number: first.marker.number,
    total_places: Set.of(totals.places(revision.guide).map(passage => passage.position())),
  }

  for at, step in steps { layout.add_step(revision, step, steps[at + 1..]) }
  layout.advance_to(revision, revision.spliced.moves.size)
  layout.announce(revision, revision.spliced.moves.size)
  layout
}
