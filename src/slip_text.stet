// Words the slip that's handed out with an unchanged leaflet.
import ./distances
import ./guide { Guide }
import ./notices
import ./revision { Revision }
import ./sentences
import ./slips { Section, Slip }
import ./streets { StreetMap }
import ./totals
import ./wording

// Even one in square brackets would be out of date.
fn has_distance(map: StreetMap, line: Str) -> Bool {
  sentences.split(map, line.replace("[", "("))
    .any(sentence => sentence.tokens.any(token => token.distance() is not none))
}

// The leaflet's first line, if it stands alone before the steps and has no start or distance.
fn title(map: StreetMap, walk: Guide) -> Text? {
  opening = walk.opening.map(passage => passage.gap + passage.text).join("") + walk.steps[0].gap
  [line, next, ..] = opening.lines()[..] else return none
  if line.is_blank() or not next.is_blank() { return none }

  passages = walk.opening.filter(passage => passage.line == 1)
  has_total = has_distance(map, line) or passages.any(passage => totals.has_label(passage))
  has_start = passages.any(passage => passage.position() == walk.start.position)
  if has_total or has_start { none } else { line }
}

fn section_lines(revision: Revision, slip: Slip, section: Section) -> List<Text> {
  var lines = Set.of(section.changes.map(change => notices.for_change(revision, change))).keys()
  steps = revision.guide.steps
  (first, last) = (steps[section.run.first_step], steps[section.run.end_step - 1])
  lines.push(
    if section.run.end_step - section.run.first_step == 1 {
      "Skip the directions in step {first.marker.number}."
    } else {
      "Skip the directions in steps {first.marker.number} to {last.marker.number}."
    }
  )

  legs = slip.itinerary.legs[section.first..section.end]
  if legs.first() is some(leg) {
    lines.push("From {revision.map.corner_name(revision.moves_of(leg)[0].from) else "there"}:")
  }

  for at, leg in legs {
    lines.push("- {wording.fresh(revision, leg)}")
    for visit in section.visits[at] {
      step = visit.step.map(number => " (step {number})") else ""
      lines.push("  See {revision.map.places[visit.sight].name}{step}.")
    }
  }

  next = steps.get(section.run.end_step)
  lines.push(
    next.map(step => "Then go on from step {step.marker.number}.")
      else "That's the end of the walk."
  )
  lines
}

pub fn text(revision: Revision, slip: Slip) -> Text {
  var parts = slip.sections.map(section => section_lines(revision, slip, section).join("\n"))
  if title(revision.map, revision.guide) is some(line) { parts.insert(0, line) }
  parts.push("Total distance: {distances.show(slip.itinerary.total)}.\n")
  parts.join("\n\n")
}
