// Words the slip that's handed out with an unchanged leaflet.
import ./distances
import ./notices
import ./revision { Revision }
import ./slips { Section, Slip }
import ./wording

fn section_lines(revision: Revision, slip: Slip, section: Section) -> List<Text> {
  var lines = Set.of(section.changes.map(change => notices.for_change(revision, change))).keys()
  steps = revision.guide.steps
  (first, last) = (steps[section.run.first_step], steps[section.run.end_step - 1])
  lines.push(
    if section.run.end_step - section.run.first_step == 1 {
      "Skip the directions in step {first.marker.number}."
    } else {
      "Skip the directions in steps {first.marker.number} to {last.marker.number}."
    }
  )

  legs = slip.itinerary.legs[section.first..section.end]
  if legs.first() is some(leg) {
    lines.push("From {revision.map.corner_name(revision.moves_of(leg)[0].from) else "there"}:")
  }

  for at, leg in legs {
    lines.push("- {wording.fresh(revision, leg)}")
    for visit in section.visits[at] {
      step = visit.step.map(number => " (step {number})") else ""
      lines.push("  See {revision.map.places[visit.sight].name}{step}.")
    }
  }

  next = steps.get(section.run.end_step)
  lines.push(
    next.map(step => "Then go on from step {step.marker.number}.")
      else "That's the end of the walk."
  )
  lines
}

pub fn text(revision: Revision, slip: Slip) -> Text {
  var parts = slip.sections.map(section => section_lines(revision, slip, section).join("\n"))
  parts.push("Total distance: {distances.show(slip.itinerary.total)}.\n")
  parts.join("\n\n")
}
