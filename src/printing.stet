// Puts the revised guide together.
import ./guide { Passage }
import ./layout { Layout }
import ./revision { Revision }

fn prose(passages: [Passage]) -> Text {
  passages.map(passage => passage.gap + passage.text).join("")
}

pub fn text(revision: Revision, laid_out: Layout) -> Text {
  steps = laid_out.steps.map(step => step.gap + step.marker.text() + step.text)
  prose(revision.guide.opening)
    + steps.join("")
    + prose(revision.guide.closing)
    + revision.guide.last_gap
}
