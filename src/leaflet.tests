// How a visitor reads a leaflet, a slip or a revised walk, by nothing but its text.

// The numbers of the first and last steps that a section says to skip.
fn skipped(section: Str) -> (Int, Int)? {
  line = (try section.cut_text("Skip the directions in ").1).cut('.').0
  numbers = line.words().filter_map(word => word.to_int())
  (numbers[0], numbers[numbers.size - 1])
}

// The lines that the visitor follows. Each of the leaflet's steps is one line.
pub fn read_with(leaflet: Str, slip: Str) -> Text {
  var lines = List<Text>(), due: Int? = 1
  for line in leaflet.lines() {
    number = line.cut('.').0.to_int() else {
      lines.push(line)
      continue
    }

    if due != number { continue }
    section = slip.split_text("\n\n").first_where(part => skipped(part)?.0 == number) else {
      lines.push(line)
      due = number + 1
      continue
    }

    lines.extend(section.lines().filter(own => own.starts_with("- ")).map(own => copy own))
    due = section.cut_text("Then go on from step ").1?.cut('.').0.to_int()
    expect (due is none) == section.ends_with("That's the end of the walk.")
  }

  lines.join("\n")
}

// All that a slip or a revised walk says is missed. A notice ends with its line or its bracket.
pub fn missed(text: Str) -> Text {
  text.split_text("Missed: ")[1..]
    .map(rest => rest.cut('\n').0.cut(']').0.cut_text("Passed at").0)
    .join(" ")
}

// The text without what's in square brackets. The program has its own way to find that.
pub fn outside_notes(text: Str) -> Text {
  text.split('[').map(part => part.cut(']').1 else part).join(" ")
}
