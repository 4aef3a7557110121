// A visitor who paces a walk out on the test town's grid, by its turns and distances alone. They
// share no code with the program.
import ./leaflet

pub fn turned(facing: (Int, Int), word: Str) -> (Int, Int) {
  match word {
    "left" => (-facing.1, facing.0)
    "right" => (facing.1, -facing.0)
    "back" | "return" => (-facing.0, -facing.1)
    "north" => (0, 1)
    "south" => (0, -1)
    "east" => (1, 0)
    "west" => (-1, 0)
    else => facing
  }
}

// A word counts with or without a capital, unless it's part of a name such as North Road.
fn as_heard(word: Str) -> Text {
  if word is "North" | "South" | "East" | "West" { word } else { word.lower_ascii() }
}

// Returns each point that the visitor comes to after Market Cross, 50 m apart. After "straight",
// they won't turn until they've walked.
pub fn pace_out(text: Str) -> List<(Int, Int)> {
  directions = leaflet.outside_notes(text)
  steps = directions.cut_text("Market Cross.").1 else panic("a start")
  words = steps.split_in(ascii_set(" \n(),.")).map(word => as_heard(word))
  var points: List<(Int, Int)> = [(0, 0)], facing = (0, 0), is_told_straight = false
  for at, word in words {
    if is_told_straight and turned(facing, word) != facing {
      panic("told to go straight on, and to turn: {text}")
    }

    facing = turned(facing, word)
    if word == "straight" { is_told_straight = true }
    if word is not "m" | "metres" { continue }
    for _ in 0..(words[at - 1].to_int() else panic("a distance")) / 50 {
      last = points[points.size - 1]
      points.push((last.0 + 50 * facing.0, last.1 + 50 * facing.1))
    }

    is_told_straight = false
  }

  points
}
