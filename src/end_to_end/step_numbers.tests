// Which numbers are those of steps, and which are refused or left as prose.
import random
import server/scenarios { CommandResult, run_command }
import ../main { expect_refused, expect_revised, refusal, with_tool, write_walk }
import ./wexcombe { to_dyers_row }

test "a number that begins a line of a story isn't renumbered" with scenarios {
  steps = """
    1. Head east along High Street for 180 m. The brewer lived at number
    7. His door is green.
    2. Turn left into Mill Lane for 90 m.

    Notes

    1. The mill is shut on Mondays.
    2. Dogs are welcome.
    3. So are cats.

    Total distance: 270 m.
    """

  expect_revised(steps, "", steps)
}

test "a numbered list before the steps doesn't take their numbers" with scenarios {
  tips = "1. Wear boots.\n2. Bring water.\n3. Read step 3.\n\nThe walk\n\n"
  with_tool(() => {
    write_walk("{tips}{to_dyers_row}\n3. Turn right into Dyers Row for 260 m.", "Mill Lane")
    printed = run_command("revise walk map closures").stdout
    expect printed.contains("{tips.replace("step 3", "step 4")}1. Head east along High Street")
    expect printed.contains(" m.\n2. [Detour: ")
  })
}

test "a step in square brackets isn't walked" with scenarios {
  steps = "{to_dyers_row}\n[Summer only:\n3. Turn right into Dyers Row for 260 m.]"
  expect_revised(steps, "", "{steps}\n\nTotal distance: 360 m.")
}

// Steps up and down High Street, numbered like "N.". `extra` comes at the end of step `place`.
fn to_and_fro(steps: Int, style: Str, stop: Str, place: Int, extra: Str) -> Text {
  List
    .filled_by(steps, at => {
      order = "Head {if at % 2 == 0 { "east" } else { "west" }} along High Street for 180 m"
      "{style.replace("N", "{at + 1}")} {order}{stop}{if at + 1 == place { extra } else { "" }}"
    })
    .join("\n")
}

// Lines that begin with a number N, though not with a direction's. The next direction follows.
table Prose | text: Str {
  house     | " He lived at number\nN"
  shortened | " He lived at No.\nN"
  reference | " See step\nN"
  year      | " It was built in\nN"
  list      | " Look for:\nN A crane.\nN A capstan."
  note      | " [In summer:\nN Turn back for 90 m.]"
}

test "a number that isn't a direction's stays as it is, wherever it stands" (
  at: u8,
  number: u8,
  prose: Prose,
  is_lettered: Bool,
) with scenarios {
  set_time_limit(120s)
  place = Int(at) % 3 + 1
  marker = "{Int(number) % 6}{if is_lettered { "a" } else { "" }}."
  story = prose.text.replace("\nN", "\n{if is_lettered { "" } else { "   " }}{marker}")
  steps = to_and_fro(3, "N.", ".", place, "{story} Turn back for 90 m. Turn back for 90 m.")
  expect_revised(steps, "", "{steps}\n\nTotal distance: 720 m.")
  with_tool(() => {
    write_walk(steps, "High Street between market and exchange")
    expect run_command("revise walk map closures").exit_code == 0
  })
}

test "a year, a reference or a distance that ends a sentence isn't a step's number" with scenarios {
  first = each(
    "for 180 m. It flooded last May\n   1820.",
    "for 180 m. The stone reads:\n   1820.",
    "for 180 m. It was paved in the\n1820s.",
    "for 180 m. For the shops, see\nstep 1.",
    "\n180m.",
  )
  steps = "1. Head east along High Street {first} Turn left into Mill Lane for 90 m."
  expect_revised(steps, "", "{steps}\n\nTotal distance: 270 m.")
}

test "a direction whose number is out of order is refused, and not left with it" with scenarios {
  with_tool(() => {
    write_walk("{to_dyers_row}\n\nPart two\n\n1. Turn right into Dyers Row for 260 m.", "Mill Lane")
    expect run_command("revise walk map closures")
      == refusal(2, "walk:8: step 1 comes after step 2; number the steps in one sequence")
  })
}

fn stray_number(line: Int, number: Str) -> CommandResult {
  advice = "line the steps up and number them in one sequence"
  refusal(2, "walk:{line}: the direction numbered \"{number}\" isn't one of the steps; {advice}")
}

test "a direction whose number has a letter is refused" with scenarios {
  number = each("3a.", "3a)", "Step 3a:")
  onward = each("Continue for 125 m to the Town Quay.", "Walk along Dyers Row for 125 m.")
  steps = "{to_dyers_row}\n3. Turn right into Dyers Row and walk 135 m to Fish Street."
  expect_refused("{steps}\n{number} {onward}", stray_number(6, number))
}

test "a direction whose number is indented is refused" with scenarios {
  steps = "{to_dyers_row}\n 3. Turn right into Dyers Row and walk 260 m to the Town Quay."
  expect_refused(steps, stray_number(5, "3."))
}

table Numbering | style: Str {
  dotted        | "N."
  bracketed     | "N)"
  worded        | "Step N:"
  indented      | "  N."
  bold          | "**N.**"
}

// Ways to put a number out of line. STYLE is how the steps have theirs.
table Misalignment | style: Str    | letter: Str {
  small            | "STYLE"       | "a"
  capital          | "STYLE"       | "B"
  space            | " STYLE"      | ""
  tab              | "\tSTYLE"     | ""
  no_break         | "\u{a0}STYLE" | ""
  nested           | "   N)"       | ""
  both             | "   STYLE"    | "c"
  heading          | "### Step N:" | ""
}

fn Misalignment.of(self, numbering: Numbering, number: Int) -> Text {
  @style.replace("STYLE", numbering.style).replace("N", "{number}{@letter}")
}

test "no direction is printed with a number that's out of line" (
  size: u8,
  at: u8,
  numbering: Numbering,
  misalignment: Misalignment,
  seed: u64,
) with scenarios {
  set_time_limit(120s)
  var rng = random.new(seed)
  steps = Int(size) % 11 + 1
  place = Int(at) % steps + 1
  stop = ["", "."][rng.below(2)]
  lead = ["", "\n", " [Steep.]", " It is a fine street.", " Do this:"][rng.below(5)]
  order = ["Turn back for 90 m", "Now turn left", "[Steep.] Climb Mill Lane"][rng.below(3)]
  number = misalignment.of(numbering, if lead.ends_with(":") { 1 } else { rng.below(13) })
  extra = "{if stop.is_empty() and lead.size > 9 { "." } else { "" }}{lead}\n{number} {order}{stop}"
  expect_refused(
    to_and_fro(steps, numbering.style, stop, place, extra),
    stray_number(2 + place + extra.count("\n"), number.replace("\u{a0}", " ").trim()),
  )
}

test "a number that's due is no part of a heading, or of a story with no full stop" with scenarios {
  before = each(" It is a fine street", " (It is steep)", "\n\n## The harbour", " See Broad St.")
  (number, after) = each((" 3.", ""), (" 3.", "\n4. Rest."), ("2a.", "\n3. Rest."), ("3a)", ""))
  steps = "{to_dyers_row}{before}\n{number} Turn right into Dyers Row for 260 m.{after}"
  expect_refused(steps, stray_number(5 + before.count("\n"), number.trim()))
}

test "a direction in an indented list with no full stops is refused" with scenarios {
  list = "Look for:\n   1. A crane\n   2. Turn right into Dyers Row for 260 m"
  expect_refused("{to_dyers_row} {list}", stray_number(6, "2."))
}

test "a way back with a stray number is refused only if it turns the walker round" with scenarios {
  number = each("2a)", "   1.")
  expect_refused(
    "{to_dyers_row}\n{number} Return via Mill Lane for 90 m.",
    stray_number(5, number.trim()),
  )

  steps = "{to_dyers_row}\n\nTo get home:\n{number} Return via West Street."
  expect_revised(steps, "", "{steps}\n\nTotal distance: 360 m.")
}
