// The command: it reads the files, and leaves the work to modules that use no ports.
import cli
import io
import system
import ./closure_file
import ./guide { Guide }
import ./layout { Layout }
import ./map_file
import ./printing
import ./problem { Problem }
import ./proofreading
import ./report
import ./revision { Revision }
import ./rounding { Rounding }
import ./slip_text
import ./slips
import ./strays
import ./streets { StreetMap }
import ./trace_text
import ./tracing { Trace }
import ./unread

// Splices detours into hand-written walking directions.
data Options { command: Command }

type Command =
  // print the walk with its detours
  | revise(walk: cli.File, map: cli.File, closures: cli.File, Figures)
  // print a note for the old leaflet
  | slip(walk: cli.File, map: cli.File, closures: cli.File, Figures)
  // show how the walk's directions lie on the map
  | trace(walk: cli.File, map: cli.File)

data Figures {
  round: Rounding = 1,  // round each measured leg to a multiple of this, from 1 to 100
}

Options is cli.Cli { command as "COMMAND" }
Figures is cli.Cli { round as "--round METRES" }

type Failure { exit_code: u8, message: Text }

const no_route: u8 = 1
const bad_input: u8 = 2
const lost_output: u8 = 3

// A file's text, without a byte-order mark and with LF at the ends of its lines.
type Source { file: cli.File, text: Text, had_crlf: Bool }

fn read(file: cli.File) -> Source {
  text = io.read_text(file.path()) catch e {
    fail Failure { exit_code: bad_input, message: e.unquoted() }
  }

  Source {
    file,
    text: text.trim_prefix("\u{feff}").replace("\r\n", "\n"),
    had_crlf: text.contains("\r\n"),
  }
}

fn write(text: Str, with_crlf: Bool = false) {
  lines: Text = if with_crlf { text.replace("\n", "\r\n") } else { text }
  io.with_stdout(add => add(lines)) catch e {
    fail Failure { exit_code: lost_output, message: "the output is incomplete: {e.unquoted()}" }
  }
}

fn Source.blame(self, problem: Problem, exit_code: u8) -> Failure {
  line = problem.line.map(number => ":{number}") else ""
  Failure { exit_code, message: "{@file.text()}{line}: {problem.message}" }
}

// A direction that wasn't understood is often why a walk can't be followed, so it's blamed first.
fn Source.blame_walk(self, map: StreetMap, problem: Problem, exit_code: u8) -> Failure {
  cause = unread.find(map, guide.skim(map, @text), none) else return @blame(problem, exit_code)
  @blame(cause, no_route)
}

fn load(walk: Source, streets: Source) -> (StreetMap, Guide, Trace) {
  // The search for a direction that wasn't understood covered all of this walk, and found none.
  claim if succeeds {
    unread.find(result.0, result.1.passages(), result.2.moves) is none
  }

  // And so did the search for a stray step number.
  claim if succeeds { strays.find(result.0, walk.text) is none }

  map = map_file.read(streets.text) catch e { fail streets.blame(e, bad_input) }
  if strays.find(map, walk.text) is some(problem) { fail walk.blame(problem, bad_input) }
  written = guide.read(map, walk.text) catch e { fail walk.blame_walk(map, e, bad_input) }
  found = tracing.trace(map, written) catch e {
    // Up to the step that doesn't fit, it's known which words turn the walker round.
    if unread.find(map, written.passages(), none) is some(cause)
        and (cause.line else 0) <= (e.line else 0) {
      fail walk.blame(cause, no_route)
    }

    fail walk.blame_walk(map, e, no_route)
  }

  if unread.find(map, written.passages(), found.moves) is some(problem) {
    fail walk.blame(problem, no_route)
  }

  (map, written, found)
}

fn trace(walk: Source, streets: Source) {
  (map, written, found) = load(walk, streets)
  write(trace_text.text(map, written, found))
}

fn plan(walk: Source, streets: Source, closures: Source, rounding: Rounding) -> Revision {
  (map, written, found) = load(walk, streets)
  closed = closure_file.read(map, closures.text) catch e { fail closures.blame(e, bad_input) }
  start = map.describe(written.start.corner)
  finish = map.describe(found.moves[found.moves.size - 1].to)
  Revision(map, written, found, closed, rounding) catch reason {
    message = match reason {
      :finish_cut_off => "no open way leads from {start} to the finish at {finish}"
      :nothing_left => "the closures leave none of the walk within reach of {start}"
    }

    fail Failure { exit_code: no_route, message }
  }
}

// Puts the revised walk into words that can only be read as its route, or else refuses it.
fn proofread(edit revised: Revision) -> (Text, Layout) {
  for is_retry in [false, true] {
    if is_retry { revised.spell_out_ways_back() }
    laid_out = layout.lay_out(revised)
    text = printing.text(revised, laid_out)
    if proofreading.is_faithful(revised, text) { return (text, laid_out) }
  }

  finer = if revised.rounding > 1 { "a smaller --round, or " } else { "" }
  message = "the revised steps could be read as another route, so they weren't printed; "
    + "try {finer}plainer directions and exact distances near the closures"

  fail Failure { exit_code: no_route, message }
}

fn revise(walk: Source, streets: Source, closures: Source, rounding: Rounding) {
  // Nothing is printed but the very text that has been proofread.
  claim before write(printed, _) { last proofreading.is_faithful(_, printed) returned true }

  // Nor is anything printed unless the file of closures was accepted.
  claim before write(_, _) { closure_file.read returned _ }
  claim never uses Stdout except [write]

  var revised = plan(walk, streets, closures, rounding)
  (text, laid_out) = proofread(edit revised)
  write(text, walk.had_crlf)
  io.print_error(report.text(revised, laid_out.checks))
}

fn print_slip(walk: Source, streets: Source, closures: Source, rounding: Rounding) {
  // No slip is printed unless the closures were accepted, the walk that `revise` would print has
  // been proofread, and no step number is repeated.
  claim before write(_, _) { closure_file.read returned _ }
  claim before write(_, _) { last proofreading.is_faithful returned true }
  claim before write(_, _) { slips.repeated_number returned none }
  claim never uses Stdout except [write]

  var revised = plan(walk, streets, closures, rounding)
  _ = proofread(edit revised)
  if slips.repeated_number(revised.guide.steps) is some(problem) {
    fail walk.blame(problem, bad_input)
  }

  planned = slips.plan(revised)
  if proofreading.unclear_turn(revised, planned) is some(move) {
    message = "the slip's direction along {revised.map.streets[move.street].name} from "
      + "{revised.map.describe(move.from)} could lead two ways, so it wasn't printed; use revise"

    fail Failure { exit_code: no_route, message }
  }

  if not revised.changes.is_empty() { write(slip_text.text(revised, planned), walk.had_crlf) }
  io.print_error(report.for_slip(revised, planned))
}

fn run(command: Command) {
  // No command prints anything of a walk that `load` hasn't accepted.
  claim before write(_, _) { load returned _ }
  claim never uses Stdout except [write]

  match command {
    :revise(walk, map, closures, figures) =>
      revise(read(walk), read(map), read(closures), figures.round)
    :slip(walk, map, closures, figures) =>
      print_slip(read(walk), read(map), read(closures), figures.round)
    :trace(walk, map) => trace(read(walk), read(map))
  }
}

fn main() -> u8 {
  options = cli.read<Options>("detour") catch e { return cli.report(e) }
  run(options.command) catch failure {
    return io.report(failure.exit_code, "detour: {system.unquoted_line(failure.message)}")
  }

  0
}
