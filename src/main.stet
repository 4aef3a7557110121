// The command: it reads the files, and leaves the work to modules that use no ports.
import cli
import io
import system
import ./closure_file
import ./guide { Guide }
import ./layout
import ./map_file
import ./printing
import ./problem { Problem }
import ./proofreading
import ./report
import ./revision { Revision }
import ./streets { StreetMap }
import ./tracing { Trace }

// Splices detours into hand-written walking directions.
data Options { command: Command }

type Command =
  | revise(walk: cli.File, map: cli.File, closures: cli.File)  // print the walk with its detours
  | trace(walk: cli.File, map: cli.File)  // show how the walk's directions lie on the map

Options is cli.Cli { command as "COMMAND" }

type Failure { exit_code: u8, message: Text }

const no_route: u8 = 1
const bad_input: u8 = 2
const lost_output: u8 = 3

fn in_file(problem: Problem, file: cli.File, exit_code: u8) -> Failure {
  place = if problem.line is some(line) { "{file.text()}:{line}" } else { "{file.text()}" }
  Failure { exit_code, message: "{place}: {problem.message}" }
}

// Returns the text without a byte-order mark, and with LF at the ends of its lines.
fn read(file: cli.File) -> Text {
  text = io.read_text(file.path()) catch e {
    fail Failure { exit_code: bad_input, message: e.unquoted() }
  }

  text.trim_prefix("\u{feff}").replace("\r\n", "\n")
}

fn write(text: Str) {
  io.with_stdout(add => add(text)) catch e {
    fail Failure { exit_code: lost_output, message: "the output is incomplete: {e.unquoted()}" }
  }
}

fn load(walk_file: cli.File, map_source: cli.File) -> (StreetMap, Guide, Trace) {
  map = map_file.read(read(map_source)) catch Problem(e) { fail in_file(e, map_source, bad_input) }
  walk = guide.read(map, read(walk_file)) catch Problem(e) { fail in_file(e, walk_file, bad_input) }
  found = tracing.trace(map, walk) catch e { fail in_file(e, walk_file, no_route) }
  (map, walk, found)
}

fn trace(walk_file: cli.File, map_source: cli.File) {
  (map, walk, found) = load(walk_file, map_source)
  write(found.table(map, walk))
}

fn revise(walk_file: cli.File, map_source: cli.File, closures: cli.File) {
  (map, walk, found) = load(walk_file, map_source)
  closed = closure_file.read(map, read(closures)) catch Problem(e) {
    fail in_file(e, closures, bad_input)
  }

  start = map.describe(walk.start.corner)
  finish = map.describe(found.moves[found.moves.size - 1].to)
  revised = Revision(map, walk, found, closed) catch reason {
    message = match reason {
      :finish_cut_off => "no open way leads from {start} to the finish at {finish}"
      :nothing_left => "the closures leave none of the walk within reach of {start}"
    }

    fail Failure { exit_code: no_route, message }
  }

  laid_out = layout.lay_out(revised)
  text = printing.text(revised, laid_out)
  if not proofreading.is_faithful(revised, text) {
    message = "the revised steps could be read as another route, so they weren't printed; "
      + "try plainer directions and exact distances near the closures"

    fail Failure { exit_code: no_route, message }
  }

  write(text)
  io.print_error(report.text(revised, laid_out.checks))
}

fn run(command: Command) {
  match command {
    :revise(walk, map, closures) => revise(walk, map, closures)
    :trace(walk, map) => trace(walk, map)
  }
}

fn main() -> u8 {
  options = cli.read<Options>("detour") catch e { return cli.report(e) }
  run(options.command) catch failure {
    return io.report(failure.exit_code, "detour: {system.unquoted_line(failure.message)}")
  }

  0
}
