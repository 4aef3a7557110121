// Takes a walk through the program's stages, for the tests that look at more than what's printed.
import ./closure_file
import ./guide { Guide }
import ./layout
import ./printing
import ./proofreading
import ./revision { Revision }
import ./rounding { Rounding }
import ./routes { Blocks }
import ./slip_text
import ./slips
import ./splice
import ./streets { Move, StreetMap }
import ./town
import ./tracing { Trace }

// A walk before anything is closed.
pub data Traced { map: StreetMap, guide: Guide, trace: Trace }

pub fn traced(map: StreetMap, text: Str) -> Traced {
  walk = guide.read(map, text)
  Traced { map, trace: tracing.trace(map, walk), guide: walk }
}

pub fn Traced.revised(self, closed: Blocks, rounding: Rounding = 1) -> Revision {
  Revision(@map, @guide, @trace, closed, rounding)
}

// A walk may only be refused if its finish is out of reach, or if all of it is.
pub fn expect_rightly_refused(
  map: StreetMap,
  route: [Move],
  closed: Blocks,
  reason: splice.NoRoute,
) {
  reachable = routes.reachable(map, closed, route[0].from)
  match reason {
    :finish_cut_off => expect not reachable.has(route[route.size - 1].to)
    :nothing_left => expect route.all(move => closed.has(move) or not reachable.has(move.to))
  }
}

// Made-up closures may leave no walk, and so nothing for a test to follow. Then this checks the
// refusal, and returns none.
pub fn Traced.revised_if_open(self, closed: [Move], rounding: Rounding = 1) -> Revision? {
  @revised(Blocks.of(closed), rounding) catch reason {
    expect_rightly_refused(@map, @trace.moves, Blocks.of(closed), reason)
    return none
  }
}

// `closures` is the text of their file.
pub fn on_map(map: StreetMap, text: Str, closures: Str, rounding: Rounding = 1) -> Revision {
  traced(map, text).revised(closure_file.read(map, closures), rounding)
}

pub fn in_town(text: Str, closures: Str, rounding: Rounding = 1) -> Revision {
  on_map(town.map(), text, closures, rounding)
}

// The revised walk's text.
pub fn printed(found: Revision) -> Text { printing.text(found, layout.lay_out(found)) }

// The same, which has to pass its proofreading.
pub fn proofread(found: Revision) -> Text {
  text = printed(found)
  expect proofreading.is_faithful(found, text)
  text
}

pub fn slip(found: Revision) -> Text { slip_text.text(found, slips.plan(found)) }
