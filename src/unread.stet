// Looks for a sentence that may be a direction, but wasn't read as one. README.md gives the rule.
// It's only for the author's own text: a detour can move a harmless story after the last direction.
import ./directions { Direction }
import ./distances { Distance }
import ./guide { Passage }
import ./loose_ends { Sign }
import ./problem { Problem }
import ./streets { CornerId, Move, StreetMap }
import ./totals

// What a sentence is judged by. `first` and `last` are the positions of those directions.
// `metres` and `finish` are none if the walk couldn't be traced.
type Walk {
  passages: [Passage],
  first: Int,
  last: Int,
  metres: Int?,
  finish: CornerId?,
  stated_totals: Set<u32>,  // Those before or after the directions, in metres.
  labeled_total: Distance?,
}

// Returns none if there's no direction.
fn Walk.of(passages: [Passage], route: [Move]?) -> Walk? {
  first = try passages.find_where(passage => passage.is_direction())
  last = try passages.find_last_where(passage => passage.is_direction())
  metres = route.map(moves => streets.length(moves))
  outside = totals.outside_directions(passages)
  stated = outside.flat_map(passage => totals.stated_in(passage, metres))
  Walk {
    passages,
    first,
    last,
    metres,
    finish: route?.last()?.to,
    stated_totals: Set.of(stated.map(total => total.metres)),
    labeled_total: outside.flat_map(passage => totals.labeled_in(passage)).first(),
  }
}

// Whether a figure in the passage at `at` is the whole walk's length.
fn Walk.is_total(self, at: Int, figure: Distance) -> Bool {
  passage = @passages[at]
  if passage.is_direction() or not totals.stated_in(passage, @metres).has(figure) { return false }

  if at < @last { return @stated_totals.has(figure.metres) }

  // A last leg that wasn't read can be as long as the rest, so a labeled total has the last word.
  @labeled_total.map(total => totals.is_about(figure, total.metres)) else true
}

// Whether a place that the passage at `at` leads to lies beyond the legs. With no trace to go by, a
// story's place may be the finish, unless the last direction stops nowhere.
fn Walk.goes_on_to(self, at: Int, corner: CornerId) -> Bool {
  if at < @last { return false }
  if @finish is some(finish) { return corner != finish }
  at == @last or @passages[@last].direction()?.direction.has_distance_or_destination() == false
}

// Whether a sign in the passage at `at` says how far to go, or where to stop.
fn Walk.is_end(self, map: StreetMap, at: Int, sign: Sign) -> Bool {
  match sign {
    :along(_) => false
    :figure(figure) => not @is_total(at, figure)
    :goal(place) => @goes_on_to(at, map.places[place].corner)
  }
}

fn problem(sentence: [Passage]) -> Problem {
  text = sentence[0].text + sentence[1..].map(clause => clause.gap + clause.text).join("")
  Problem {
    line: sentence[0].line,
    message: "\"{text.words().list().join(" ")}\" looks like a direction, but wasn't understood; "
      + "reword it as a plain order or, if it's a story, put it in [square brackets]",
  }
}

// The first such sentence in a walk. `route` is its trace, if it has one.
pub fn find(map: StreetMap, passages: [Passage], route: [Move]?) -> Problem? {
  walk = try Walk.of(passages, route)
  var opening = walk.first, signs = List<(Int, Sign)>(), leg: Direction? = none
  for at in walk.first..passages.size {
    passage = passages[at]
    if passage.direction() is some(clause) {
      direction = clause.direction
      signs.extend(loose_ends.in_direction(clause, passage.tokens, leg).map(sign => (at, sign)))
      if edit leg is some(open) and open.goes_on_with(map, direction) {
        open.add(direction)
      } else {
        leg = copy direction
      }
    } else {
      // No leg is traced from a bare "go straight on", so its words are as unused as a story's.
      signs.extend(loose_ends.in_story(passage.tokens).map(sign => (at, sign)))
    }

    if passages.get(at + 1)?.opens_sentence == false { continue }
    if signs.any(((_, sign)) => sign is :along(_))
        and signs.any(((position, sign)) => walk.is_end(map, position, sign)) {
      return problem(passages[opening..at + 1])
    }

    opening = at + 1
    signs.clear()
  }

  none
}
