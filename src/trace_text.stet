// Words the table that `trace` prints.
import unicode
import ./distances
import ./guide { Guide }
import ./streets { StreetMap }
import ./tracing { Trace }

// Shows the author how their directions were read, with a line for each leg.
pub fn text(map: StreetMap, guide: Guide, trace: Trace) -> Text {
  var rows: List<List<Text>> = [["Step", "Street", "Metres", "To"]]
  for index, leg in guide.legs {
    moves = trace.leg(index)
    street = map.streets[moves[0].street].name
    end = map.describe(moves[moves.size - 1].to)
    rows.push(["{leg.step}", street, "{streets.length(moves)}", end])
  }

  "From {map.describe(guide.start.corner)}, {distances.show(streets.length(trace.moves))} on the map:\n"
    + unicode.format_table(rows, [:right, :left, :right, :left])
}
