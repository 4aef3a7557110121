// Reads a corner's position, which is in metres or else in degrees.
import ./geometry { Coordinate, Point }

// The map's first corner decides this. Degrees are projected onto a plane around that corner, which
// is accurate enough across a town.
pub type Grid = undecided | metres | degrees(latitude: F64, longitude: F64)

pub table BadPosition | message: Str {
  bad_metres          | "a coordinate is a number of metres, within 100,000,000 of zero"
  bad_degrees         | "expected a latitude and then a longitude, as in 51.7520N 1.2577W"
  mixed               | "a map's corners are all in metres, or all in degrees"
}

const metres_per_degree = 111_195.0

fn to_point(east: F64, north: F64) -> Point? {
  Point {
    east: try Coordinate.of(try east.round().to_int()),
    north: try Coordinate.of(try north.round().to_int()),
  }
}

fn read_degrees(text: Str, plus: Str, minus: Str, limit: F64) -> F64? {
  size = try (try (text.strip_suffix(plus) else text.strip_suffix(minus))).to_float()
  if not 0.0 <= size <= limit { return none }
  if text.ends_with(minus) { -size } else { size }
}

pub fn Grid.locate(edit self, first: Str, second: Str) -> Point {
  if not first.ends_with("N") and not first.ends_with("S") {
    if self is :degrees(_, _) { fail BadPosition.mixed }
    self = :metres
    (some(east), some(north)) =
      (first.to_float(), second.to_float()) else fail BadPosition.bad_metres
    return to_point(east, north) else fail BadPosition.bad_metres
  }

  latitude = read_degrees(first, "N", "S", 90.0) else fail BadPosition.bad_degrees
  longitude = read_degrees(second, "E", "W", 180.0) else fail BadPosition.bad_degrees
  if self is :undecided { self = :degrees(latitude, longitude) }
  :degrees(origin_latitude, origin_longitude) = self else fail BadPosition.mixed

  // A town can straddle the 180th meridian.
  across = longitude - origin_longitude
  degrees_east = across - 360.0 * (across / 360.0).round()
  to_point(
    degrees_east * metres_per_degree * origin_latitude.to_radians().cos(),
    (latitude - origin_latitude) * metres_per_degree,
  ) else panic("the Earth fits on the grid")
}

fn second_of(a: Str, b: Str, c: Str, d: Str) -> Point {
  var grid = Grid.undecided
  _ = grid.locate(a, b)
  grid.locate(c, d)
}

expect second_of("60N", "1W", "60.001N", "1.002W") == Point { east: -111, north: 111 }
expect second_of("0S", "179.999E", "0.001S", "179.999W") == Point { east: 222, north: -111 }
expect second_of("0", "0", "12.5", "-3") == Point { east: 13, north: -3 }
expect second_of("0", "0", "1N", "1E") fails :mixed
expect second_of("1N", "1E", "0", "0") fails :mixed
expect second_of("1N", "1E", "91N", "1E") fails :bad_degrees
expect second_of("1N", "1E", "1N", "-1E") fails :bad_degrees
