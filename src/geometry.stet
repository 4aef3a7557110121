// Points on the map, and the turns between them. It's all whole numbers, so that rounding can never
// swap left and right.

// In metres. This is wide enough for any grid of the Earth.
pub type Coordinate = Int where -100_000_000 <= it <= 100_000_000
pub data Point { east: Coordinate, north: Coordinate }

type Offset = Int where -200_000_000 <= it <= 200_000_000
pub data Heading { east: Offset, north: Offset }

pub fn Point.heading_to(self, other: Point) -> Heading {
  claim result.east == other.east - @east and result.north == other.north - @north

  Heading { east: other.east - @east, north: other.north - @north }
}

// A straight line that goes this far east and north is within half a metre of `metres`.
pub spec fn is_length(metres: Int, east: Int, north: Int) -> Bool {
  (low, high) = (max(2 * metres - 1, 0), 2 * metres + 1)
  metres >= 0 and low * low <= 4 * (east * east + north * north) < high * high
}

pub fn Heading.metres(self) -> Int {
  claim is_length(result, @east, @north)

  ((4 * (@east * @east + @north * @north)).isqrt() + 1) / 2
}

// How far `other` goes in this direction, scaled by this heading's length.
fn Heading.forward(self, other: Heading) -> Int { @east * other.east + @north * other.north }

// How far `other` goes to the left of this direction, on the same scale.
fn Heading.leftward(self, other: Heading) -> Int { @east * other.north - @north * other.east }

// The angle between two headings, in radians, to whichever side.
pub fn Heading.angle_to(self, other: Heading) -> F64 {
  F64(@leftward(other).abs()).atan2(F64(@forward(other)))
}

pub type Side = left | right | ahead | behind

pub table Turn | side: Side | phrase: Str {
  straight     | :ahead     | "go straight on"
  bear_left    | :left      | "bear left"
  left         | :left      | "turn left"
  sharp_left   | :left      | "turn sharp left"
  bear_right   | :right     | "bear right"
  right        | :right     | "turn right"
  sharp_right  | :right     | "turn sharp right"
  back         | :behind    | "turn back"
}

// Says where `leaving` points for a walker who faces along `arriving`. Facing north, the left hand
// points west. Ahead and behind each cover 45 degrees to either side.
pub spec fn points_to(side: Side, arriving: Heading, leaving: Heading) -> Bool {
  (hand_east, hand_north) = (-arriving.north, arriving.east)
  to_left = hand_east * leaving.east + hand_north * leaving.north
  to_front = arriving.east * leaving.east + arriving.north * leaving.north
  match side {
    :left => to_left > 0
    :right => to_left < 0
    :ahead => -to_front <= to_left <= to_front
    :behind => to_front <= to_left <= -to_front
  }
}

// Whether an author could fairly say that `leaving` is on this side.
pub fn Side.fits(self, arriving: Heading, leaving: Heading) -> Bool {
  claim result == points_to(self, arriving, leaving)

  (forward, leftward) = (arriving.forward(leaving), arriving.leftward(leaving))
  match self {
    :left => leftward > 0
    :right => leftward < 0
    :ahead => leftward.abs() <= forward
    :behind => leftward.abs() <= -forward
  }
}

// Up to about 22 degrees is straight on, up to 45 is bearing, and over 135 is sharp.
pub fn turn_between(arriving: Heading, leaving: Heading) -> Turn {
  claim points_to(result.side, arriving, leaving)

  (forward, leftward) = (arriving.forward(leaving), arriving.leftward(leaving))
  sideways = leftward.abs()
  if 5 * sideways <= 2 * forward { return :straight }
  if sideways == 0 { return :back }
  if sideways <= forward {
    return if leftward > 0 { :bear_left } else { :bear_right }
  }

  if sideways < -forward {
    return if leftward > 0 { :sharp_left } else { :sharp_right }
  }

  if leftward > 0 { :left } else { :right }
}

pub table Compass | word: Str    | heading: Heading {
  north           | "north"      | Heading { east: 0, north: 1 }
  northeast       | "north-east" | Heading { east: 1, north: 1 }
  east            | "east"       | Heading { east: 1, north: 0 }
  southeast       | "south-east" | Heading { east: 1, north: -1 }
  south           | "south"      | Heading { east: 0, north: -1 }
  southwest       | "south-west" | Heading { east: -1, north: -1 }
  west            | "west"       | Heading { east: -1, north: 0 }
  northwest       | "north-west" | Heading { east: -1, north: 1 }
}

// Whether going along `heading` makes any progress in this direction.
pub fn Compass.fits(self, heading: Heading) -> Bool { @heading.forward(heading) > 0 }

// Whether `heading` is at this point of the compass or one next to it.
pub fn Compass.is_near(self, heading: Heading) -> Bool { @fits(heading.compass().heading) }

pub fn Heading.compass(self) -> Compass {
  Compass.all.min_by(compass => @angle_to(compass.heading)) else panic("there are eight points")
}
