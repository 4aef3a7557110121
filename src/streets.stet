// The street map: corners, the blocks between them, and the names that a walk can use.
import ./geometry { Heading, Point, Turn, is_length }
import ./words

pub type CornerId = index of StreetMap.corners
pub type StreetId = index of StreetMap.streets
pub type PlaceId = index of StreetMap.places

// One block, walked in one direction. No two blocks join the same two corners.
pub data Move { from: CornerId, to: CornerId, street: StreetId, metres: u32 }

// A junction, a bend, or any other point on a street.
pub data Corner { label: Text, point: Point, exits: List<Move> = [] }
pub data Street { name: Text, corners: List<CornerId> = [] }
pub data Place { name: Text, corner: CornerId, is_sight: Bool }
pub type Named = street(StreetId) | place(PlaceId)

pub type StreetMap {
  pub readonly corners: List<Corner> = [],
  pub readonly streets: List<Street> = [],
  pub places: List<Place> = [],
  pub readonly labels: Map<Text, CornerId> = Map(),
  pub names: Map<List<Text>, Named> = Map(),  // The keys come from words.name_key.
  pub longest_name: Int = 0,                  // In words.
}
  // Each block leaves from the corner that lists it, and is as long as its ends are apart.
  claim every at, corner in @corners {
    every exit in corner.exits { Int(exit.from) == at and is_measured(@corners, exit) }
  }
  // A street knows of every corner that it leaves from.
  claim every corner in @corners {
    every exit in corner.exits {
      Int(exit.street) < @streets.size and @streets[exit.street].corners.has(exit.from)
    }
  }

spec fn is_measured(corners: [Corner], move: Move) -> Bool {
  (some(from), some(to)) =
    (corners.get(Int(move.from)), corners.get(Int(move.to))) else return false
  is_length(move.metres, to.point.east - from.point.east, to.point.north - from.point.north)
}

// The move is one of the map's blocks, with that block's street and length.
pub spec fn is_block(map: StreetMap, move: Move) -> Bool {
  Int(move.from) < map.corners.size and map.corners[move.from].exits.has(move)
}

pub spec fn is_on_map(map: StreetMap, moves: [Move]) -> Bool {
  every move in moves { is_block(map, move) }
}

pub fn StreetMap.new() -> StreetMap { StreetMap {} }

pub fn StreetMap.add_corner(edit self, label: Str, point: Point) {
  @corners.push(Corner { label, point })
  @labels[label] = CornerId.at(@corners, @corners.size - 1)
}

pub fn StreetMap.add_street(edit self, name: Str) -> StreetId {
  @streets.push(Street { name })
  StreetId.at(@streets, @streets.size - 1)
}

pub fn StreetMap.add_block(edit self, street: StreetId, one_end: CornerId, other_end: CornerId) {
  @add_exit(street, one_end, other_end)
  @add_exit(street, other_end, one_end)
}

fn StreetMap.add_exit(edit self, street: StreetId, from: CornerId, to: CornerId) {
  metres = u32(@corners[from].point.heading_to(@corners[to].point).metres())
  @streets[street].corners.push_unique(from)
  @corners[from].exits.push(Move { from, to, street, metres })
}

pub fn Move.reversed(self) -> Move { Move { ..self, from: @to, to: @from } }
pub fn Move.undoes(self, other: Move) -> Bool { @from == other.to and @to == other.from }
pub fn length(moves: [Move]) -> Int { moves.sum(move => Int(move.metres)) }

pub fn StreetMap.find(self, name: Str) -> Named? { @names.get(words.name_key(name)) }

pub fn StreetMap.name_of(self, named: Named) -> Str {
  match named {
    :street(street) => @streets[street].name
    :place(place) => @places[place].name
  }
}

pub spec fn heading_of(map: StreetMap, move: Move) -> Heading? {
  (from, to) = (try map.corners.get(Int(move.from)), try map.corners.get(Int(move.to)))
  Heading { east: to.point.east - from.point.east, north: to.point.north - from.point.north }
}

pub fn StreetMap.heading(self, move: Move) -> Heading {
  claim heading_of(self, move) == result

  @corners[move.from].point.heading_to(@corners[move.to].point)
}

pub fn StreetMap.turn(self, arriving: Move, leaving: Move) -> Turn {
  geometry.turn_between(@heading(arriving), @heading(leaving))
}

// Each of the street's blocks, in both directions.
pub fn StreetMap.blocks_of(self, street: StreetId) -> List<Move> {
  claim every move: Move {
    result.has(move) == (is_block(self, move) and move.street == street)
  }

  @exits_along(street).filter(exit => exit.street == street)
}

// Every way out of the street's corners, including those into other streets.
pub fn StreetMap.exits_along(self, street: StreetId) -> List<Move> {
  @streets[street].corners.flat_map(corner => @corners[corner].exits)
}

// Whether the corner is on this street, or is where this place stands.
pub fn StreetMap.is_at(self, corner: CornerId, named: Named) -> Bool {
  match named {
    :street(street) => @corners[corner].exits.any(exit => exit.street == street)
    :place(place) => @places[place].corner == corner
  }
}

// The next block for someone who is following a street. Where it forks, that's the straightest.
pub fn StreetMap.onward(self, move: Move) -> Move? {
  claim if result is some(next) {
    is_block(self, next) and next.from == move.to and next.street == move.street
  }

  exits =
    @corners[move.to].exits.filter(exit => exit.street == move.street and not exit.undoes(move))
  if exits.size == 1 { return exits[0] }  // Measuring angles is slow, and streets seldom fork.
  exits.min_by(exit => @heading(move).angle_to(@heading(exit)))
}

// The blocks that someone walks who follows a street, until it ends or starts another lap.
pub fn follow(map: StreetMap, first: Move) -> List<Move> {
  claim if is_block(map, first) { is_on_map(map, result) }

  var moves = Set.of([first]), last = first
  while map.onward(last) is some(next) and not moves.has(next) {
    moves.add(next)
    last = next
  }

  moves.keys()
}

// Names a corner as a visitor would know it. Returns none if it has only a label.
pub fn StreetMap.corner_name(self, corner: CornerId) -> Text? {
  if @places.first_where(place => place.corner == corner) is some(place) { return place.name }

  var names = List<Text>()
  for exit in @corners[corner].exits { names.push_unique(@streets[exit.street].name) }
  [first, second, ..] = names[..] else return none
  "the corner of {first} and {second}"
}

pub fn StreetMap.describe(self, corner: CornerId) -> Text {
  @corner_name(corner) else "corner {@corners[corner].label}"
}
