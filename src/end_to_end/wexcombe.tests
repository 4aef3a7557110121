// The example's files, and the walks and closures on its map that several subjects' tests share.

pub const example_walk: [u8] = embed "../../examples/walk.txt"
pub const example_map: [u8] = embed "../../examples/old-town.map"
pub const example_closures: [u8] = embed "../../examples/closures.txt"
pub const example_revised: [u8] = embed "../../examples/revised.txt"
pub const example_slip: [u8] = embed "../../examples/slip.txt"

pub const to_the_mill = """
  1. Head east along High Street for 180 m.
  2. Turn left into Mill Lane and walk 90 m to the Old Mill.
  """

pub const to_dyers_row = """
  1. Head east along High Street for 180 m.
  2. Turn left into Mill Lane and walk 180 m to Dyers Row.
  """

pub const by_the_quay = "Dyers Row between Fish Street and the Town Quay"
