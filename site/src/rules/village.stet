// The parts of a village that never move.
import ./geometry { Block }
import ./grid { Square }

// Anything can pass over what's flat, only the blade's ends pass over what's low, and nothing
// passes over what's tall.
pub type Height = flat | low | tall

// `half` is how far the thing that stands on a square reaches from its center.
pub table Ground | height: Height | half: F64 | holds_props: Bool {
  grass          | :flat          | 0.0       | true
  lane           | :flat          | 0.0       | true
  pond           | :flat          | 0.0       | false
  wall           | :low           | 0.44      | false
  tree           | :tall          | 0.4       | false
  house          | :tall          | 0.5       | false
}

// Only a draft in the workshop can be without a hill road.
pub data Village { rows: List<List<Ground>>, hill_road: Square? }

pub fn Village.width(self) -> Int { @rows.first()?.size else 0 }
pub fn Village.height(self) -> Int { @rows.size }

// This is none beyond the edge of the map.
pub fn Village.ground_at(self, square: Square) -> Ground? {
  row = try @rows.get(square.row)
  try row.get(square.column)
}

pub fn Village.has(self, ground: Ground, square: Square) -> Bool { @ground_at(square) == ground }

pub fn Village.squares_of(self, ground: Ground) -> List<Square> {
  var found = List<Square>()
  for row, grounds in @rows {
    for column, here in grounds {
      if here == ground { found.push(Square { column, row }) }
    }
  }

  found
}

pub fn Ground.block_at(self, square: Square) -> Block { Block.square(square.center(), @half) }
