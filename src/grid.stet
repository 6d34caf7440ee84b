// The squares that the wood is divided into.

pub const columns = 26
pub const rows = 16

const meters_per_square = 20

pub type Column = Int where 0 <= it < columns
pub type Row = Int where 0 <= it < rows

// (0, 0) is the north-west corner.
pub data Square { x: Column, y: Row }

// Returns none outside the wood.
pub fn Square.at(x: Int, y: Int) -> Square? { Square { x: try Column.of(x), y: try Row.of(y) } }

pub fn Square.distance_squared(self, other: Square) -> Int {
  (@x - other.x) * (@x - other.x) + (@y - other.y) * (@y - other.y)
}

pub fn Square.is_within(self, reach: u8, other: Square) -> Bool {
  @distance_squared(other) <= Int(reach) * Int(reach)
}

// This is rounded down to a whole number of squares.
pub fn Square.meters_to(self, other: Square) -> Int {
  @distance_squared(other).isqrt() * meters_per_square
}

pub fn all_squares() -> List<Square> {
  claim every square: Square { result.has(square) }

  var squares = List<Square>()
  for y in 0..rows {
    for x in 0..columns { squares.push(Square { x, y }) }
  }

  squares
}

expect Square.at(25, 15) == Square { x: 25, y: 15 }
expect Square.at(26, 0) is none and Square.at(0, -1) is none
expect Square { x: 0, y: 0 }.is_within(5, Square { x: 3, y: 4 })
expect not Square { x: 0, y: 0 }.is_within(5, Square { x: 4, y: 4 })
expect Square { x: 0, y: 0 }.meters_to(Square { x: 3, y: 4 }) == 100
