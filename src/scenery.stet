// The part of a wood that anyone can see: its stream, thickets and trees.
import random { Rng }
import ./grid { Square }

const thicket_count = 11

pub type Ground = clearing | tree | thicket | stream

pub type Scenery { ground: Map<Square, Ground> }

pub fn Scenery.invent(edit rng: Rng) -> Scenery {
  var ground = Map<Square, Ground>()
  squares = grid.all_squares()
  thickets = rng.sample(squares, thicket_count)
  for square in squares {
    is_near_thicket = thickets.any(center => center.is_within(2, square))
    ground[square] = if is_near_thicket and rng.chance(0.6) {
      :thicket
    } else if rng.chance(0.12) {
      :tree
    } else {
      :clearing
    }
  }

  for square in stream_course(edit rng) { ground[square] = :stream }

  Scenery { ground }
}

pub fn Scenery.at(self, square: Square) -> Ground {
  @ground.get(square) else panic("every square is given its ground")
}

// The stream runs from north to south, and bends back where it meets an edge.
fn stream_course(edit rng: Rng) -> List<Square> {
  var course = List<Square>(), x = rng.between(7, grid.columns - 8), drift = 0
  for y in 0..grid.rows {
    course.push(Square { x, y })
    if rng.chance(0.5) { drift = rng.between(-1, 1) }
    if Square.at(x + drift, y) is some(bend) {
      course.push_unique(bend)
      x = bend.x
    } else {
      drift = -drift
    }
  }

  course
}

test "the stream crosses every row" (seed: u32) {
  var rng = random.new(seed)
  scenery = Scenery.invent(edit rng)
  for y in 0..grid.rows {
    expect grid.all_squares().any(square => square.y == y and scenery.at(square) is :stream)
  }
}
