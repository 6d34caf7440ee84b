fn wood_of(seed: u32) -> Wood {
  var rng = random.new(seed)
  Wood.invent(edit rng)
}

test "a wood has five to eight residents, a restless one among them, and migrants" (seed: u32) {
  flock = wood_of(seed).birds
  expect 5 <= flock.count(bird => bird.is_resident()) <= 8
  expect 2 <= flock.count(bird => not bird.is_resident()) <= 3
  expect flock.any(bird => bird.habit is :restless)
}

test "a resident's perches are in its own territory, and no perch is in the water" (seed: u32) {
  wood = wood_of(seed)
  for index, bird in wood.birds {
    for perch in bird.perches {
      expect (wood.owner(perch) == index) == bird.is_resident()
      expect wood.scenery.at(perch) is not :stream
    }
  }
}

// A page of the review points out three squares, and needs another for the territory's number.
test "each resident's territory has more than three squares" (seed: u32) {
  wood = wood_of(seed)
  owners = grid.all_squares().filter_map(square => wood.owner(square))
  for index, bird in wood.birds {
    if bird.is_resident() { expect owners.count(owner => owner == index) > 3 }
  }
}

test "a territory reaches a little past its perches" {
  bird = Bird { habit: :settled, perches: [Square { x: 5, y: 5 }] }
  wood = Wood { ..wood_of(1), birds: [bird] }
  expect wood.owner(Square { x: 7, y: 6 }) == 0
  expect wood.owner(Square { x: 8, y: 5 }) is none
}
