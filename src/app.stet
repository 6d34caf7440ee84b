// The state of the program. This module knows nothing about the screen.
import random
import ./scenery { Scenery }

// The same number always gives the same wood.
pub type WoodNumber = u32

pub data App { number: WoodNumber, scenery: Scenery }

pub fn App.new(number: WoodNumber) -> App {
  var rng = random.new(number)
  App { number, scenery: Scenery.invent(edit rng) }
}

// Any number will do for a wood, but a short one is easier to pass on to a friend.
pub fn random_wood_number() -> WoodNumber { u32(1 + Random.below(9999)) }
