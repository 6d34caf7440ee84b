// Invents a wood, and settles wrens in it.
import random { Rng }
import ./birds { Bird, Habit }
import ./grid { Square }
import ./scenery { Scenery }
import ./season { Morning }

// These distances are in squares. Neighbors are close enough for their records to mingle.
const home_spacing = 5
const perch_spacing = 2
const territory_reach_squared = 5

// The residents come first in `birds`.
pub data Wood { scenery: Scenery, birds: List<Bird> }

// How many perches a bird looks for, and the least and the most that it flies to reach a new one.
table ranging(habit: Habit) -> (Int, u8, u8) {
  :settled    => (3, 1, 2)
  :restless   => (4, 2, 4)
  :migrant(_) => (2, 0, 1)
}

pub fn Wood.invent(edit rng: Rng) -> Wood {
  var wood = Wood { scenery: Scenery.invent(edit rng), birds: [] }
  restless_count = rng.between(1, 2)
  for index in 0..rng.between(5, 8) {
    habit: Habit = if index < restless_count { :restless } else { :settled }
    if not wood.settle(habit, home_spacing, edit rng) { break }
  }

  for index in 0..wood.birds.size { wood.add_perches(index, edit rng) }

  for _ in 0..rng.between(2, 3) {
    visit: Morning = rng.between(1, season.mornings)

    // A migrant takes the widest gap that there is between the other birds.
    for spacing in reverse perch_spacing..home_spacing {
      if not wood.settle(:migrant(visit), u8(spacing), edit rng) { continue }
      wood.add_perches(wood.birds.size - 1, edit rng)
      break
    }
  }

  wood
}

// Returns the resident whose territory has this square in it.
pub fn Wood.owner(self, square: Square) -> Size? {
  residents = @birds.filter(bird => bird.is_resident())
  nearest = try residents.find_min_by(bird => distance_squared_to(bird, square))
  if distance_squared_to(residents[nearest], square) > territory_reach_squared { return none }
  nearest
}

fn distance_squared_to(bird: Bird, square: Square) -> Int {
  distances = bird.perches.map(perch => perch.distance_squared(square))
  distances.min() else panic("a bird has a perch")
}

// Adds a bird that has one perch, clear of the other birds. Returns false if there's no room.
fn Wood.settle(edit self, habit: Habit, spacing: u8, edit rng: Rng) -> Bool {
  sites = grid.all_squares().filter(square => {
    is_inland(square) and not @birds.any(bird => has_perch_within(bird, spacing, square))
  })

  home = @choose_cover(sites, edit rng) else return false
  @birds.push(Bird { habit, perches: [home] })
  true
}

// A bird that's hemmed in by its neighbors makes do with fewer perches.
fn Wood.add_perches(edit self, index: Size, edit rng: Rng) {
  (wanted, shortest, longest) = ranging(@birds[index].habit)
  var rivals = copy @birds
  _ = rivals.remove(index)
  while @birds[index].perches.size < wanted {
    sites = grid.all_squares().filter(square => {
      has_perch_within(@birds[index], longest, square)
        and not has_perch_within(@birds[index], shortest, square)
        and not rivals.any(rival => has_perch_within(rival, perch_spacing, square))
    })

    perch = @choose_cover(sites, edit rng) else return
    @birds[index].perches.push(perch)
  }
}

// Wrens like thick cover best.
fn Wood.choose_cover(self, sites: [Square], edit rng: Rng) -> Square? {
  appeal = sites.map(site => match @scenery.at(site) {
    :thicket => 6.0
    :tree => 3.0
    :clearing => 1.0
    :stream => 0.0
  })

  sites[try rng.weighted(appeal)]
}

fn has_perch_within(bird: Bird, reach: u8, square: Square) -> Bool {
  bird.perches.any(perch => perch.is_within(reach, square))
}

fn is_inland(square: Square) -> Bool {
  0 < square.x < grid.columns - 1 and 0 < square.y < grid.rows - 1
}
