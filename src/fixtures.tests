// Woods, walks and maps that several modules' tests use.
import random { Rng }
import ./birds { Bird }
import ./desk { Desk }
import ./grid { Square }
import ./grouping { Grouping, Placement }
import ./review { Review }
import ./scenery { Scenery }
import ./season { Minute, Morning, Time }
import ./survey { Record, Survey }
import ./wood { Wood }

// Starts a survey of a wood that has just these birds.
pub fn survey_of(flock: [Bird]) -> Survey {
  var rng = random.new(1)
  Survey.of_wood(Wood { scenery: Scenery.invent(edit rng), birds: flock }, rng)
}

// Starts a survey of birds that each have one perch, in the same row as the west gate.
pub fn survey_of_row(perch_columns: [grid.Column]) -> Survey {
  survey_of(perch_columns.map(x => Bird { habit: :settled, perches: [Square { x, y: 8 }] }))
}

// Walks to a square and listens there, as far as there's time to.
fn visit(edit walks: Survey, goal: Square) {
  while walks.has_time() and walks.walker != goal {
    walks.step(
      if walks.walker.x < goal.x {
        :east
      } else if walks.walker.x > goal.x {
        :west
      } else if walks.walker.y < goal.y {
        :south
      } else {
        :north
      }
    )
  }

  if walks.has_time() { walks.listen() }
}

// Walks a loop of seven stops on each morning, as a careful surveyor would.
pub fn full_survey(seed: u32) -> Survey {
  route: List<(Int, Int)> = [(4, 4), (12, 4), (21, 4), (21, 11), (13, 11), (9, 11), (4, 11)]
  var walks = Survey.new(seed)
  loop {
    starts_west = walks.walker.x == 0
    for (x, y) in route {
      visit(edit walks, if starts_west { Square { x, y } } else { Square { x: 25 - x, y: 15 - y } })
    }

    if walks.is_last_morning() { return walks }
    walks.next_morning()
  }
}

// Makes up a record that's plotted at (x, y).
pub fn record_at(minute: Minute, x: grid.Column, y: grid.Row, morning: Morning = 1) -> Record {
  Record {
    time: Time { morning, minute },
    heard_from: Square { x: 5, y: 4 },
    plotted: Square { x, y },
  }
}

// Opens the last desk, puts the first records in these places, and leaves the rest unplaced.
pub fn desk_of(records: [Record], placements: [Placement] = []) -> Desk {
  var work = Desk.new()
  work.add_records(records)
  work.open_after_walks()
  for record, placement in placements {
    while work.selected != record { work.select_in_order(1) }
    work.place(placement)
  }

  work
}

// Reviews the map that `choose` makes, given each record's position and its real singer. A record
// whose place is refused is set aside.
pub fn review_of(walks: Survey, choose: fn(Size, Size) -> Placement) -> Review {
  var map = Grouping.new(walks.records.map(record => record.time))
  for record in 0..walks.records.size { map.place(record, :aside) }
  (_, songs) = walks.truth(map.hand_in() else panic("all were set aside"))
  for record, song in songs {
    map.place(record, choose(record, song.bird)) catch _ {}
  }

  Review.new(walks, map.hand_in() else panic("all were placed"))
}

// Reviews a random map, which may be anything from nearly true to wholly muddled.
pub fn random_review(seed: u32) -> Review {
  var rng = random.new(seed)
  random_map(full_survey(seed), edit rng)
}

// The same after random walks, which may hear few birds or none, or the same ones again and again.
pub fn random_game(seed: u32) -> Review {
  var rng = random.new(seed)
  walks = random_survey(seed, edit rng)
  random_map(walks, edit rng)
}

pub fn random_survey(seed: u32, edit rng: Rng) -> Survey {
  (most_stops, roaming) = (rng.between(0, 12), rng.float())
  var walks = Survey.new(seed)
  loop {
    var goal = walks.walker
    for _ in 0..rng.between(0, most_stops) {
      if rng.chance(roaming) {
        goal = Square { x: rng.below(grid.columns), y: rng.below(grid.rows) }
      }

      visit(edit walks, goal)
    }

    if walks.is_last_morning() { return walks }
    walks.next_morning()
  }
}

fn random_map(walks: Survey, edit rng: Rng) -> Review {
  (aside_chance, slip_chance) = (rng.float().powi(2), rng.float().powi(2))
  letters = rng.between(2, grouping.letter_count)
  review_of(walks, (_, bird) => {
    if rng.chance(aside_chance) { return Placement.aside }
    :territory(if rng.chance(slip_chance) { rng.below(letters) } else { bird % letters })
  })
}

// Those maps seldom put one migrant in another's territory. This one deals the migrants' records
// out among a few territories, with a few of the residents'.
pub fn review_of_mixed_migrants(seed: u32) -> Review {
  var rng = random.new(seed)
  (walks, letters) = (full_survey(seed), rng.between(1, 4))
  flock = review_of(walks, (_, _) => :aside).wood.birds
  review_of(walks, (_, bird) => {
    if flock[bird].is_resident() and rng.chance(0.95) { return Placement.aside }
    :territory(rng.below(letters))
  })
}

// Tries to move each record in a split bird's territories to each of its others, and returns the
// pairs of records that the desk's refusals name, lowest first.
pub fn refused_pairs(marked: Review, bird: Size) -> List<(Size, Size)> {
  account = marked.accounts[bird]
  if account.verdict() is not :split { return [] }
  var pairs = List<(Size, Size)>()
  for from in account.territories {
    for record in marked.map.records_in(:territory(from)) {
      for to in account.territories {
        var map = copy marked.map
        map.place(record, :territory(to)) catch refusal {
          pairs.push((refusal.record, refusal.rival))
        }
      }
    }
  }

  pairs.sorted()
}
