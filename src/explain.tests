import extra/tui
import ./birds { Bird, Habit }
import ./fixtures { review_of, survey_of }
import ./grid { Square }
import ./grouping { Grouping, Placement }
import ./survey { Survey }

const a = Placement.territory(0)
const b = Placement.territory(1)
const c = Placement.territory(2)

// The learner listens at the gate for all of some mornings. Wrens 1 and 2 and a migrant are by the
// west gate, and Wren 3 is by the east one.
fn survey_at_gates(mornings: Int) -> Survey {
  flock: List<Bird> = [
    Bird { habit: :restless, perches: [Square { x: 2, y: 4 }] },
    Bird { habit: :settled, perches: [Square { x: 2, y: 12 }] },
    Bird { habit: :settled, perches: [Square { x: 22, y: 8 }] },
    Bird { habit: :migrant(1), perches: [Square { x: 6, y: 8 }] },
  ]
  var walks = survey_of(flock)
  for _ in 0..mornings {
    while walks.has_time() { walks.listen() }
    walks.next_morning()
  }

  walks
}

// Reviews three mornings, with one placement for all of each bird's records.
fn by_bird(placements: [Placement]) -> Review {
  review_of(survey_at_gates(3), (_, bird) => placements[bird])
}

test "the summary compares the counts, and isn't fooled by mistakes that cancel" {
  expect summary(by_bird([a, b, c, :aside]))
    == "You counted 3 territories, and there were 3. A faultless map!"
  expect summary(by_bird([a, b, c, :territory(3)])).ends_with("That's 1 too many.")
  expect summary(by_bird([a, :aside, :aside, :aside])).ends_with("That's 2 too few.")
  expect summary(by_bird([a, b, :aside, c])).ends_with("your mistakes cancel out.")
  expect summary(by_bird([a, b, c, b])).ends_with("some records are with the wrong bird.")
}

test "a split names the territories" {
  marked = review_of(survey_at_gates(3), (record, bird) => if bird == 0 {
    :territory(record % 3)
  } else {
    :aside
  })

  expect verdict(marked, 0).starts_with(
    "Split: the restless Wren 1 is one bird, but you counted it 3 times, as A, B and C."
  )
}

test "a merger names the other bird, and the records that told them apart if there are any" {
  expect verdict(by_bird([a, b, a, :aside]), 2)
    == "Merger: Wren 3 has no territory on your map. It went into A with Wren 1. "
      + "You never heard them at once. Stopping between them might have told them apart."

  marked = by_bird([a, a, c, :aside])
  (record, reply) = marked.duet(1, 0) else panic("the neighbors were heard at once")
  expect marked.records[record].time == marked.records[reply].time
  expect marked.songs[record].bird == 1 and marked.songs[reply].bird == 0
  expect verdict(marked, 1).ends_with("#{record + 1} and #{reply + 1} were heard at once.")
}

test "a migrant's verdict gives the morning of its visit" {
  migrant = "Migrant 1 (here on morning 1 only)"
  expect verdict(by_bird([a, b, :aside, c]), 3).starts_with("You gave C to {migrant}.")
  expect verdict(by_bird([a, b, c, :aside]), 3) == "You were right to set aside {migrant}."
}

test "a lost resident's verdict says whether the records could have shown it" {
  nothing = by_bird([:aside, :aside, :aside, :aside])
  expect verdict(nothing, 1).contains("on 2 different mornings, so it couldn't be a migrant")
  expect verdict(nothing, 2).contains("on just one morning, so that was a fair call")
  expect verdict(review_of(survey_at_gates(1), (_, _) => :aside), 2)
    == "You never heard Wren 3. None of your stops was within earshot of its perches."
}

test "the bird that survives a merger is told of it" {
  expect verdict(by_bird([a, b, a, :aside]), 0)
    == "You found the restless Wren 1 as A. You also took Wren 3 for it."
  expect verdict(by_bird([a, b, a, :aside]), 1) == "You found Wren 2 as B."
}

test "a resident that was silent while she was near is told apart from one she never approached" {
  rare_visitor = List.filled(999, Square { x: 20, y: 8 }) + [Square { x: 2, y: 8 }]
  flock: List<Bird> = [Bird { habit: :settled, perches: rare_visitor }]
  var walks = survey_of(flock)
  walks.listen()
  expect verdict(review_of(walks, (_, _) => :aside), 0).contains("You made 1 stop within earshot")
}

// Every bird is within earshot of the west gate. The migrants come on the last morning, so their
// records have numbers of three digits.
fn crowded_survey() -> Survey {
  habits: List<Habit> = [
    :restless,
    :settled,
    :settled,
    :settled,
    :settled,
    :settled,
    :migrant(5),
    :migrant(5),
  ]
  flock = habits.map(habit => Bird { habit, perches: [Square { x: 3, y: 8 }] })
  var walks = survey_of(flock)
  loop {
    while walks.has_time() { walks.listen() }
    if walks.is_last_morning() { return walks }
    walks.next_morning()
  }
}

// Splits Wren 1 into `parts`, with a barrier between Migrant 1 and `rival`, and strays in `hosts`
// other territories.
fn wordy_split(walks: Survey, parts: Size, hosts: Size, rival: Size) -> Review {
  truth = review_of(walks, (_, _) => :aside)
  barrier = truth.duet(6, rival) else panic("they were heard at once")
  var map = copy truth.map
  map.place(barrier.0, :territory(0))
  map.place(barrier.1, :territory(1))
  for letter in 0..parts { fill(edit map, letter, truth.accounts[0].records, 1) }
  for host in 0..hosts {
    count = if hosts <= 2 { 5 } else { 1 }
    fill(edit map, parts + host, truth.accounts[1 + host % 5].records, 3 * count)
    fill(edit map, parts + host, truth.accounts[0].records, count)
  }

  review_of(walks, (record, _) => map.placements[record])
}

// Moves `count` of these records from aside into a territory.
fn fill(edit map: Grouping, letter: grouping.Letter, records: [Size], count: Size) {
  for _ in 0..count {
    spare = records.first_where(
      record => map.placements[record] is :aside and map.rival(record, :territory(letter)) is none
    )
    map.place(spare else panic("there are enough records"), :territory(letter))
  }
}

test "a split's words fit with a barrier, however many territories and strays it has" {
  set_time_limit(120s)
  walks = crowded_survey()
  for parts in 2..=grouping.letter_count {
    for hosts in Set.of([2, grouping.letter_count - parts]) {
      if parts + hosts > grouping.letter_count { continue }
      for rival in [0, 7] {
        said = verdict(wordy_split(walks, parts, hosts, rival), 0)
        expect said.contains("were heard at once") and said.contains("You put") == (hosts > 0)

        // The hosts could have been migrants, whose names are longer.
        longest = said.replace("with Wren", "with Migrant")
        expect tui.wrap([tui.Run { text: longest }], 78).size <= 3
      }
    }
  }
}

test "a counted migrant's words fit with a decoy, however many territories it has" {
  walks = crowded_survey()
  truth = review_of(walks, (_, _) => :aside)
  (migrant, wren) = (truth.accounts[6].records, truth.accounts[0].records)
  var map = copy truth.map

  // It has a stray in each of two of a wren's territories, and the wren has a decoy in C.
  for host in 0..2 {
    fill(edit map, host, wren, 1)
    fill(edit map, host, migrant, 1)
  }

  fill(edit map, 2, migrant, 2)
  fill(edit map, 2, wren.filter(record => record >= 99), 1)
  for letter in 3..migrant.size - 1 {
    fill(edit map, letter, migrant, 1)
    said = verdict(review_of(walks, (record, _) => map.placements[record]), 6)
    expect said.contains("C had another morning's song") and said.contains("You put 2")

    // Each of the other birds could have been a migrant, whose name is longer.
    expect tui.wrap([tui.Run { text: said.replace("Wren", "Migrant") }], 78).size <= 3
  }
}
