// Puts a review into words.
import ./grouping { Letter, letter_name }
import ./review { Review }
import ./survey
import ./wording { name_with_territory, record_name }

// Residents and migrants are numbered separately, from 1.
pub fn bird_name(marked: Review, bird: Size) -> Text {
  is_resident = marked.accounts[bird].is_resident
  number = marked.accounts[..=bird].count(account => account.is_resident == is_resident)
  if is_resident { "Wren {number}" } else { "Migrant {number}" }
}

pub fn singer(marked: Review, record: Size) -> Text { bird_name(marked, marked.songs[record].bird) }

pub fn summary(marked: Review) -> Text {
  counted = marked.map.letters().size
  real = marked.accounts.count(account => account.is_resident)
  remark = if counted != real {
    "That's {(counted - real).abs()} too {if counted > real { "many" } else { "few" }}."
  } else if marked.accounts.any(account => account.surplus() != 0) {
    "The count is right, but only because your mistakes cancel out."
  } else if marked.accounts.any(account => account.verdict().is_mistake) {
    "You found them all, though some records are with the wrong bird."
  } else {
    "A faultless map!"
  }

  "You counted {counted.with_noun("territory", "territories")}, and there were {real}. {remark}"
}

// Says what became of a bird, and what might have shown the learner the truth.
pub fn verdict(marked: Review, bird: Size) -> Text {
  account = marked.accounts[bird]
  own = letter_list(account.territories)
  match account.verdict() {
    :split =>
      "Split: {overcount(marked, bird)} {barrier_remark(marked, bird)}{stray_remark(marked, bird)}"
    :merged => {
      "Merger: {introduce(marked, bird)} has no territory on your map. It went into "
        + "{host_list(marked, bird)}. {clue_remark(marked, bird)}"
    }
    :migrant_counted => {
      "You gave {own} to {introduce(marked, bird)}. {decoy_remark(marked, bird)}"
        + stray_remark(marked, bird)
    }
    :overlooked =>
      "You set aside all that you heard of {introduce(marked, bird)}. {aside_remark(marked, bird)}"
    :unheard => "You never heard {introduce(marked, bird)}. {coverage_remark(marked, bird)}"
    :found | :strayed => {
      "You found {introduce(marked, bird)} as {own}.{stray_remark(marked, bird)}"
        + guest_remark(marked, bird)
    }
    :migrant_mixed_in => {
      "You mixed {introduce(marked, bird)} into {host_list(marked, bird)}. {harm_remark(marked, bird)}"
    }
    :migrant_left_out => "You were right to set aside {introduce(marked, bird)}."
  }
}

fn introduce(marked: Review, bird: Size) -> Text {
  name = bird_name(marked, bird)
  match marked.wood.birds[bird].habit {
    :settled => name
    :restless => "the restless {name}"
    :migrant(morning) => "{name} (here on morning {morning} only)"
  }
}

// A long list of letters, a barrier and some strays only fit on the page with the shorter wording.
fn overcount(marked: Review, bird: Size) -> Text {
  own = marked.accounts[bird].territories
  name = introduce(marked, bird)
  if own.size > 4 and marked.first_barrier(bird) is not none {
    "you counted {name} as {letter_list(own)}."
  } else {
    "{name} is one bird, but you counted it {times(own.size)}, as {letter_list(own)}."
  }
}

fn barrier_remark(marked: Review, bird: Size) -> Text {
  (first, second) = marked.first_barrier(bird) else return "They never sang at once."
  (one, other) = (name_with_territory(marked.map, first), name_with_territory(marked.map, second))
  if [first, second].filter(record => marked.songs[record].bird != bird) is [intruder] {
    "{one} and {other} were heard at once, but {record_name(intruder)} was {singer(marked, intruder)}."
  } else {
    "{one} ({singer(marked, first)}) and {other} ({singer(marked, second)}) were heard at once."
  }
}

fn decoy_remark(marked: Review, migrant: Size) -> Text {
  decoy = marked.decoys(migrant).first()
    else return "A territory needs songs from one patch on several mornings."

  "{territory_of(marked, decoy)} had another morning's song, but {record_name(decoy)} was {singer(marked, decoy)}."
}

// A migrant that's mixed in adds no territory itself, but it can stop two from being joined, or
// make another migrant's look real.
fn harm_remark(marked: Review, migrant: Size) -> Text {
  for bird in marked.birds() {
    barring = marked.barrier_records(bird)
    song = barring.first_where(record => marked.songs[record].bird == migrant) else continue
    return "Its song {record_name(song)} kept apart the territories of {bird_name(marked, bird)}, which you split."
  }

  decoys = marked.birds().flat_map(bird => marked.decoys(bird))
  decoy = marked.accounts[migrant].records.first_where(record => decoys.has(record))
    else return "The count is unharmed."

  "Its song {record_name(decoy)} made {territory_of(marked, decoy)} look like a resident's."
}

fn territory_of(marked: Review, decoy: Size) -> Char {
  letter_name(marked.map.letter_of(decoy) else panic("a decoy is in a territory"))
}

fn stray_remark(marked: Review, bird: Size) -> Text {
  count = marked.accounts[bird].strays.size
  if count == 0 {
    ""
  } else {
    " You put {count} of its records in {host_list(marked, bird)}."
  }
}

// The bird that survives a merger shouldn't be reported as if nothing had happened to it.
fn guest_remark(marked: Review, bird: Size) -> Text {
  own = marked.accounts[bird].territories
  guests = marked.birds().filter(other => marked.hosts(other).any(letter => own.has(letter)))
  if guests.is_empty() { return "" }
  names = if guests.size > 3 {
    "{guests.size} other birds"
  } else {
    in_words(guests.map(guest => bird_name(marked, guest)))
  }

  " You also took {names} for it."
}

fn clue_remark(marked: Review, bird: Size) -> Text {
  if marked.merger_clue(bird) is some((record, reply)) {
    return "The clue was that {record_name(record)} and {record_name(reply)} were heard at once."
  }

  "You never heard them at once. Stopping between them might have told them apart."
}

fn aside_remark(marked: Review, bird: Size) -> Text {
  mornings =
    Set.of(marked.accounts[bird].records.map(record => marked.records[record].time.morning))
  if mornings.size == 1 {
    "You heard it on just one morning, so that was a fair call. It needed more stops nearby."
  } else {
    "You heard it on {mornings.size} different mornings, so it couldn't be a migrant."
  }
}

fn coverage_remark(marked: Review, bird: Size) -> Text {
  perches = marked.wood.birds[bird].perches
  near =
    marked.stops.count(stop => perches.any(perch => perch.is_within(survey.earshot, stop.place)))
  if near == 0 {
    return "None of your stops was within earshot of its perches."
  }

  "You made {near.with_noun("stop", "stops")} within earshot of one of its perches, but it didn't sing there then."
}

// A bird's strays can be anywhere, so with more than two hosts this only has room for the letters.
fn host_list(marked: Review, bird: Size) -> Text {
  hosts = marked.hosts(bird)
  if hosts.size > 2 { return letter_list(hosts) }
  in_words(
    hosts.map(letter => "{letter_name(letter)} with {bird_name(marked, marked.keeper(letter))}")
  )
}

fn letter_list(letters: [Letter]) -> Text {
  in_words(letters.map(letter => "{letter_name(letter)}"))
}

fn times(count: Int) -> Text {
  if count == 2 { "twice" } else { "{count} times" }
}

fn in_words(items: [Text]) -> Text {
  if items.size < 2 { return items.join("") }
  "{items[..items.size - 1].join(", ")} and {items[items.size - 1]}"
}
