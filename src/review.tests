import ./explain
import ./fixtures { full_survey, refused_pairs, review_of }

test "the true map is accepted, and has no mistakes but birds that weren't heard" (seed: u32) {
  walks = full_survey(seed)
  flock = review_of(walks, (_, _) => :aside).wood.birds
  marked =
    review_of(walks, (_, bird) => if flock[bird].is_resident() { :territory(bird) } else { :aside })
  for bird, account in marked.accounts {
    if account.is_resident {
      expect marked.records_of(bird, :territory(bird)) == account.records
    }

    expect account.verdict().is_mistake == (account.is_resident and account.records.is_empty())
  }
}

// Some of the letters are mixed up, so there are splits and mergers of every sort.
fn muddled_review(seed: u32) -> Review {
  review_of(full_survey(seed), (record, bird) => match (record + Int(seed)) % 7 {
    0 => :aside
    1 | 2 => :territory(record % 13)
    else => :territory(bird / 2)
  })
}

test "a trail has its bird's records, and the others behind its verdict, each once" (seed: u32) {
  marked = muddled_review(seed)
  for bird in marked.birds() {
    trail = marked.trail(bird)
    said = explain.verdict(marked, bird)
    barring = refused_pairs(marked, bird).map(pair => pair.0)
    for record, song in marked.songs {
      was_taken_for = marked.map.placements[record] is :territory(letter)
        and marked.accounts[song.bird].territories.has(letter)
        and not marked.records_of(bird, :territory(letter)).is_empty()
      is_decoy = marked.wood.birds[bird].habit is :migrant(visit)
        and marked.records[record].time.morning != visit
        and marked.map.placements[record] is :territory(letter)
        and marked.accounts[bird].territories.has(letter)
      is_named = said.contains("#{record + 1} ")
      is_behind = song.bird == bird or was_taken_for or barring.has(record) or is_decoy or is_named
      expect trail.count(each => each == record) == if is_behind { 1 } else { 0 }
    }
  }
}

test "the pages have each mistake, ahead of the rest, and wrap around" (seed: u32) {
  var marked = muddled_review(seed), mistakes = List<Bool>()
  marked.turn_page(1)
  while marked.current_bird() is some(bird) {
    mistakes.push(marked.accounts[bird].verdict().is_mistake)
    marked.turn_page(1)
  }

  expect mistakes.reversed().is_sorted()
  expect mistakes.count(is_mistake => is_mistake)
    == marked.accounts.count(account => account.verdict().is_mistake)
  marked.turn_page(-1)
  expect marked.current_bird() == marked.birds().last()
}
