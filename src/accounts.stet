// Sets the learner's map beside the truth, and gives an account of what became of each bird.
part verdict_proofs

import ./birds { Bird }
import ./grouping { Grouping, Letter }
import ./season

// `label` is short, for a list.
pub table Verdict  | is_mistake: Bool | label: Str {
  split            | true             | "split"
  merged           | true             | "merged"
  migrant_counted  | true             | "counted"
  overlooked       | true             | "set aside"
  unheard          | true             | "not heard"
  strayed          | true             | "strays"
  migrant_mixed_in | true             | "mixed in"
  found            | false            | "found"
  migrant_left_out | false            | "left out"
}

claim every verdict: Verdict {
  verdict.is_mistake == (verdict is not :found | :migrant_left_out)
}

pub data Account {
  is_resident: Bool,
  // All of the bird's records.
  records: List<Size> = [],
  // The learner's territories that stand for this bird.
  territories: List<Letter> = [],
  // Its records that are in a territory which stands for another bird.
  strays: List<Size> = [],
}

// How many too many this bird adds to the learner's count.
pub fn Account.surplus(self) -> Int {
  @territories.size - if @is_resident { 1 } else { 0 }
}

pub fn Account.verdict(self) -> Verdict {
  // A bird that changes the count is always called a mistake.
  claim if @surplus() != 0 { result.is_mistake }

  judge(@is_resident, @territories.size, not @strays.is_empty(), not @records.is_empty())
}

table judge(is_resident: Bool, territories: Size, has_strays: Bool, was_heard: Bool) -> Verdict {
  true  | 0 | true  | _     => :merged
  true  | 0 | false | true  => :overlooked
  true  | 0 | false | false => :unheard
  true  | 1 | true  | _     => :strayed
  true  | 1 | false | _     => :found
  true  | _ | _     | _     => :split
  false | 0 | true  | _     => :migrant_mixed_in
  false | 0 | false | _     => :migrant_left_out
  false | _ | _     | _     => :migrant_counted
}

// There's a true account of each bird, and no territory is left out of them. Record i was sung by
// `flock[singers[i]]`.
pub spec fn are_true(accounts: [Account], flock: [Bird], singers: [Size], map: Grouping) -> Bool {
  accounts.size == flock.size
    and singers.size == map.placements.size
    and (every singer in singers { singer < flock.size })
    and (every bird, account in accounts {
      account.is_resident == flock[bird].is_resident() and account.is_true_of(bird, singers, map)
    })
    and every letter: Letter {
      if map.placements.has(:territory(letter)) {
        any account in accounts { account.territories.has(letter) }
      }
    }
}

pub spec fn Account.is_true_of(self, bird: Size, singers: [Size], map: Grouping) -> Bool {
  rises(@records)
    and rises(@strays)
    and (every i in 0..@territories.size {
      every j in 0..i { @territories[j] < @territories[i] }
    })
    and (every record: Size { @records.has(record) == (singers.get(record) == bird) })
    and (every letter: Letter {
      @territories.has(letter) == stands_for(singers, map, letter, bird)
    })
    and every record: Size {
      @strays.has(record)
        == (@records.has(record)
          and map.placements.get(record) is some(:territory(letter))
          and not @territories.has(letter))
    }
}

pub spec fn rises(records: [Size]) -> Bool {
  every i in 0..records.size {
    every j in 0..i { records[j] < records[i] }
  }
}

// Returns an account for each bird. Record i was sung by `flock[singers[i]]`.
pub fn draw_up(flock: [Bird], singers: [Size], map: Grouping) -> List<Account> {
  require singers.size == map.placements.size
  require every singer in singers { singer < flock.size }

  claim are_true(result, flock, singers, map)

  // Each record is traced to the bird that sang it, and to no other.
  claim every bird in 0..flock.size {
    every record in 0..singers.size {
      result[bird].records.has(record) == (singers[record] == bird)
    }
  }

  // The birds' surpluses add up to the error in the count.
  claim result.sum(account => account.surplus())
    == map.letters().size - flock.count(bird => bird.is_resident())

  // No split goes unreported, and no merger.
  claim every i in 0..singers.size {
    every j in 0..singers.size {
      if map.placements[i] is :territory(a)
          and map.placements[j] is :territory(b)
          and (a == b) != (singers[i] == singers[j]) {
        result[singers[i]].verdict().is_mistake or result[singers[j]].verdict().is_mistake
      }
    }
  }

  var accounts = flock.map(bird => Account { is_resident: bird.is_resident() })
  letters = map.letters()
  prove every i in 0..letters.size {
    every j in 0..i { letters[j] < letters[i] }
  }

  for at, letter in letters {
    // Each territory adds one to the count.
    invariant accounts.sum(account => account.surplus())
      == at - flock.count(bird => bird.is_resident())
    invariant every bird, account in accounts {
      account.records.is_empty()
        and account.strays.is_empty()
        and account.is_resident == flock[bird].is_resident()
    }

    invariant every account in accounts {
      every i in 0..account.territories.size {
        every j in 0..i { account.territories[j] < account.territories[i] }
      }
    }

    invariant every bird, account in accounts {
      every own: Letter {
        account.territories.has(own)
          == (letters[..at].has(own) and stands_for(singers, map, own, bird))
      }
    }

    invariant every own in letters[..at] {
      any account in accounts { account.territories.has(own) }
    }

    bird = keeper(singers, map, letter)
    prove every other in 0..accounts.size {
      stands_for(singers, map, letter, other) == (other == bird)
    }

    prove every own in accounts[bird].territories { own < letter }
    accounts[bird].territories.push(letter)
  }

  spec with_territories = accounts
  prove every bird, account in accounts {
    every own: Letter {
      account.territories.has(own) == stands_for(singers, map, own, bird)
    }
  }

  for record, singer in singers {
    // The records add nothing to it.
    invariant accounts.sum(account => account.surplus())
      == letters.size - flock.count(bird => bird.is_resident())
    invariant every bird, account in accounts {
      account.territories == with_territories[bird].territories
        and account.is_resident == flock[bird].is_resident()
    }

    invariant every account in accounts { rises(account.records) and rises(account.strays) }
    invariant every bird, account in accounts {
      every done: Size {
        account.records.has(done) == (done < record and singers[done] == bird)
      }
    }

    invariant every account in accounts {
      every done: Size {
        account.strays.has(done)
          == (account.records.has(done)
            and map.placements.get(done) is some(:territory(letter))
            and not account.territories.has(letter))
      }
    }

    edit account = accounts[singer]
    account.records.push(record)
    if map.placements[record] is :territory(letter) and not account.territories.has(letter) {
      account.strays.push(record)
    }
  }

  accounts
}

// A territory stands for the bird that was heard in it on the most mornings, and then the most
// often. A tie goes to the bird that's listed first, and so to a resident before a migrant.
pub spec fn stands_for(singers: [Size], map: Grouping, letter: Letter, bird: Size) -> Bool {
  is_heard_in(singers, map, letter, bird) and every record, other in singers {
    if is_in(map, record, letter) and other != bird { outsings(singers, map, letter, bird, other) }
  }
}

pub spec fn is_in(map: Grouping, record: Int, letter: Letter) -> Bool {
  map.placements.get(record) is some(:territory(own)) and own == letter
}

spec fn is_heard_in(singers: [Size], map: Grouping, letter: Letter, bird: Size) -> Bool {
  any record in 0..singers.size { singers[record] == bird and is_in(map, record, letter) }
}

spec fn outsings(singers: [Size], map: Grouping, letter: Letter, bird: Size, other: Size) -> Bool {
  lead = mornings_in(singers, map, letter, bird) - mornings_in(singers, map, letter, other)
  extra = songs_in(singers, map, letter, bird) - songs_in(singers, map, letter, other)
  lead > 0 or (lead == 0 and (extra > 0 or (extra == 0 and bird < other)))
}

spec fn mornings_in(singers: [Size], map: Grouping, letter: Letter, bird: Size) -> Int {
  range_list(1, season.mornings + 1).count(morning => any record in 0..singers.size {
    singers[record] == bird
      and is_in(map, record, letter)
      and map.times.get(record)?.morning == morning
  })
}

spec fn songs_in(singers: [Size], map: Grouping, letter: Letter, bird: Size) -> Int {
  range_list(0, singers.size)
    .count(record => singers[record] == bird and is_in(map, record, letter))
}

fn keeper(singers: [Size], map: Grouping, letter: Letter) -> Size {
  proved require singers.size == map.placements.size

  claim stands_for(singers, map, letter, result)

  candidates = map.records_in(:territory(letter)).map(record => singers[record])
  best = candidates.min_by(bird => {
    (mornings, songs) = presence(singers, map, letter, bird)
    (-mornings, -songs, bird)
  })

  best else panic("a territory has a record")
}

// Returns how many mornings a bird was heard on in a territory, and how many times.
fn presence(singers: [Size], map: Grouping, letter: Letter, bird: Size) -> (Size, Size) {
  proved require singers.size == map.placements.size

  claim result.0 == mornings_in(singers, map, letter, bird)
  claim result.1 == songs_in(singers, map, letter, bird)

  var was_heard = [false; season.mornings], songs: Size = 0
  for record, singer in singers {
    invariant songs
      == range_list(0, record).count(done => singers[done] == bird and is_in(map, done, letter))
    invariant every day in 0..season.mornings {
      was_heard[day] == any done in 0..record {
        singers[done] == bird and is_in(map, done, letter) and map.times[done].morning == day + 1
      }
    }

    if singer != bird or map.placements[record] != :territory(letter) { continue }
    was_heard[map.times[record].morning - 1] = true
    songs += 1
  }

  (was_heard.count(each => each), songs)
}
