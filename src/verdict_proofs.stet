// What each verdict says about the learner's map. Record i was sung by bird `singers[i]`.
part of accounts

// Each kind of verdict is given in just its own case. NOTES.md defines a split, a merger and a
// stray.
pub proof fn verdict_is_earned(account: Account, bird: Size, singers: [Size], map: Grouping) {
  require singers.size == map.placements.size, account.is_true_of(bird, singers, map)

  spec is_counted = any letter: Letter { stands_for(singers, map, letter, bird) }
  spec is_counted_twice = any one: Letter {
    any other: Letter {
      one != other and stands_for(singers, map, one, bird) and stands_for(singers, map, other, bird)
    }
  }

  spec is_taken_for_another = any letter: Letter {
    is_heard_in(singers, map, letter, bird) and not stands_for(singers, map, letter, bird)
  }

  claim account.verdict()
    == if not account.is_resident {
      if is_counted {
        :migrant_counted
      } else if is_taken_for_another {
        :migrant_mixed_in
      } else {
        :migrant_left_out
      }
    } else if is_counted_twice {
      :split
    } else if is_counted {
      if is_taken_for_another { :strayed } else { :found }
    } else if is_taken_for_another {
      :merged
    } else {
      if singers.has(bird) { :overlooked } else { :unheard }
    }

  prove is_counted == (account.territories.size >= 1) by {
    if account.territories.size >= 1 { prove account.territories.has(account.territories[0]) }
  }

  prove is_counted_twice == (account.territories.size >= 2) by {
    if account.territories.size >= 2 { prove account.territories.has(account.territories[1]) }
  }

  prove is_taken_for_another == (account.strays.size >= 1) by {
    if account.strays.size >= 1 { prove account.strays.has(account.strays[0]) }
  }
}

// She's never charged with a mistake that she didn't make, whichever bird a territory stands for.
pub proof fn charge_has_grounds(
  accounts: [Account],
  flock: [Bird],
  singers: [Size],
  map: Grouping,
  bird: Size,
) {
  require are_true(accounts, flock, singers, map), bird < flock.size

  // A split bird has records in two territories.
  claim if accounts[bird].verdict() is :split {
    any one: Letter {
      any other: Letter {
        one != other
          and is_heard_in(singers, map, one, bird)
          and is_heard_in(singers, map, other, bird)
      }
    }
  }

  // A bird that's said to have been taken for another shares a territory with another.
  claim if accounts[bird].verdict() is :merged | :strayed | :migrant_mixed_in {
    any letter: Letter {
      any other in 0..flock.size {
        other != bird
          and is_heard_in(singers, map, letter, bird)
          and is_heard_in(singers, map, letter, other)
      }
    }
  }

  verdict_is_earned(accounts[bird], bird, singers, map)
}

// A true map is charged with no split or merger, whatever its letters and whatever it sets aside.
// Each resident on it is found, and each migrant that it sets aside is left out.
pub proof fn true_map_is_cleared(
  accounts: [Account],
  flock: [Bird],
  singers: [Size],
  map: Grouping,
  bird: Size,
) {
  require are_true(accounts, flock, singers, map), bird < flock.size
  require every i in 0..singers.size {
    every j in 0..singers.size {
      if map.placements[i] is :territory(a) and map.placements[j] is :territory(b) {
        (a == b) == (singers[i] == singers[j])
      }
    }
  }

  spec is_mapped = any letter: Letter { is_heard_in(singers, map, letter, bird) }
  claim if flock[bird].is_resident() {
    if is_mapped {
      accounts[bird].verdict() is :found
    } else {
      accounts[bird].verdict() is :overlooked | :unheard
    }
  } else {
    accounts[bird].verdict() == if is_mapped { :migrant_counted } else { :migrant_left_out }
  }

  verdict_is_earned(accounts[bird], bird, singers, map)
}
