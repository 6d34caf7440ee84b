// The records that kept a split bird's territories apart.
part of review

// A barrier is two records that were heard at once, and lie in two territories of one split bird.
// Whoever sang them, they'd have made the desk refuse to join those territories.
pub spec fn Review.is_barrier(self, bird: Size, one: Size, other: Size) -> Bool {
  @accounts.get(bird) is some(account)
    and account.verdict() is :split
    and @map.placements.get(one) is some(:territory(a))
    and @map.placements.get(other) is some(:territory(b))
    and a != b
    and account.territories.has(a)
    and account.territories.has(b)
    and @map.times[one] == @map.times[other]
}

pub spec fn Review.is_in_barrier(self, bird: Size, record: Size) -> Bool {
  any other in 0..@map.placements.size { @is_barrier(bird, record, other) }
}

// Returns the records of all of a bird's barriers, in order.
pub fn Review.barrier_records(self, bird: Size) -> List<Size> {
  claim every record in 0..@map.placements.size {
    result.has(record) == @is_in_barrier(bird, record)
  }

  claim every record in result { record < @records.size }
  claim accounts.rises(result)

  account = @accounts[bird]
  if account.verdict() is not :split { return [] }
  var members = List<Size>()
  for record, placement in @map.placements {
    invariant every member in members { member < record }
    invariant accounts.rises(members)
    invariant every done in 0..record {
      members.has(done)
        == (@map.placements[done] is :territory(own) and account.territories.has(own))
    }

    if placement is :territory(letter) and account.territories.has(letter) { members.push(record) }
  }

  members.filter(record => members.any(other => @were_heard_at_once(record, other)))
}

// Returns the barrier that has the lowest record numbers.
pub fn Review.first_barrier(self, bird: Size) -> (Size, Size)? {
  claim if result is none {
    every record in 0..@map.placements.size { not @is_in_barrier(bird, record) }
  }

  claim if result is some((one, other)) { @is_barrier(bird, one, other) }
  claim if result is some((one, other)) {
    every record in 0..@map.placements.size {
      not (record < one and @is_in_barrier(bird, record))
        and not (record < other and @is_barrier(bird, one, record))
    }
  }

  barring = @barrier_records(bird)
  first = try barring.first()
  second = barring.first_where(other => @were_heard_at_once(first, other))
  (first, second else panic("a barrier has two records"))
}

fn Review.were_heard_at_once(self, record: Size, other: Size) -> Bool {
  record != other and @map.times[record] == @map.times[other]
}
