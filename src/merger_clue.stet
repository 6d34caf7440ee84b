// The two records that could have told a merged bird from the one that it was taken for.
part of review

// The clue that could have prevented a merger is a record of the merged bird, and one from the same
// turn of a bird that it was taken for. She may have put either of them anywhere.
pub spec fn Review.is_merger_clue(self, bird: Size, record: Size, reply: Size) -> Bool {
  @accounts.get(bird) is some(account)
    and account.verdict() is :merged
    and @songs.get(reply) is some(song)
    and @is_duet(bird, song.bird, record, reply)
    and any letter: Letter { @is_host(bird, letter) and @stands_for(letter, song.bird) }
}

pub spec fn Review.is_duet(self, bird: Size, other: Size, record: Size, reply: Size) -> Bool {
  record < @records.size
    and reply < @records.size
    and @songs[record].bird == bird
    and @songs[reply].bird == other
    and @records[record].time == @records[reply].time
}

pub fn Review.merger_clue(self, bird: Size) -> (Size, Size)? {
  require bird < @accounts.size

  claim never panics
  claim if result is some((record, reply)) { @is_merger_clue(bird, record, reply) }
  claim if result is none {
    every record in 0..@records.size {
      every reply in 0..@records.size { not @is_merger_clue(bird, record, reply) }
    }
  }

  if @accounts[bird].verdict() is not :merged { return none }
  for letter in @hosts(bird) {
    if @duet(bird, @keeper(letter)) is some(clue) { return clue }
  }

  none
}

// Returns a record of each of two different birds from one turn, if they were ever heard at once.
pub fn Review.duet(self, bird: Size, other: Size) -> (Size, Size)? {
  require bird < @accounts.size, other < @accounts.size

  claim if result is some((record, reply)) { @is_duet(bird, other, record, reply) }
  claim if result is none {
    every record in 0..@records.size {
      every reply in 0..@records.size { not @is_duet(bird, other, record, reply) }
    }
  }

  for record in @accounts[bird].records {
    time = @records[record].time
    reply = @accounts[other].records.first_where(each => @records[each].time == time) else continue
    return (record, reply)
  }

  none
}
