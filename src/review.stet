// The review of a map that has been handed in: an overview, and then a page for each bird.
import ./accounts { Account }
import ./birds { Song }
import ./grouping { Answer, Grouping, Letter, Placement }
import ./survey { Record, Stop, Survey, are_times_of }
import ./wood { Wood }

pub type Review {
  pub readonly wood: Wood,
  pub readonly stops: List<Stop>,
  pub readonly records: List<Record>,
  // `songs[i]` is the truth behind `records[i]`.
  pub readonly songs: List<Song>,
  pub readonly map: Grouping,
  // There's one for each of the wood's birds.
  pub readonly accounts: List<Account>,
  // Page 0 is the overview.
  page: Size = 0,
  // The selected row of this page's trail.
  pub row: Size = 0,
}
  // Barriers go by the map's times and a merger's clue by the records', and those are the same.
  claim are_times_of(@map.times, @records)
  claim not @map.placements.has(:unplaced)
  claim accounts.are_true(@accounts, @wood.birds, @songs.map(song => song.bird), @map)
  claim @songs.size == @records.size

pub fn Review.new(walks: Survey, answer: Answer) -> Review {
  require answer.grouping.times == walks.records.map(record => record.time)

  claim never panics

  // It's a review of her own map and her own survey.
  claim result.map == answer.grouping
  claim result.records == walks.records and result.stops == walks.stops
  claim identical((result.wood, result.songs), walks.truth(answer))

  (real_wood, songs) = walks.truth(answer)
  Review {
    accounts: accounts.draw_up(real_wood.birds, songs.map(song => song.bird), answer.grouping),
    wood: real_wood,
    stops: walks.stops,
    records: walks.records,
    songs,
    map: answer.grouping,
  }
}

// Returns the birds that have a page, with the worst mistakes first. A migrant that was never heard
// has none.
pub fn Review.birds(self) -> List<Size> {
  claim every bird in result { bird < @accounts.size }

  // No mistake goes without a page.
  claim every bird, account in @accounts {
    if account.verdict().is_mistake { result.has(bird) }
  }

  var listed = List<Size>()
  for bird, account in @accounts {
    invariant every done in 0..bird {
      if @accounts[done].verdict().is_mistake { listed.has(done) }
    }

    prove if not account.strays.is_empty() { account.records.has(account.strays[0]) }

    prove if not account.territories.is_empty() { not account.records.is_empty() } by {
      prove account.territories.has(account.territories[0])
    }

    if account.is_resident or not account.records.is_empty() { listed.push(bird) }
  }

  listed.sorted_by(bird => Int(@accounts[bird].verdict()))
}

// Returns none on the overview.
pub fn Review.current_bird(self) -> Size? {
  if @page == 0 { none } else { @birds()[@page - 1] }
}

pub fn Review.turn_page(edit self, step: i8) {
  @page = (@page + Int(step)).floor_mod(@birds().size + 1)
  @row = 0
}

pub fn Review.keeper(self, letter: Letter) -> Size {
  require @map.placements.has(:territory(letter))

  claim never panics
  claim result < @accounts.size
  claim every bird: Size { @stands_for(letter, bird) == (bird == result) }

  @accounts.find_where(account => account.territories.has(letter))
    else panic("each territory stands for a bird")
}

// A bird's host is a territory that has one of its records, and stands for another bird.
pub spec fn Review.is_host(self, bird: Size, letter: Letter) -> Bool {
  not @stands_for(letter, bird)
    and any record, song in @songs { song.bird == bird and accounts.is_in(@map, record, letter) }
}

pub spec fn Review.stands_for(self, letter: Letter, bird: Size) -> Bool {
  @accounts.get(bird) is some(account) and account.territories.has(letter)
}

// Returns the territories that this bird's strays are in.
pub fn Review.hosts(self, bird: Size) -> List<Letter> {
  require bird < @accounts.size

  claim never panics
  claim every letter in result { @map.placements.has(:territory(letter)) }
  claim every letter: Letter { result.has(letter) == @is_host(bird, letter) }
  claim has_no_repeats(result)

  strays = @accounts[bird].strays
  @map.letters().filter(letter => strays.any(stray => @map.placements[stray] == :territory(letter)))
}

// Returns the records behind a bird's verdict, territory by territory. Its strays come first, each
// lot followed by the records of the bird that they were taken for. Its own territories show its
// records, and any other bird's that are in a barrier or are decoys. Last come those that were set
// aside, and the other half of a merger's clue if that isn't listed yet.
pub fn Review.trail(self, bird: Size) -> List<Size> {
  require bird < @accounts.size

  claim never panics

  // Each record behind the verdict can be looked at. Nothing else is listed, and nothing twice.
  claim every record: Size { result.has(record) == @is_behind(bird, record) }
  claim has_no_repeats(result)

  var records = @in_hosts(bird) + @in_own_territories(bird) + @records_of(bird, :aside)
  if @merger_clue(bird) is some((_, reply)) { records.push_unique(reply) }
  records
}

// Behind a bird's verdict are its own records and those that they were taken for, any that kept its
// territories apart or made one look like a resident's, and the other half of a merger's clue.
pub spec fn Review.is_behind(self, bird: Size, record: Size) -> Bool {
  @songs.get(record) is some(song)
    and (song.bird == bird
      or @is_mistaken_for(bird, record)
      or @is_in_barrier(bird, record)
      or @is_decoy(bird, record)
      or (bird < @accounts.size and @merger_clue(bird) is some((_, reply)) and reply == record))
}

// The record is in one of this bird's hosts, and was sung by the bird that the host stands for.
pub spec fn Review.is_mistaken_for(self, bird: Size, record: Size) -> Bool {
  @songs.get(record) is some(song)
    and @map.placements.get(record) is some(:territory(letter))
    and @is_host(bird, letter)
    and @stands_for(letter, song.bird)
}

pub spec fn has_no_repeats(records: [Size]) -> Bool {
  every i in 0..records.size {
    every j in 0..i { records[j] != records[i] }
  }
}

fn Review.in_hosts(self, bird: Size) -> List<Size> {
  require bird < @accounts.size

  claim has_no_repeats(result)
  claim every record: Size {
    result.has(record)
      == (@map.placements.get(record) is some(:territory(letter))
        and @is_host(bird, letter)
        and (@songs[record].bird == bird or @stands_for(letter, @songs[record].bird)))
  }

  var records = List<Size>()
  hosts = @hosts(bird)
  for at, letter in hosts {
    invariant has_no_repeats(records)
    invariant every record: Size {
      records.has(record)
        == (@map.placements.get(record) is some(:territory(done))
          and hosts[..at].has(done)
          and (@songs[record].bird == bird or @stands_for(done, @songs[record].bird)))
    }

    prove not hosts[..at].has(letter)
    prove @is_host(bird, letter)
    records.append(@records_of(bird, :territory(letter)))
    records.append(@records_of(@keeper(letter), :territory(letter)))
  }

  records
}

fn Review.in_own_territories(self, bird: Size) -> List<Size> {
  require bird < @accounts.size

  claim has_no_repeats(result)
  claim every record: Size {
    result.has(record)
      == (@map.placements.get(record) is some(:territory(letter))
        and @stands_for(letter, bird)
        and (@songs[record].bird == bird
          or @is_in_barrier(bird, record)
          or @is_decoy(bird, record)))
  }

  var records = List<Size>()
  misleading = @barrier_records(bird) + @decoys(bird)
  own = @accounts[bird].territories
  for at, letter in own {
    invariant has_no_repeats(records)
    invariant every record: Size {
      records.has(record)
        == (@map.placements.get(record) is some(:territory(done))
          and own[..at].has(done)
          and (@songs[record].bird == bird or misleading.has(record)))
    }

    prove not own[..at].has(letter)
    members = @map.records_in(:territory(letter))
    records.append(members.filter(record => @songs[record].bird == bird or misleading.has(record)))
  }

  records
}

pub fn Review.records_of(self, bird: Size, placement: Placement) -> List<Size> {
  require bird < @accounts.size

  claim never panics
  claim has_no_repeats(result)
  claim every record: Size {
    result.has(record)
      == (record < @records.size
        and @songs[record].bird == bird
        and @map.placements[record] == placement)
  }

  @accounts[bird].records.filter(record => @map.placements[record] == placement)
}

// A barrier is two records that were heard at once, and lie in two territories of one split bird.
// Whoever sang them, they'd have made the desk refuse to join those territories.
pub spec fn Review.is_barrier(self, bird: Size, one: Size, other: Size) -> Bool {
  @accounts.get(bird) is some(account)
    and account.verdict() is :split
    and @map.placements.get(one) is some(:territory(a))
    and @map.placements.get(other) is some(:territory(b))
    and a != b
    and account.territories.has(a)
    and account.territories.has(b)
    and @map.times[one] == @map.times[other]
}

pub spec fn Review.is_in_barrier(self, bird: Size, record: Size) -> Bool {
  any other in 0..@map.placements.size { @is_barrier(bird, record, other) }
}

// Returns the records of all of a bird's barriers, in order.
pub fn Review.barrier_records(self, bird: Size) -> List<Size> {
  claim every record in 0..@map.placements.size {
    result.has(record) == @is_in_barrier(bird, record)
  }

  claim every record in result { record < @records.size }
  claim accounts.rises(result)

  account = @accounts[bird]
  if account.verdict() is not :split { return [] }
  var members = List<Size>()
  for record, placement in @map.placements {
    invariant every member in members { member < record }
    invariant accounts.rises(members)
    invariant every done in 0..record {
      members.has(done)
        == (@map.placements[done] is :territory(own) and account.territories.has(own))
    }

    if placement is :territory(letter) and account.territories.has(letter) { members.push(record) }
  }

  members.filter(record => members.any(other => @were_heard_at_once(record, other)))
}

// Returns the barrier that has the lowest record numbers.
pub fn Review.first_barrier(self, bird: Size) -> (Size, Size)? {
  claim if result is none {
    every record in 0..@map.placements.size { not @is_in_barrier(bird, record) }
  }

  claim if result is some((one, other)) { @is_barrier(bird, one, other) }
  claim if result is some((one, other)) {
    every record in 0..@map.placements.size {
      not (record < one and @is_in_barrier(bird, record))
        and not (record < other and @is_barrier(bird, one, record))
    }
  }

  barring = @barrier_records(bird)
  first = try barring.first()
  second = barring.first_where(other => @were_heard_at_once(first, other))
  (first, second else panic("a barrier has two records"))
}

fn Review.were_heard_at_once(self, record: Size, other: Size) -> Bool {
  record != other and @map.times[record] == @map.times[other]
}

// A decoy is in a territory that stands for a migrant, and is from another morning than its visit.
pub spec fn Review.is_decoy(self, bird: Size, record: Size) -> Bool {
  @wood.birds.get(bird)?.habit is some(:migrant(visit))
    and @map.placements.get(record) is some(:territory(letter))
    and @stands_for(letter, bird)
    and @records[record].time.morning != visit
}

// Returns the decoys in a bird's territories, in order.
pub fn Review.decoys(self, bird: Size) -> List<Size> {
  require bird < @accounts.size

  claim every record: Size { result.has(record) == @is_decoy(bird, record) }
  claim accounts.rises(result)

  :migrant(visit) = @wood.birds[bird].habit else return []
  var found = List<Size>()
  for record, placement in @map.placements {
    :territory(letter) = placement else continue
    if @accounts[bird].territories.has(letter) and @records[record].time.morning != visit {
      found.push(record)
    }
  }

  found
}

// The clue that could have prevented a merger is a record of the merged bird, and one from the same
// turn of a bird that it was taken for. She may have put either of them anywhere.
pub spec fn Review.is_merger_clue(self, bird: Size, record: Size, reply: Size) -> Bool {
  @accounts.get(bird) is some(account)
    and account.verdict() is :merged
    and @songs.get(reply) is some(song)
    and @is_duet(bird, song.bird, record, reply)
    and any letter: Letter { @is_host(bird, letter) and @stands_for(letter, song.bird) }
}

pub spec fn Review.is_duet(self, bird: Size, other: Size, record: Size, reply: Size) -> Bool {
  record < @records.size
    and reply < @records.size
    and @songs[record].bird == bird
    and @songs[reply].bird == other
    and @records[record].time == @records[reply].time
}

pub fn Review.merger_clue(self, bird: Size) -> (Size, Size)? {
  require bird < @accounts.size

  claim never panics
  claim if result is some((record, reply)) { @is_merger_clue(bird, record, reply) }
  claim if result is none {
    every record in 0..@records.size {
      every reply in 0..@records.size { not @is_merger_clue(bird, record, reply) }
    }
  }

  if @accounts[bird].verdict() is not :merged { return none }
  for letter in @hosts(bird) {
    if @duet(bird, @keeper(letter)) is some(clue) { return clue }
  }

  none
}

// Returns a record of each of two different birds from one turn, if they were ever heard at once.
pub fn Review.duet(self, bird: Size, other: Size) -> (Size, Size)? {
  require bird < @accounts.size, other < @accounts.size

  claim if result is some((record, reply)) { @is_duet(bird, other, record, reply) }
  claim if result is none {
    every record in 0..@records.size {
      every reply in 0..@records.size { not @is_duet(bird, other, record, reply) }
    }
  }

  for record in @accounts[bird].records {
    time = @records[record].time
    reply = @accounts[other].records.first_where(each => @records[each].time == time) else continue
    return (record, reply)
  }

  none
}
