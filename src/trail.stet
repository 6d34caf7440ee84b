// The list of records on a bird's page.
part of review

// Returns the records behind a bird's verdict, territory by territory. Its strays come first, each
// lot followed by the records of the bird that they were taken for. Its own territories show its
// records, and any other bird's that are in a barrier or are decoys. Last come those that were set
// aside, and the other half of a merger's clue if that isn't listed yet.
pub fn Review.trail(self, bird: Size) -> List<Size> {
  require bird < @accounts.size

  claim never panics

  // Each record behind the verdict can be looked at. Nothing else is listed, and nothing twice.
  claim every record: Size { result.has(record) == @is_behind(bird, record) }
  claim has_no_repeats(result)

  var records = @in_hosts(bird) + @in_own_territories(bird) + @records_of(bird, :aside)
  if @merger_clue(bird) is some((_, reply)) { records.push_unique(reply) }
  records
}

// Behind a bird's verdict are its own records and those that they were taken for, any that kept its
// territories apart or made one look like a resident's, and the other half of a merger's clue.
pub spec fn Review.is_behind(self, bird: Size, record: Size) -> Bool {
  @songs.get(record) is some(song)
    and (song.bird == bird
      or @is_mistaken_for(bird, record)
      or @is_in_barrier(bird, record)
      or @is_decoy(bird, record)
      or (bird < @accounts.size and @merger_clue(bird) is some((_, reply)) and reply == record))
}

// The record is in one of this bird's hosts, and was sung by the bird that the host stands for.
pub spec fn Review.is_mistaken_for(self, bird: Size, record: Size) -> Bool {
  @songs.get(record) is some(song)
    and @map.placements.get(record) is some(:territory(letter))
    and @is_host(bird, letter)
    and @stands_for(letter, song.bird)
}

fn Review.in_hosts(self, bird: Size) -> List<Size> {
  require bird < @accounts.size

  claim has_no_repeats(result)
  claim every record: Size {
    result.has(record)
      == (@map.placements.get(record) is some(:territory(letter))
        and @is_host(bird, letter)
        and (@songs[record].bird == bird or @stands_for(letter, @songs[record].bird)))
  }

  var records = List<Size>()
  hosts = @hosts(bird)
  for at, letter in hosts {
    invariant has_no_repeats(records)
    invariant every record: Size {
      records.has(record)
        == (@map.placements.get(record) is some(:territory(done))
          and hosts[..at].has(done)
          and (@songs[record].bird == bird or @stands_for(done, @songs[record].bird)))
    }

    prove not hosts[..at].has(letter)
    prove @is_host(bird, letter)
    records.append(@records_of(bird, :territory(letter)))
    records.append(@records_of(@keeper(letter), :territory(letter)))
  }

  records
}

fn Review.in_own_territories(self, bird: Size) -> List<Size> {
  require bird < @accounts.size

  claim has_no_repeats(result)
  claim every record: Size {
    result.has(record)
      == (@map.placements.get(record) is some(:territory(letter))
        and @stands_for(letter, bird)
        and (@songs[record].bird == bird
          or @is_in_barrier(bird, record)
          or @is_decoy(bird, record)))
  }

  var records = List<Size>()
  misleading = @barrier_records(bird) + @decoys(bird)
  own = @accounts[bird].territories
  for at, letter in own {
    invariant has_no_repeats(records)
    invariant every record: Size {
      records.has(record)
        == (@map.placements.get(record) is some(:territory(done))
          and own[..at].has(done)
          and (@songs[record].bird == bird or misleading.has(record)))
    }

    prove not own[..at].has(letter)
    members = @map.records_in(:territory(letter))
    records.append(members.filter(record => @songs[record].bird == bird or misleading.has(record)))
  }

  records
}
