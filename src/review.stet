// The review of a map that has been handed in: an overview, and then a page for each bird. This
// file sets the map beside the truth, and says whose each territory is.
part barriers, decoys, merger_clue, page_turning, trail

import ./accounts { Account }
import ./birds { Song }
import ./grouping { Answer, Grouping, Letter, Placement }
import ./survey { Record, Stop, Survey, are_times_of }
import ./wood { Wood }

pub type Review {
  pub readonly wood: Wood,
  pub readonly stops: List<Stop>,
  pub readonly records: List<Record>,
  // `songs[i]` is the truth behind `records[i]`.
  pub readonly songs: List<Song>,
  pub readonly map: Grouping,
  // There's one for each of the wood's birds.
  pub readonly accounts: List<Account>,
  // Page 0 is the overview.
  page: Size = 0,
  // The selected row of this page's trail.
  pub row: Size = 0,
}
  // Barriers go by the map's times and a merger's clue by the records', and those are the same.
  claim are_times_of(@map.times, @records)
  claim not @map.placements.has(:unplaced)
  claim accounts.are_true(@accounts, @wood.birds, @songs.map(song => song.bird), @map)
  claim @songs.size == @records.size

pub fn Review.new(walks: Survey, answer: Answer) -> Review {
  require answer.grouping.times == walks.records.map(record => record.time)

  claim never panics

  // It's a review of her own map and her own survey.
  claim result.map == answer.grouping
  claim result.records == walks.records and result.stops == walks.stops
  claim identical((result.wood, result.songs), walks.truth(answer))

  (real_wood, songs) = walks.truth(answer)
  Review {
    accounts: accounts.draw_up(real_wood.birds, songs.map(song => song.bird), answer.grouping),
    wood: real_wood,
    stops: walks.stops,
    records: walks.records,
    songs,
    map: answer.grouping,
  }
}

pub fn Review.keeper(self, letter: Letter) -> Size {
  require @map.placements.has(:territory(letter))

  claim never panics
  claim result < @accounts.size
  claim every bird: Size { @stands_for(letter, bird) == (bird == result) }

  @accounts.find_where(account => account.territories.has(letter))
    else panic("each territory stands for a bird")
}

// A bird's host is a territory that has one of its records, and stands for another bird.
pub spec fn Review.is_host(self, bird: Size, letter: Letter) -> Bool {
  not @stands_for(letter, bird)
    and any record, song in @songs { song.bird == bird and accounts.is_in(@map, record, letter) }
}

pub spec fn Review.stands_for(self, letter: Letter, bird: Size) -> Bool {
  @accounts.get(bird) is some(account) and account.territories.has(letter)
}

// Returns the territories that this bird's strays are in.
pub fn Review.hosts(self, bird: Size) -> List<Letter> {
  require bird < @accounts.size

  claim never panics
  claim every letter in result { @map.placements.has(:territory(letter)) }
  claim every letter: Letter { result.has(letter) == @is_host(bird, letter) }
  claim has_no_repeats(result)

  strays = @accounts[bird].strays
  @map.letters().filter(letter => strays.any(stray => @map.placements[stray] == :territory(letter)))
}

pub fn Review.records_of(self, bird: Size, placement: Placement) -> List<Size> {
  require bird < @accounts.size

  claim never panics
  claim has_no_repeats(result)
  claim every record: Size {
    result.has(record)
      == (record < @records.size
        and @songs[record].bird == bird
        and @map.placements[record] == placement)
  }

  @accounts[bird].records.filter(record => @map.placements[record] == placement)
}

pub spec fn has_no_repeats(records: [Size]) -> Bool {
  every i in 0..records.size {
    every j in 0..i { records[j] != records[i] }
  }
}
