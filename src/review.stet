// The review of a map that has been handed in: an overview, and then a page for each bird.
import ./accounts { Account }
import ./birds { Song }
import ./grouping { Answer, Grouping, Letter, Placement }
import ./survey { Record, Stop, Survey }
import ./wood { Wood }

pub type Review {
  pub readonly wood: Wood,
  pub readonly stops: List<Stop>,
  pub readonly records: List<Record>,
  // `songs[i]` is the truth behind `records[i]`.
  pub readonly songs: List<Song>,
  pub readonly map: Grouping,
  // There's one for each of the wood's birds.
  pub readonly accounts: List<Account>,
  // Page 0 is the overview.
  page: Size = 0,
  // The selected row of this page's trail.
  pub row: Size = 0,
}

pub fn Review.new(walks: Survey, answer: Answer) -> Review {
  (real_wood, songs) = walks.truth(answer)
  Review {
    accounts: accounts.draw_up(real_wood.birds, songs.map(song => song.bird), answer.grouping),
    wood: real_wood,
    stops: walks.stops,
    records: walks.records,
    songs,
    map: answer.grouping,
  }
}

// Returns the birds that have a page, with the worst mistakes first. A migrant that was never heard
// has none.
pub fn Review.birds(self) -> List<Size> {
  var listed = List<Size>()
  for bird, account in @accounts {
    if account.is_resident or not account.records.is_empty() { listed.push(bird) }
  }

  listed.sorted_by(bird => Int(@accounts[bird].verdict()))
}

// Returns none on the overview.
pub fn Review.current_bird(self) -> Size? {
  if @page == 0 { none } else { @birds()[@page - 1] }
}

pub fn Review.turn_page(edit self, step: i8) {
  @page = (@page + Int(step)).floor_mod(@birds().size + 1)
  @row = 0
}

pub fn Review.keeper(self, letter: Letter) -> Size {
  @accounts.find_where(account => account.territories.has(letter))
    else panic("each territory stands for a bird")
}

// Returns the territories that this bird's strays are in.
pub fn Review.hosts(self, bird: Size) -> List<Letter> {
  strays = @accounts[bird].strays
  @map.letters().filter(letter => strays.any(stray => @map.placements[stray] == :territory(letter)))
}

// Returns the records behind a bird's verdict, territory by territory. Its strays come first, each
// lot followed by the records of the bird that they were taken for.
pub fn Review.trail(self, bird: Size) -> List<Size> {
  // It has each record that the desk wouldn't move from one of a split bird's territories to another.
  claim if @accounts[bird].verdict() is :split {
    own = @accounts[bird].territories
    every record, placement in @map.placements {
      every to in own {
        if placement is :territory(from) and own.has(from) and @map.rival(record, :territory(to)) is not none {
          result.has(record)
        }
      }
    }
  }

  var records = List<Size>()
  for letter in @hosts(bird) {
    records.append(@records_of(bird, :territory(letter)))
    records.append(@records_of(@keeper(letter), :territory(letter)))
  }

  for letter in @accounts[bird].territories {
    records.append(@records_of(bird, :territory(letter)))
  }

  records + @records_of(bird, :aside)
}

pub fn Review.records_of(self, bird: Size, placement: Placement) -> List<Size> {
  @accounts[bird].records.filter(record => @map.placements[record] == placement)
}

// Returns a record of each of two different birds from one turn, if they were ever heard at once.
pub fn Review.duet(self, bird: Size, other: Size) -> (Size, Size)? {
  for record in @accounts[bird].records {
    time = @records[record].time
    reply = @accounts[other].records.first_where(each => @records[each].time == time) else continue
    return (record, reply)
  }

  none
}
