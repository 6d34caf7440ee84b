// How the learner has sorted her records into territories.
import ./season { Time }

// A territory is known by a letter, from A to P. That's more than a wood ever has birds.
pub const letter_count = 16
pub type Letter = Int where 0 <= it < letter_count

pub type Placement = unplaced | aside | territory(Letter)

// Record i was heard at `times[i]`, and has the one placement `placements[i]`.
pub type Grouping { pub readonly times: List<Time>, pub readonly placements: List<Placement> }
  claim @placements.size == @times.size
  claim keeps_rivals_apart(@times, @placements)

// Records that were heard at once are never in one territory.
pub spec fn keeps_rivals_apart(times: [Time], placements: [Placement]) -> Bool {
  times.size == placements.size and every i in 0..times.size {
    every j in 0..times.size {
      if i != j and times[i] == times[j] and placements[i] is :territory(_) {
        placements[i] != placements[j]
      }
    }
  }
}

// A move was refused because it would put `record` in the same territory as `rival`.
pub data HeardAtOnce { record: Size, rival: Size }

pub fn Grouping.new(take times: List<Time>) -> Grouping {
  claim result.times == times
  claim every placement in result.placements { placement is :unplaced }

  Grouping { placements: List.filled(times.size, Placement.unplaced), times }
}

// Adds records that were heard at these times.
pub fn Grouping.add_unplaced(edit self, times: [Time]) {
  claim @times == old @times + times
  claim adds_only_unplaced(old @placements, @placements)

  @placements.grow_by(times.size, :unplaced)
  @times.extend(times)
}

// Each record is where it was, and any new ones are unplaced.
pub spec fn adds_only_unplaced(before: [Placement], after: [Placement]) -> Bool {
  before.size <= after.size
    and every record, placement in after { placement == (before.get(record) else :unplaced) }
}

pub fn Grouping.place(edit self, record: Size, target: Placement) {
  require record < @placements.size

  claim @times == old @times
  claim fails
    == (target is :territory(_) and any other in 0..@times.size {
      other != record and @times[other] == @times[record] and (old @placements)[other] == target
    })

  claim if fails { @placements == old @placements }
  claim if succeeds {
    every i in 0..@placements.size {
      @placements[i] == if i == record { target } else { (old @placements)[i] }
    }
  }

  if @rival(record, target) is some(rival) { fail HeardAtOnce { record, rival } }
  @placements[record] = target
}

// Moves all of a territory's records, or none of them if any is refused.
pub fn Grouping.move_territory(edit self, letter: Letter, target: Placement) {
  claim @times == old @times
  claim fails
    == (target is :territory(other) and other != letter and any i in 0..@times.size {
      (old @placements)[i] == :territory(letter)
        and any j in 0..@times.size { @times[j] == @times[i] and (old @placements)[j] == target }
    })

  claim if fails { @placements == old @placements }
  claim if succeeds {
    every i in 0..@placements.size {
      was = (old @placements)[i]
      @placements[i] == if was == :territory(letter) { target } else { was }
    }
  }

  for record, placement in @placements {
    if placement == :territory(letter) and @rival(record, target) is some(rival) {
      fail HeardAtOnce { record, rival }
    }
  }

  @placements = @placements.map(was => if was == :territory(letter) { target } else { was })
}

// Puts each unplaced record in the territory that's proposed for it, unless another record from its
// turn is there or is proposed for it too. Then nothing says which is that bird, so neither goes
// in.
pub fn Grouping.place_proposed(edit self, proposed: [Letter?]) {
  require proposed.size == @placements.size

  wanted = List.filled_by(@placements.size, record => {
    was = @placements[record]
    if was is :unplaced and proposed[record] is some(letter) { :territory(letter) } else { was }
  })

  @placements = List.filled_by(wanted.size, record => {
    is_contested = find_rival(@times, wanted, record, wanted[record]) is not none
    if is_contested { @placements[record] } else { wanted[record] }
  })
}

// Returns a record in the target territory that was heard at the same time as this one.
pub fn Grouping.rival(self, record: Size, target: Placement) -> Size? {
  require record < @placements.size

  find_rival(@times, @placements, record, target)
}

fn find_rival(times: [Time], placements: [Placement], record: Size, target: Placement) -> Size? {
  if target is not :territory(_) { return none }
  for other, time in times {
    if other != record and time == times[record] and placements[other] == target { return other }
  }

  none
}

// Returns none if the record is in no territory.
pub fn Grouping.letter_of(self, record: Size) -> Letter? {
  require record < @placements.size

  if @placements[record] is :territory(letter) { letter } else { none }
}

pub fn Grouping.records_in(self, placement: Placement) -> List<Size> {
  claim every record, each in @placements { result.has(record) == (each == placement) }
  claim every record in result { record < @placements.size }
  claim every i in 0..result.size {
    every j in 0..i { result[j] < result[i] }
  }

  var records = List<Size>()
  for record, each in @placements {
    if each == placement { records.push(record) }
  }

  records
}

// Returns the letters that are in use, in order.
pub fn Grouping.letters(self) -> List<Letter> {
  // So the learner's count has each of her territories once.
  claim every letter: Letter { result.has(letter) == @placements.has(:territory(letter)) }
  claim every i in 1..result.size { result[i - 1] < result[i] }

  var letters = List<Letter>()
  for letter in 0..letter_count {
    if @placements.has(:territory(letter)) { letters.push(letter) }
  }

  letters
}

pub fn Grouping.is_finished(self) -> Bool { not @placements.has(:unplaced) }

// A map that has been handed in.
pub type Answer { pub readonly grouping: Grouping }
  // Each record is in a territory, or was set aside.
  claim every placement in @grouping.placements { placement is :aside | :territory(_) }

pub fn Grouping.hand_in(self) -> Answer? {
  claim (result is none) == @placements.has(:unplaced)
  claim if result is some(answer) { answer.grouping == self }

  if @is_finished() { Answer { grouping: self } } else { none }
}

pub fn letter_name(letter: Letter) -> Char { Char(u8(letter) + 'A') }

pub fn letter_named(name: Char) -> Letter? { Letter.of(Int(name) - Int(letter_name(0))) }
