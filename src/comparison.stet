// Compares two territories by the stops at which both could have been heard.
import ./desk { Desk }
import ./grid { Square }
import ./grouping { Letter, Placement }
import ./survey { Stop }

// How many of those stops have a record from both territories, from just one, and from neither.
pub data Tally { at_once: Size, only_first: Size, only_second: Size, neither: Size }

pub fn Tally.stops(self) -> Int { @at_once + @only_first + @only_second + @neither }

pub fn tally(work: Desk, first: Letter, second: Letter, stops: [Stop]) -> Tally {
  Tally {
    at_once: stops.count(stop => outcome(work, first, second, stop) == (true, true)),
    only_first: stops.count(stop => outcome(work, first, second, stop) == (true, false)),
    only_second: stops.count(stop => outcome(work, first, second, stop) == (false, true)),
    neither: stops.count(stop => outcome(work, first, second, stop) == (false, false)),
  }
}

// Returns the squares that have both territories in earshot.
pub fn spots(work: Desk, first: Letter, second: Letter) -> List<Square> {
  grid.all_squares().filter(square => {
    is_in_earshot(work, first, square) and is_in_earshot(work, second, square)
  })
}

// Says whether each territory has a record from this stop, or returns none if it doesn't count.
fn outcome(work: Desk, first: Letter, second: Letter, stop: Stop) -> (Bool, Bool)? {
  first_sang = has_record_from(work, :territory(first), stop)
  second_sang = has_record_from(work, :territory(second), stop)

  // An unplaced record may yet turn out to be the silent one's.
  if not (first_sang and second_sang) and has_record_from(work, :unplaced, stop) { return none }
  if not first_sang and not is_in_earshot(work, first, stop.place) { return none }
  if not second_sang and not is_in_earshot(work, second, stop.place) { return none }
  (first_sang, second_sang)
}

fn has_record_from(work: Desk, placement: Placement, stop: Stop) -> Bool {
  for index, record in work.records {
    if record.time == stop.time and work.grouping.placements[index] == placement { return true }
  }

  false
}

fn is_in_earshot(work: Desk, letter: Letter, square: Square) -> Bool {
  for index, record in work.records {
    is_member = work.grouping.placements[index] == :territory(letter)
    if is_member and not record.plotted.is_within(survey.earshot, square) { return false }
  }

  true
}
