// Compares two territories by the stops at which both could have been heard.
import ./desk { Desk }
import ./grid { Square }
import ./grouping { Letter, Placement }
import ./survey { Stop, Survey }

// How many of those stops have a record from both territories, from just one, and from neither.
pub data Tally { at_once: Size, only_first: Size, only_second: Size, neither: Size }

pub fn Tally.stops(self) -> Int { @at_once + @only_first + @only_second + @neither }

pub fn tally(work: Desk, first: Letter, second: Letter, stops: [Stop]) -> Tally {
  claim result.at_once == stops.count(stop => counts_as(work, first, second, stop, true, true))
  claim result.only_first == stops.count(stop => counts_as(work, first, second, stop, true, false))
  claim result.only_second == stops.count(stop => counts_as(work, first, second, stop, false, true))
  claim result.neither == stops.count(stop => counts_as(work, first, second, stop, false, false))

  Tally {
    at_once: stops.count(stop => outcome(work, first, second, stop) == (true, true)),
    only_first: stops.count(stop => outcome(work, first, second, stop) == (true, false)),
    only_second: stops.count(stop => outcome(work, first, second, stop) == (false, true)),
    neither: stops.count(stop => outcome(work, first, second, stop) == (false, false)),
  }
}

// Returns the squares that have both territories in earshot.
pub fn spots(work: Desk, first: Letter, second: Letter) -> List<Square> {
  claim every square: Square {
    result.has(square)
      == (all_within_140_m(work, first, square) and all_within_140_m(work, second, square))
  }

  grid.all_squares().filter(square => {
    is_in_earshot(work, first, square) and is_in_earshot(work, second, square)
  })
}

// Says whether each territory has a record from this stop, or returns none if it doesn't count.
fn outcome(work: Desk, first: Letter, second: Letter, stop: Stop) -> (Bool, Bool)? {
  first_sang = has_record_from(work, :territory(first), stop)
  second_sang = has_record_from(work, :territory(second), stop)

  // An unplaced record may yet turn out to be the silent one's.
  if not (first_sang and second_sang) and has_record_from(work, :unplaced, stop) { return none }
  if not first_sang and not is_in_earshot(work, first, stop.place) { return none }
  if not second_sang and not is_in_earshot(work, second, stop.place) { return none }
  (first_sang, second_sang)
}

fn has_record_from(work: Desk, placement: Placement, stop: Stop) -> Bool {
  for index, record in work.records {
    if record.time == stop.time and work.grouping.placements[index] == placement { return true }
  }

  false
}

fn is_in_earshot(work: Desk, letter: Letter, square: Square) -> Bool {
  claim result == all_within_140_m(work, letter, square)

  for index, record in work.records {
    is_member = work.grouping.placements[index] == :territory(letter)
    if is_member and not record.plotted.is_within(survey.earshot, square) { return false }
  }

  true
}

// Says whether this stop is counted, and is one at which just these of the two territories sang.
spec fn counts_as(
  work: Desk,
  first: Letter,
  second: Letter,
  stop: Stop,
  first_sang: Bool,
  second_sang: Bool,
) -> Bool {
  covers(work, stop, first)
    and covers(work, stop, second)
    and (not sang_at(work, :unplaced, stop) or (first_sang and second_sang))
    and sang_at(work, :territory(first), stop) == first_sang
    and sang_at(work, :territory(second), stop) == second_sang
}

spec fn covers(work: Desk, stop: Stop, letter: Letter) -> Bool {
  all_within_140_m(work, letter, stop.place) or sang_at(work, :territory(letter), stop)
}

spec fn sang_at(work: Desk, placement: Placement, stop: Stop) -> Bool {
  any i in 0..work.records.size {
    work.grouping.placements[i] == placement and work.records[i].time == stop.time
  }
}

spec fn all_within_140_m(work: Desk, letter: Letter, square: Square) -> Bool {
  every i, record in work.records {
    (dx, dy) = (record.plotted.x - square.x, record.plotted.y - square.y)
    if work.grouping.placements[i] == :territory(letter) { dx * dx + dy * dy <= 7 * 7 }
  }
}

// A comparison has no stop "at once" exactly when the desk would let her join either territory to
// the other.
pub proof fn foretells_a_join(
  walks: Survey,
  work: Desk,
  first: Letter,
  second: Letter,
  into: Letter,
) {
  require work.records == walks.records, first != second, work.waiting is :move_territory
  require (work.selected_letter() == first and into == second)
    or (work.selected_letter() == second and into == first)

  claim (tally(work, first, second, walks.stops).at_once == 0)
    == not work.would_join_rivals(:territory(into))

  // Each side comes down to this, since every record was made at one of the survey's stops.
  spec are_rivals = any i in 0..work.records.size {
    any j in 0..work.records.size {
      work.records[i].time == work.records[j].time
        and work.grouping.placements[i] == :territory(first)
        and work.grouping.placements[j] == :territory(second)
    }
  }

  prove are_rivals == work.would_join_rivals(:territory(into))
  prove are_rivals == any stop in walks.stops { counts_as(work, first, second, stop, true, true) }
}
