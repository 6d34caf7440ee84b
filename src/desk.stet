// The work at the desk: choosing a record, placing it, taking that back, and picking two
// territories to compare.
import ./grid { Square }
import ./grouping { Grouping, HeardAtOnce, Letter, Placement, adds_only_unplaced }
import ./nearness { is_near_only, only_territory_near }
import ./survey { Heading, Record, are_times_of }

// The first three are refusals.
pub type Notice =
  | heard_at_once(HeardAtOnce)
  | unfinished
  | too_early
  | placed_near(placed: Int, left: Size)

// Each of these is for the selected record's territory, and needs a second key to finish it.
// desk_actions.stet says which keys do, and which cancel it.
pub type Command = move_territory | compare

// The map before a move. It has just the records that had been heard by then.
type Snapshot { grouping: Grouping, selected: Size }

pub type Desk {
  pub readonly records: List<Record>,
  pub readonly grouping: Grouping,
  // This is none only if there are no records.
  pub readonly selected: Size?,
  // What the desk has to say about the last move, if anything.
  pub readonly notice: Notice? = none,
  pub readonly waiting: Command? = none,
  pub readonly compared: (Letter, Letter)? = none,
  history: List<Frozen<Snapshot>> = [],
  // How many records there were at her last visit, if she has made one.
  seen_count: Size? = none,
}
  // The grouping goes by the times of these same records, and so does any that undoing brings back.
  claim are_times_of(@grouping.times, @records)
  claim every past in @history {
    past.grouping.times.is_prefix_of(@grouping.times) and past.selected < @records.size
  }
  claim if @selected is some(index) { index < @records.size } else { @records.is_empty() }
  // A comparison is always of two different territories that are in use.
  claim if @compared is some((first, second)) {
    first != second and are_in_use(@grouping, first, second)
  }
  claim every method except [add_records] { @records == old @records }
  // Only placing and undoing move a record, so none is set aside but by the learner.
  claim every method except [place, place_near, undo, add_records] {
    @grouping == old @grouping and @history == old @history
  }
  // No move starts or ends a wait by itself.
  claim every method except [start_moving_territory, start_comparing, stop_waiting] {
    @waiting == old @waiting
  }
  // Unless she asks otherwise, a comparison lasts just until one of its territories is emptied.
  claim every method except [start_comparing, compare_with] {
    @compared
      == if old @compared is some((first, second)) and are_in_use(@grouping, first, second) {
        old @compared
      } else {
        none
      }
  }

spec fn are_in_use(map: Grouping, first: Letter, second: Letter) -> Bool {
  map.placements.has(:territory(first)) and map.placements.has(:territory(second))
}

// Whatever she does at a desk, two records that she heard at once are never in one territory.
pub proof fn rivals_are_apart(work: Desk, one: Size, other: Size) {
  require one < work.records.size, other < work.records.size, one != other
  require work.records[one].time == work.records[other].time

  claim work.grouping.placements[one] is not :territory(_)
    or work.grouping.placements[one] != work.grouping.placements[other]
}

pub fn Desk.new() -> Desk {
  claim result.records.is_empty() and result.history.is_empty()

  Desk { records: [], grouping: Grouping.new([]), selected: none }
}

pub fn Desk.add_records(edit self, heard: [Record]) {
  claim @records == old @records + heard and @history == old @history
  claim adds_only_unplaced((old @grouping).placements, @grouping.placements)

  @grouping.add_unplaced(heard.map(record => record.time))
  @records.extend(heard)
  if @selected is none and not @records.is_empty() { @selected = 0 }
}

// Selects the first record that has come since her last visit.
pub fn Desk.visit(edit self) {
  first_new = @seen_count else 0
  @seen_count = @records.size
  if first_new < @records.size { @select(first_new) }
}

// If she has left all of the sorting until now, it starts from the north-west corner.
pub fn Desk.open_after_walks(edit self) {
  if @seen_count is not none { return @visit() }
  corner = @records.find_min_by(record => record.plotted.x + record.plotted.y)
  if corner is some(index) { @select(index) }
}

// Selects the nearest record in that direction, and favors those that are straight ahead.
pub fn Desk.select_toward(edit self, heading: Heading) {
  from = @records[@selected else return].plotted
  nearest = @best_record(index => {
    to = @records[index].plotted
    ahead = (to.x - from.x) * heading.dx + (to.y - from.y) * heading.dy
    aside = (to.x - from.x) * heading.dy - (to.y - from.y) * heading.dx
    if ahead > 0 { ahead + 2 * aside.abs() } else { none }
  })

  if nearest is some(index) { @select(index) }
}

// Goes through the records in the order that they were heard, which reaches even a hidden one.
pub fn Desk.select_in_order(edit self, step: i8) {
  current = @selected else return
  @select((current + Int(step)).floor_mod(@records.size))
}

pub fn Desk.start_moving_territory(edit self) {
  @notice = none
  if @selected_letter() is not none { @waiting = :move_territory }
}

// Ends any comparison, and waits for the other territory of the next one. It waits even if the
// selected record is in no territory, so that the letter isn't taken for a move.
pub fn Desk.start_comparing(edit self) {
  claim @compared is none

  @compared = none
  @notice = none
  if @selected is not none { @waiting = :compare }
}

pub fn Desk.stop_waiting(edit self) { @waiting = none }

// Compares the selected record's territory with this one, if it's another that's in use.
pub fn Desk.compare_with(edit self, letter: Letter) {
  if @selected_letter() is some(own) and can_compare(@grouping, own, letter) {
    @compared = (own, letter)
  }
}

fn can_compare(map: Grouping, first: Letter, second: Letter) -> Bool {
  first != second
    and map.placements.has(:territory(first))
    and map.placements.has(:territory(second))
}

// A comparison ends when either territory is emptied.
fn still_comparable(compared: (Letter, Letter)?, map: Grouping) -> (Letter, Letter)? {
  (first, second) = try compared
  if can_compare(map, first, second) { compared } else { none }
}

pub fn Desk.selected_letter(self) -> Letter? { @grouping.letter_of(try @selected) }

// Moves the selected record, or its whole territory if that command is waiting. After a record is
// placed for the first time, the nearest one that's still unplaced is selected.
pub fn Desk.place(edit self, target: Placement) {
  claim never panics

  // A move is made in full, unless it would join two records that were heard at once. Then nothing
  // moves, and the refusal names two such records.
  claim if (old self).would_join_rivals(target) {
    @grouping == old @grouping
      and @notice is some(:heard_at_once(pair))
      and (old self).would_join(pair.record, pair.rival, target)
  } else {
    every record, placement in @grouping.placements {
      placement == (old self).placement_after(record, target)
    }
  }

  // A move that changes anything can be undone.
  claim if @grouping == old @grouping {
    @history == old @history
  } else {
    @history.last() is some(past)
      and past.grouping == old @grouping
      and @history[..@history.size - 1] == old @history
  }

  current = @selected else return
  before = @grouping
  was = before.placements[current]
  is_whole = @waiting is :move_territory
  @notice = none
  var after = copy before
  {
    if is_whole and was is :territory(letter) {
      after.move_territory(letter, target)
    } else {
      after.place(current, target)
    }
  } catch pair {
    @notice = :heard_at_once(pair)
    return
  }

  if was == target { return }
  @history.push(Frozen.of(Snapshot { grouping: before, selected: current }))
  @grouping = after
  @compared = still_comparable(@compared, @grouping)
  if was is :unplaced { @select_unplaced_near(@records[current].plotted) }
}

// Says where a record would be if the selected one, or its whole territory, went to `target`.
spec fn Desk.placement_after(self, record: Size, target: Placement) -> Placement? {
  was = try @grouping.placements.get(record)
  current = @selected else return was
  goes_along = @waiting is :move_territory
    and was is :territory(_)
    and @grouping.placements.get(current) == was
  if record == current or goes_along { target } else { was }
}

// Says whether that move would leave these two records in one territory, though heard at once.
spec fn Desk.would_join(self, one: Size, other: Size, target: Placement) -> Bool {
  one != other
    and @records.get(one) is some(first)
    and @records.get(other) is some(second)
    and first.time == second.time
    and @placement_after(one, target) is some(:territory(_))
    and @placement_after(one, target) == @placement_after(other, target)
}

pub spec fn Desk.would_join_rivals(self, target: Placement) -> Bool {
  any one in 0..@records.size {
    any other in 0..@records.size { @would_join(one, other, target) }
  }
}

// Puts each unplaced record that's near just one territory in it, as one move. Then the first
// record that's still unplaced is selected.
pub fn Desk.place_near(edit self) {
  claim never panics

  // By the map as it was, an unplaced record goes to the one territory that it's near, unless a
  // record that was heard with it is there or would go there too.
  claim every record, was in (old @grouping).placements {
    every letter: Letter {
      if was is :unplaced {
        (@grouping.placements[record] == :territory(letter))
          == (old self).is_obvious(record, letter)
      }
    }
  }

  // None of her own work is changed, nothing is set aside for her, and her count stays.
  claim every record, was in (old @grouping).placements {
    now = @grouping.placements[record]
    now == was or (was is :unplaced and now is :territory(_))
  }

  claim every letter: Letter {
    @grouping.placements.has(:territory(letter))
      == (old @grouping).placements.has(:territory(letter))
  }

  // It's one move to undo if it placed anything, and otherwise none.
  claim if @grouping == old @grouping {
    @history == old @history
  } else {
    @history.last() is some(past)
      and past.grouping == old @grouping
      and @history[..@history.size - 1] == old @history
  }

  claim @selected == (@grouping.placements.find(:unplaced) else old @selected)

  before = @grouping
  proposed = @records.map(record => only_territory_near(record.plotted, @records, before))
  var after = copy before
  after.place_proposed(proposed)
  if after != before and @selected is some(current) {
    @history.push(Frozen.of(Snapshot { grouping: before, selected: current }))
    @grouping = after
  }

  if @grouping.placements.find(:unplaced) is some(first) { @select(first) }
  left = @grouping.records_in(:unplaced).size
  @notice = :placed_near(before.records_in(:unplaced).size - left, left)
}

spec fn Desk.is_obvious(self, record: Size, letter: Letter) -> Bool {
  @is_in_or_drawn_to(record, letter) and every other in 0..@records.size {
    if other != record and @records[other].time == @records.get(record)?.time {
      not @is_in_or_drawn_to(other, letter)
    }
  }
}

spec fn Desk.is_in_or_drawn_to(self, record: Size, letter: Letter) -> Bool {
  heard = @records.get(record) else return false
  placement = @grouping.placements[record]
  placement == :territory(letter)
    or (placement is :unplaced and is_near_only(heard.plotted, @records, @grouping, letter))
}

// If placing the near records changes her map, then undoing once gives that map back exactly.
pub fn one_undo_takes_back_near_records(take work: Desk) -> Bool {
  claim result

  before = copy work.grouping
  work.place_near()
  if work.grouping == before { return true }
  work.undo()
  work.grouping == before
}

pub fn Desk.undo(edit self) {
  claim never panics
  claim if (old @history).last() is some(past) {
    adds_only_unplaced(past.grouping.placements, @grouping.placements)
  } else {
    @grouping == old @grouping
  }

  claim @history == (old @history).first_items(max((old @history).size - 1, 0))

  snapshot = @history.pop() else return
  var restored = copy snapshot.grouping
  restored.add_unplaced(@grouping.times[restored.times.size..])
  @grouping = restored
  @compared = still_comparable(@compared, @grouping)
  @select(snapshot.selected)
}

// This also selects a record that still needs a place.
pub fn Desk.refuse_as_unfinished(edit self) {
  proved require not @grouping.is_finished()

  claim never panics

  current = @selected else panic("there's an unplaced record to select")
  if @grouping.placements[current] is not :unplaced {
    @select_unplaced_near(@records[current].plotted)
  }

  @notice = :unfinished
}

pub fn Desk.refuse_as_too_early(edit self) { @notice = :too_early }

pub fn Desk.clear_notice(edit self) { @notice = none }

fn Desk.select_unplaced_near(edit self, square: Square) {
  nearest = @best_record(index => {
    is_unplaced = @grouping.placements[index] is :unplaced
    if is_unplaced { @records[index].plotted.distance_squared(square) } else { none }
  })

  if nearest is some(index) { @select(index) }
}

// This also takes down any notice, since that was about an earlier move.
fn Desk.select(edit self, index: Size) {
  proved require index < @records.size

  @selected = index
  @notice = none
}

// Returns the record that costs least, among those that have a cost.
fn Desk.best_record(self, cost: fn(Size) -> Int?) -> Size? {
  var candidates = List<(Int, Size)>()
  for index in 0..@records.size {
    if cost(index) is some(amount) { candidates.push((amount, index)) }
  }

  (_, best) = try candidates.min()
  best
}
