// The work at the desk after the walks: choosing a record, placing it, and taking that back.
import ./grid { Square }
import ./grouping { Answer, Grouping, HeardAtOnce, Placement }
import ./survey { Heading, Record }

pub type Refusal = heard_at_once(HeardAtOnce) | unfinished

type Snapshot { grouping: Grouping, selected: Size }

pub type Desk {
  pub readonly records: List<Record>,
  pub readonly grouping: Grouping,
  // This is none only if there are no records.
  pub readonly selected: Size?,
  // Why the last move was refused, if it was.
  pub readonly refusal: Refusal? = none,
  // The next placement is for all of the selected record's territory.
  pub readonly is_moving_territory: Bool = false,
  history: List<Frozen<Snapshot>> = [],
}

pub fn Desk.new(take records: List<Record>) -> Desk {
  Desk {
    grouping: Grouping.new(records.map(record => record.time)),
    selected: records.find_min_by(record => record.plotted.x + record.plotted.y),
    records,
  }
}

// Selects the nearest record in that direction, and favors those that are straight ahead.
pub fn Desk.select_toward(edit self, heading: Heading) {
  from = @records[@selected else return].plotted
  nearest = @best_record(index => {
    to = @records[index].plotted
    ahead = (to.x - from.x) * heading.dx + (to.y - from.y) * heading.dy
    aside = (to.x - from.x) * heading.dy - (to.y - from.y) * heading.dx
    if ahead > 0 { ahead + 2 * aside.abs() } else { none }
  })

  if nearest is some(index) { @select(index) }
}

// Goes through the records in the order that they were heard, which reaches even a hidden one.
pub fn Desk.select_in_order(edit self, step: i8) {
  current = @selected else return
  @select((current + Int(step)).floor_mod(@records.size))
}

pub fn Desk.toggle_moving_territory(edit self) {
  current = @selected else return
  @is_moving_territory = not @is_moving_territory and @grouping.placements[current] is :territory(_)
  @refusal = none
}

// After a record is placed for the first time, the nearest one that's still unplaced is selected.
pub fn Desk.place(edit self, target: Placement) {
  current = @selected else return
  before = @grouping
  was = before.placements[current]
  is_whole = @is_moving_territory
  @select(current)
  {
    if is_whole and was is :territory(letter) {
      @grouping.move_territory(letter, target)
    } else {
      @grouping.place(current, target)
    }
  } catch pair {
    @refusal = :heard_at_once(pair)
    return
  }

  if was == target { return }
  @history.push(Frozen.of(Snapshot { grouping: before, selected: current }))
  if was is :unplaced { @select_unplaced_near(@records[current].plotted) }
}

pub fn Desk.undo(edit self) {
  snapshot = @history.pop() else return
  @grouping = snapshot.grouping
  @select(snapshot.selected)
}

// If the map isn't finished, this selects a record that still needs a place.
pub fn Desk.hand_in(edit self) -> Answer? {
  if @grouping.hand_in() is some(answer) { return answer }
  current = @selected else panic("there's an unplaced record to select")
  if @grouping.placements[current] is not :unplaced {
    @select_unplaced_near(@records[current].plotted)
  }

  @refusal = :unfinished
  none
}

fn Desk.select_unplaced_near(edit self, square: Square) {
  nearest = @best_record(index => {
    is_unplaced = @grouping.placements[index] is :unplaced
    if is_unplaced { @records[index].plotted.distance_squared(square) } else { none }
  })

  if nearest is some(index) { @select(index) }
}

fn Desk.select(edit self, index: Size) {
  @selected = index
  @refusal = none
  @is_moving_territory = false
}

// Returns the record that costs least, among those that have a cost.
fn Desk.best_record(self, cost: fn(Size) -> Int?) -> Size? {
  var candidates = List<(Int, Size)>()
  for index in 0..@records.size {
    if cost(index) is some(amount) { candidates.push((amount, index)) }
  }

  (_, best) = try candidates.min()
  best
}
