import ./desk_actions
import ./fixtures { desk_of, record_at }

const a = Placement.territory(0)
const b = Placement.territory(1)

// Records 0 and 1 were heard at once, and record 3 is on the same square as record 0.
fn four_records() -> Desk {
  desk_of([record_at(0, 1, 1), record_at(0, 9, 1), record_at(10, 7, 6), record_at(20, 1, 1)])
}

test "an arrow selects the record that's most nearly ahead, if there is one" {
  var desk = four_records()
  desk.select_toward(:west)
  expect desk.selected == 0
  desk.select_toward(:east)
  expect desk.selected == 1
  desk.select_toward(:south)
  expect desk.selected == 2
}

test "going in order wraps around" {
  var desk = four_records()
  desk.select_in_order(-1)
  expect desk.selected == 3
  desk.select_in_order(1)
  expect desk.selected == 0
}

test "placing a record moves on to the nearest unplaced one, and undoing comes back" {
  var desk = four_records()
  desk.place(a)
  expect desk.selected == 3
  desk.place(:aside)
  expect desk.selected == 2
  desk.undo()
  expect desk.selected == 3 and desk.grouping.placements == [a, :unplaced, :unplaced, :unplaced]
}

test "a refused move says why, and leaves nothing to undo" {
  var desk = four_records()
  for _ in 0..4 { desk.place(a) }
  expect desk.notice == :heard_at_once(HeardAtOnce { record: 1, rival: 0 }) and desk.selected == 1
  desk.undo()
  expect desk.notice is none and desk.grouping.records_in(a) == [0, 3]
}

test "a whole territory moves in one step, and comes back in one" {
  var desk = four_records()
  for target in [a, a, b, b] { desk.place(target) }
  desk_actions.perform(edit desk, :start(:move_territory))
  desk_actions.perform(edit desk, :place(:aside))
  expect desk.grouping.placements == [a, :aside, :aside, a] and desk.waiting is none
  desk.undo()
  expect desk.grouping.placements == [a, b, b, a]
}

test "records that come later are unplaced, and undoing an earlier move keeps them" {
  var desk = Desk.new()
  desk.add_records([record_at(0, 1, 1)])
  desk.place(a)
  desk.add_records([record_at(10, 7, 6), record_at(10, 9, 1)])
  expect desk.grouping.placements == [a, :unplaced, :unplaced]
  desk.undo()
  expect desk.records.size == 3 and desk.grouping.placements == [:unplaced, :unplaced, :unplaced]

  // The later two were heard at once, and the map that came back knows it.
  for _ in 0..3 { desk.place(b) }
  expect desk.notice == :heard_at_once(HeardAtOnce { record: 2, rival: 1 })
}

test "a record is near a territory up to exactly 40 m away, in any direction" {
  (dx, dy) = (each(-3..=3), each(-3..=3))
  var desk = desk_of([record_at(0, 5, 5), record_at(10, 5 + dx, 5 + dy)], [a])
  desk.place_near()
  expect desk.grouping.placements == [a, if dx.abs() + dy.abs() <= 2 { a } else { :unplaced }]
}

test "a record that's near two territories stays, even if it's on a square of one" {
  var desk = desk_of([record_at(0, 5, 5), record_at(10, 7, 5), record_at(20, 5, 5)], [a, b])
  desk.place_near()
  expect desk.grouping.placements == [a, b, :unplaced] and desk.notice == :placed_near(0, 1)
}

test "a near record stays out of a territory that has one heard with it, and others go in" {
  var desk = desk_of([record_at(0, 5, 5), record_at(0, 6, 5), record_at(10, 4, 5)], [a])
  desk.place_near()
  expect desk.grouping.placements == [a, :unplaced, a]
  expect desk.notice == :placed_near(1, 1) and desk.selected == 1
}

test "near records that were heard at once both stay out of the same territory" {
  records = [record_at(0, 5, 5), record_at(10, 5, 5), record_at(10, 7, 5), record_at(20, 4, 5)]
  var desk = desk_of(records, [a])
  desk.place_near()
  expect desk.grouping.placements == [a, :unplaced, :unplaced, a]
  expect desk.notice == :placed_near(1, 2)
}

test "a record isn't kept out by one heard with it that goes elsewhere, or nowhere" {
  (x, placement) = each((7, Placement.unplaced), (10, b), (20, Placement.unplaced))
  records = [record_at(0, 5, 5), record_at(0, 9, 5), record_at(10, 4, 5), record_at(10, x, 5)]
  var desk = desk_of(records, [a, b])
  desk.place_near()
  expect desk.grouping.placements == [a, b, a, placement]
}

test "a record that's near two territories stays, even if only one of them could take it" {
  var desk = desk_of([record_at(0, 5, 5), record_at(10, 7, 5), record_at(10, 6, 5)], [a, b])
  desk.place_near()
  expect desk.grouping.placements == [a, b, :unplaced]
}

test "undoing takes back all the near records at once, and brings back the selection" {
  var desk = desk_of([record_at(0, 5, 5), record_at(10, 6, 5), record_at(20, 4, 5)], [a])
  desk.select(2)
  desk.place_near()
  desk.select(0)
  expect desk.grouping.placements == [a, a, a]
  desk.undo()
  expect desk.grouping.placements == [a, :unplaced, :unplaced] and desk.selected == 2
}

test "a desk with no records ignores every move" {
  var desk = Desk.new()
  desk.select_toward(:east)
  desk.select_in_order(1)
  desk.start_moving_territory()
  desk.place(a)
  desk.place_near()
  desk.undo()
  expect desk.selected is none and desk.grouping.hand_in() is not none
}
