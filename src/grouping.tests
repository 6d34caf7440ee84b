const a = Placement.territory(0)
const b = Placement.territory(1)

// Records 0 and 1 were heard at once. Record 3 has their minute, but on another morning.
fn four_records() -> Grouping {
  Grouping.new([
    Time { morning: 1, minute: 0 },
    Time { morning: 1, minute: 0 },
    Time { morning: 1, minute: 10 },
    Time { morning: 2, minute: 0 },
  ])
}

fn placed(placements: [Placement]) -> Grouping {
  var grouping = four_records()
  for record, placement in placements { grouping.place(record, placement) }
  grouping
}

test "records that were heard at once can't share a territory, and others can" {
  var grouping = placed([a, b, a, a])
  expect grouping.place(1, a) fails HeardAtOnce { record: 1, rival: 0 }
  grouping.place(0, a)
  expect grouping.placements == [a, b, a, a] and grouping.letters() == [0, 1]
}

test "records that were heard at once can both be set aside" {
  expect placed([:aside, :aside]).records_in(:aside) == [0, 1]
}

test "only a record that's in a territory has a letter" {
  grouping = placed([b, :aside])
  expect grouping.letter_of(0) == 1
  expect grouping.letter_of(1) is none and grouping.letter_of(2) is none
}

test "a territory joins another whole, or not at all" {
  var grouping = placed([a, b, b, a])
  expect grouping.move_territory(1, a) fails HeardAtOnce { record: 1, rival: 0 }
  expect grouping.placements == [a, b, b, a]
  grouping.place(1, :aside)
  grouping.move_territory(0, b)
  expect grouping.placements == [b, :aside, b, b] and grouping.letters() == [1]
}

test "a map can be handed in only when each record is placed" {
  expect placed([a, b, a]).hand_in() is none
  expect placed([a, b, a, :aside]).hand_in() is not none
  expect Grouping.new([]).hand_in() is not none
}

expect letter_name(0) == 'A' and letter_name(15) == 'P'

expect letter_named('A') == 0 and letter_named('P') == 15
expect letter_named('@') is none and letter_named('Q') is none
