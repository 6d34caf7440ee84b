import ./grid { Square }
import ./grouping { Placement }
import ./season { Time }

const a = Placement.territory(0)
const b = Placement.territory(1)
const c = Placement.territory(2)

// Birds 0 and 1 are residents, and bird 2 is a migrant. Each record has a turn to itself, on the
// first morning unless `second_morning_from` says otherwise.
fn accounts_for(records: [(Size, Placement)], second_morning_from: Size = 99) -> List<Account> {
  habits: List<birds.Habit> = [:restless, :settled, :migrant(1)]
  flock = habits.map(habit => Bird { habit, perches: [Square { x: 0, y: 0 }] })
  var map = Grouping.new(List.filled_by(records.size, index => {
    Time { morning: if index < second_morning_from { 1 } else { 2 }, minute: index }
  }))

  for index, (_, placement) in records { map.place(index, placement) }
  draw_up(flock, records.map(record => record.0), map)
}

fn verdicts(records: [(Size, Placement)]) -> List<Verdict> {
  accounts_for(records).map(account => account.verdict())
}

test "the true map has no mistakes, whatever its letters, and spare records may be set aside" {
  expect verdicts([(0, c), (1, a), (0, c), (2, :aside), (1, :aside)])
    == [:found, :found, :migrant_left_out]
}

test "one restless singer that's counted three times is a split, and two too many" {
  restless = accounts_for([(0, a), (0, b), (1, :aside), (0, c)])[0]
  expect restless == Account { is_resident: true, records: [0, 1, 3], territories: [0, 1, 2] }
  expect restless.verdict() is :split and restless.surplus() == 2
}

test "in a merger, the bird with fewer records is the one that's lost" {
  accounts = accounts_for([(0, a), (1, a), (1, a)])
  expect accounts[0] == Account { is_resident: true, records: [0], strays: [0] }
  expect accounts[0].verdict() is :merged and accounts[0].surplus() == -1
  expect accounts[1].verdict() is :found
}

test "a record that strays next door is a mistake that leaves the count alone" {
  accounts = accounts_for([(0, a), (0, b), (1, b), (1, b)])
  expect accounts[0].verdict() is :strayed and accounts[0].strays == [1]
  expect accounts[0].surplus() == 0
}

test "a split and a merger are both reported, though the count comes out right" {
  expect verdicts([(0, a), (0, b), (0, b), (1, b)]) == [:split, :merged, :migrant_left_out]
}

test "a migrant can be counted or mixed in, and loses a tie to a resident" {
  expect verdicts([(0, a), (1, b), (2, c)]) == [:found, :found, :migrant_counted]
  expect verdicts([(2, a), (0, a), (1, b)]) == [:found, :found, :migrant_mixed_in]
  expect verdicts([(2, a), (2, a), (0, a), (1, b)]) == [:merged, :found, :migrant_counted]
}

test "a resident can be lost by setting it aside, or by never hearing it" {
  expect verdicts([(0, :aside)]) == [:overlooked, :unheard, :migrant_left_out]
}

test "a resident that's heard on two mornings isn't lost to a noisier migrant" {
  accounts = accounts_for([(2, a), (2, a), (2, a), (0, a), (0, a)], second_morning_from: 4)
  expect accounts[0].verdict() is :found and accounts[2].verdict() is :migrant_mixed_in
}
