// Goes to the desk between stops.
import ./app { App }
import ./grid { Square }
import ./grouping { Placement }
import ./player { Player, end_all_mornings, first_walk, right, second_walk }

const too_early = "Not yet: the walks aren't over."

test "at first light the desk is empty, and a visit takes no time" {
  var learner = Player.of(App.new(36))
  expect learner.press("").contains("t desk")
  screen = learner.press("t")
  expect screen.contains("You have no records") and screen.contains("t back to the walk")
  expect learner.press("\r").contains(too_early)
  expect learner.press("t").contains("5:00, 120 minutes left")
  expect learner.state.survey.walker == Square { x: 0, y: 8 }
  expect not learner.press("t").contains(too_early)
}

test "a finished map isn't handed in during a walk, which goes on from where it was" {
  var learner = Player.with_first_map()
  expect learner.press("").contains("All placed, with 4 set aside. Press t to go back")
  expect learner.press("\r").contains(too_early)
  expect learner.press("t").contains("5:50, 70 minutes left")
  expect learner.state.survey.walker == Square { x: 10, y: 8 }
}

test "the walks aren't over until she ends the fifth morning, even if its time has run out" {
  var learner = Player.of(App.new(36))
  _ = learner.press("\ry".repeat(4) + right.repeat(10) + " ".repeat(11) + "tx")
  learner.select(0)
  expect learner.press("\r").contains(too_early) and learner.desk().selected == 0
  _ = learner.press("\t" + "x".repeat(learner.desk().records.size))
  screen = learner.press("\r")
  expect screen.contains(too_early) and not learner.desk().grouping.placements.has(:unplaced)
  expect learner.state.dialog is none
  expect learner.press("t\r").contains("Press Enter to hand in your map.")
  expect learner.press("\ry").contains("The real territories")
}

test "new records are those that she'd have heard anyway, and the first is selected" {
  var learner = Player.with_first_map(), walker = Player.of(App.new(36))
  before = learner.desk().grouping.placements
  _ = learner.press(second_walk)
  _ = walker.press(first_walk + second_walk.replace("t", ""))
  expect learner.state.survey.records == walker.state.survey.records

  // It's the same whether she comes by t or by ending the walks.
  screen = learner.press(each("t", "\ry".repeat(4)))
  expect screen.contains("Record #10,") and screen.contains("7 of 16 still to place")
  expect learner.desk().grouping.placements == before + List.filled(7, Placement.unplaced)
}

test "with no new records, the selection is where she left it" {
  var learner = Player.with_first_map()
  learner.select(4)
  expect learner.press(each("t" + right + "t", "t" + end_all_mornings)).contains("Record #5,")
}

test "her first visit starts at #1, but with no visits the desk starts in the north-west" {
  var learner = Player.of(App.new(36))
  _ = learner.press(right.repeat(16) + " " + player.left.repeat(9) + " ")
  var visitor = copy learner
  expect visitor.press("t").contains("Record #1,")
  _ = learner.press(end_all_mornings)
  corner = learner.desk().records.find_min_by(record => record.plotted.x + record.plotted.y)
  expect learner.desk().selected == corner and corner != 0
}

test "undoing reaches back through an earlier visit, and removes no record" {
  var learner = Player.with_first_map()
  _ = learner.press(second_walk + "txu")
  expect learner.press("u").contains("8 of 16 still to place")
  expect learner.desk().selected == 8 and learner.desk().grouping.placements[8] is :unplaced
  expect learner.press("u".repeat(20)).contains("16 of 16 still to place")
}

test "after the walks, t does nothing" {
  var learner = Player.with_first_map()
  learner.select(4)
  screen = learner.press("t" + end_all_mornings + each("", "w"))
  expect screen.contains("Enter hand in") and learner.press("t") == screen
}

test "the north-west corner's record is the fewest steps from it, though another is nearer" {
  work = Player.at_last_desk(wood: 12).desk()
  (sixth, seventh) = (work.records[5].plotted, work.records[6].plotted)
  corner = Square { x: 0, y: 0 }
  expect work.selected == 6 and seventh.x + seventh.y == 17 and sixth.x + sixth.y == 18
  expect sixth.distance_squared(corner) < seventh.distance_squared(corner)
}

test "the close pairs stay on show from one visit to the next, and at the last desk" {
  var learner = Player.on_first_visit()
  var plain = copy learner
  shown = learner.press("s")
  expect shown != plain.press("") and learner.press("tt") == shown
  last_desk = learner.press("t" + end_all_mornings)
  expect last_desk != plain.press("t" + end_all_mornings) and last_desk == plain.press("s")
}
