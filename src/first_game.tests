// Plays the worked example in README.md.
import ./app { App }
import ./page_reader { rows, words }
import ./player { Player, end_all_mornings, first_map, first_walk, right }

test "the README's first game goes as it says" {
  var learner = Player.of(App { ..App.new(36), dialog: :help })
  walk = learner.press("\r" + first_walk)
  expect walk.contains("9 records so far") and learner.shown_map().squares_marked("♪1").size == 9
  desk = learner.press("t")
  expect desk.contains("Record #1,") and desk.contains("Heard at once with #2.")
  expect learner.press("abbccxxxx").contains("All placed, with 4 set aside.")
  expect learner.placement_keys() == first_map
  expect learner.press("t" + end_all_mornings).contains("Press Enter to hand in your map.")

  overview = learner.press("\ry")
  expect overview.contains("You counted 3 territories, and there were 5. That's 2 too few.")
  expect overview.count("not heard") == 3
  expect learner.press(right).contains("Wren 1: split")
  expect words(edit learner)
    == "Split: the restless Wren 1 is one bird, but you counted it twice, as A and B. "
      + "They never sang at once."
  expect rows(edit learner) == ["A1 #1 Wren 1", "B1 #5 Wren 1", "B1 #8 Wren 1"]
}
