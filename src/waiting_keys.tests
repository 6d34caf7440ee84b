// What each key does to a w or a v that's waiting at the desk.
import ./player { Player, ctrl_h, delete, down, end_all_mornings, left, right, up }

const move_prompt = "Move its whole territory"

test "a second w cancels the first, and w doesn't wait on a record that's set aside" {
  var learner = Player.with_first_map()
  expect not learner.press_on(4, "ww").contains(move_prompt)
  _ = learner.press("a")
  expect learner.desk().grouping.records_in(:territory(0)) == [0, 4]
  expect not learner.press_on(1, "w").contains(move_prompt)
  _ = learner.press("d")
  expect learner.desk().grouping.records_in(:territory(3)) == [1]
}

test "s leaves a w waiting, and Tab cancels it" {
  var learner = Player.with_first_map()
  _ = learner.press_on(4, "w")
  var tabbed = copy learner
  expect learner.press("s").contains(move_prompt)
  _ = learner.press("a")
  expect learner.desk().grouping.records_in(:territory(0)) == [0, 4, 7]
  expect not tabbed.press("\t").contains(move_prompt) and tabbed.desk().selected == 5
}

test "w and a record's own letter move nothing, and leave nothing to undo" {
  var learner = Player.with_first_map()
  map = learner.desk().grouping
  expect not learner.press_on(4, "wb").contains(move_prompt) and learner.desk().grouping == map
  _ = learner.press("u")
  expect learner.desk().grouping.records_in(:unplaced) == [8] and learner.desk().selected == 8
}

test "a w goes on waiting through just the keys that neither finish nor cancel it" {
  set_time_limit(120s)
  var learner = Player.with_first_map()
  is_visit = each(true, false)
  _ = learner.press_on(4, if is_visit { "w" } else { "t" + end_all_mornings + "w" })
  for key in player.all_keys() + ["\x1b[Z", "\x1bOP", "\x01", "\x1bc"] {
    var trial = copy learner
    _ = trial.press(key)
    is_ended = if [up, down, left, right].has(key) {
      trial.desk().selected != 4
    } else if key.size == 1 and key[0].is_letter() {
      "abcdefghijklmnopxruvw".contains(key.lower_ascii()) or (is_visit and key is "t" | "T")
    } else {
      ["\x7f", ctrl_h, delete, "\t", "\x1b[Z", "\r", "\x1b"].has(key)
    }

    expect (trial.state.desk.waiting is :move_territory) == not is_ended
  }
}

test "an arrow with no record ahead leaves a w waiting, but cancels a v" {
  var learner = Player.with_first_map()
  _ = learner.press(up.repeat(9) + "d")
  before = learner.press("")
  expect learner.press("v" + up) == before
  expect learner.press("w" + up).contains(move_prompt)
}
