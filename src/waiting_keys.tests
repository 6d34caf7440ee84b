// What each key does to a w or a v that's waiting at the desk.
import ./player { Player, ctrl_h, delete, down, end_all_mornings, first_map, left, right, up }
import ./screen_reader { notice, notice_row }

const move_prompt = "Move its whole territory"

test "a second w cancels the first, and w doesn't wait on a record that's set aside" {
  var learner = Player.with_first_map()
  expect not learner.press_on(4, "ww").contains(move_prompt)
  _ = learner.press("a")
  expect learner.desk().grouping.records_in(:territory(0)) == [0, 4]
  expect not learner.press_on(1, "w").contains(move_prompt)
  _ = learner.press("d")
  expect learner.desk().grouping.records_in(:territory(3)) == [1]
}

test "s leaves a w waiting, and Tab cancels it" {
  var learner = Player.with_first_map()
  _ = learner.press_on(4, "w")
  var tabbed = copy learner
  expect learner.press("s").contains(move_prompt)
  _ = learner.press("a")
  expect learner.desk().grouping.records_in(:territory(0)) == [0, 4, 7]
  expect not tabbed.press("\t").contains(move_prompt) and tabbed.desk().selected == 5
}

test "w and a record's own letter move nothing, and leave nothing to undo" {
  var learner = Player.with_first_map()
  map = learner.desk().grouping
  expect not learner.press_on(4, "wb").contains(move_prompt) and learner.desk().grouping == map
  _ = learner.press("u")
  expect learner.desk().grouping.records_in(:unplaced) == [8] and learner.desk().selected == 8
}

test "a w goes on waiting through just the keys that neither finish nor cancel it" {
  set_time_limit(120s)
  var learner = Player.with_first_map()
  is_visit = each(true, false)
  _ = learner.press_on(4, if is_visit { "w" } else { "t" + end_all_mornings + "w" })
  for key in player.all_keys() + ["\x1b[Z", "\x1bOP", "\x01", "\x1bc"] {
    var trial = copy learner
    _ = trial.press(key)
    is_ended = if [up, down, left, right].has(key) {
      trial.desk().selected != 4
    } else if key.size == 1 and key[0].is_letter() {
      "abcdefghijklmnopxruvw".contains(key.lower_ascii()) or (is_visit and key is "t" | "T")
    } else {
      ["\x7f", ctrl_h, delete, "\t", "\x1b[Z", "\r", "\x1b"].has(key)
    }

    expect (trial.state.desk.waiting is :move_territory) == not is_ended
  }
}

test "v cancels a waiting w" {
  var learner = Player.with_first_map()
  expect learner.press_on(4, "wva").contains("B and A over 4 stops: at once 0, only B 2, only A 1,")
  _ = learner.press("wv\x1b")
  _ = learner.press("d")
  expect learner.desk().grouping.records_in(:territory(3)) == [4]
}

test "Escape cancels a waiting w, and ends no comparison" {
  var learner = Player.with_first_map()
  before = learner.press_on(4, "vc")
  expect before.contains("B and C over 4 stops: at once 1, only B 1, only C 1, neither 1.")
  expect learner.press("w").contains(move_prompt)
  expect learner.press("\x1b") == before
  _ = learner.press("a")
  expect learner.desk().grouping.records_in(:territory(0)) == [0, 4]
  expect learner.desk().grouping.records_in(:territory(1)) == [7]
}

test "t and Enter cancel a waiting w" {
  var learner = Player.with_first_map()
  learner.select(4)
  _ = learner.press("w" + each("tt", "\r") + "d")
  expect learner.desk().grouping.records_in(:territory(3)) == [4]
}

test "an Escape that closes a dialog doesn't reach the desk behind it" {
  var learner = Player.with_first_map()
  waiting = learner.press_on(4, "w")
  _ = learner.press(each("?", "q"))
  expect learner.press("\x1b") == waiting and waiting.contains(move_prompt)
}

test "any other key cancels a v, and then acts as usual" {
  set_time_limit(120s)
  var learner = Player.with_first_map()

  // The selected record is in a territory, set aside or unplaced.
  (record, keys) = each((4, ""), (1, ""), (1, "\x7f"))
  _ = learner.press_on(record, keys)
  for key in player.all_keys() + ["\x1b[Z", "\x1bOP", "\x01", "\x1bc"] {
    if key.size == 1 and key.lower_ascii()[0] is 'a'..='p' { continue }
    var plain = copy learner, after_v = copy learner
    _ = plain.press(key)
    _ = after_v.press("v" + key)
    expect after_v.state.desk == plain.state.desk and after_v.frame().runs() == plain.frame().runs()
  }
}

test "no letter from a to p moves a record straight after v, whatever is selected" {
  set_time_limit(120s)
  var learner = Player.on_first_visit()
  learner.place_all("axcxbc")
  _ = learner.press(each("", "t" + end_all_mornings))
  map = learner.desk().grouping
  _ = learner.press_on(each(0..9), each("v", "wv", "vv"))
  for letter in "abcdefghijklmnopABCDEFGHIJKLMNOP".chars {
    var trial = copy learner
    _ = trial.press("{letter}")
    expect trial.desk().grouping == map
  }
}

test "v says why it can't compare, and the letter after it moves nothing" {
  var learner = Player.on_first_visit()
  before = learner.press("ab")
  expect learner.desk().selected == 7
  expect learner.desk().grouping.records_in(:unplaced) == [1, 2, 3, 5, 6, 7, 8]
  expect learner.press("v").contains("To compare, first select a record that's in a territory.")
  expect learner.press("a") == before

  _ = learner.press("a")
  expect learner.desk().grouping.records_in(:territory(0)) == [0, 7]
  _ = learner.press_on(1, "vx")
  expect learner.desk().grouping.placements[1] is :aside
  _ = learner.press_on(1, "vb")
  expect learner.desk().grouping.placements[1] is :aside
}

test "an arrow with no record ahead leaves a w waiting, but cancels a v" {
  var learner = Player.with_first_map()
  _ = learner.press(up.repeat(9) + "d")
  before = learner.press("")
  expect learner.press("v" + up) == before
  expect learner.press("w" + up).contains(move_prompt)
}

test "r cancels a waiting w or v, and the selection stays if nothing is left" {
  var learner = Player.with_first_map()
  expect notice(learner.press("r")) == "Nothing to place."
  _ = learner.press_on(5, "\x7f")
  screen = learner.press_on(4, each("w", "v") + "r")
  expect learner.placement_keys() == first_map
  expect notice(screen) == "Placed 1, and left 0 for you." and screen.contains("Record #5,")
  _ = learner.press("a")
  expect learner.placement_keys() == "axcxacxbx"
}

test "an r with nothing to place cancels a waiting w or v too" {
  var learner = Player.with_first_map()
  _ = learner.press_on(4, each("w", "v") + "ra")
  expect learner.placement_keys() == "axcxacxbx"
}

test "whichever key left the desk waiting, Escape takes down its prompt and changes nothing else" {
  set_time_limit(120s)
  var learner = Player.with_first_map()
  _ = learner.press_on(0, "vb" + each("", "t" + end_all_mornings))
  selected = each(1, 4)
  learner.select(selected)
  for key in player.all_keys() {
    var trial = copy learner
    _ = trial.press(key)
    if trial.state.desk.waiting is none { continue }
    work = trial.desk()
    expect trial.press("\x1b").lines()[notice_row].contains("All placed")
    now = trial.desk()
    expect now.grouping == work.grouping and now.selected == work.selected
    expect now.compared == work.compared

    // The next letter places just the selected record.
    _ = trial.press("d")
    expect trial.desk().grouping.records_in(:territory(3)) == [selected]
  }
}
