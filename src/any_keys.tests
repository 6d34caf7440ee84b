// Whatever keys she presses, nothing is cut off, no rule of the desk breaks and no work is lost.
import ./app { App }
import ./desk { Desk }
import ./fixtures { full_survey }
import ./grouping { Placement }
import ./player { Player, down, end_all_mornings, first_walk, left, right, up }
import ./screen_reader { expect_whole }
import ./season

const keys = [
  up,
  down,
  left,
  right,
  right,
  " ",
  " ",
  "\r",
  "\ry",
  "a",
  "b",
  "c",
  "P",
  "x",
  "u",
  "w",
  "s",
  "t",
  "v",
  "\t",
  "\x7f",
  "?",
  "n",
]

fn expect_rivals_apart(work: Desk) {
  var taken = Set<(season.Time, Placement)>()
  for index, record in work.records {
    placement = work.grouping.placements[index]
    if placement is not :territory(_) { continue }
    expect not taken.has((record.time, placement))
    taken.add((record.time, placement))
  }
}

test "no keys break a walk or the desk" (seed: u32, starts_at_desk: Bool, choices: List<u8>) {
  set_time_limit(120s)
  var learner = Player.of(App.new(seed))
  if starts_at_desk { learner = Player.skipping_walks(seed, full_survey(seed)) }

  for choice in choices {
    expect_whole(learner.press(keys[choice % keys.size]))
    expect_rivals_apart(learner.state.desk)

    // The claims about the keys suppose that these two questions are asked nowhere else.
    if learner.state.dialog is :end_morning { expect learner.state.phase is :walking }
    if learner.state.dialog is :new_wood { expect learner.state.phase is :reviewing(_) }
  }
}

// The claims are about one survey and one desk, so they'd allow a key that swapped in a new one.
test "no key throws away the walks or the map before it's handed in" {
  set_time_limit(120s)
  var learner = Player.of(App.new(36))
  _ = learner.press(first_walk)
  is_at_desk = each(false, true)
  if is_at_desk { _ = learner.press(end_all_mornings + "xxx") }

  records = copy learner.state.survey.records
  for key in player.all_keys() {
    var trial = copy learner
    _ = trial.press(key)
    expect not trial.session.has_quit()
    expect trial.state.survey.records.first_items(records.size) == records
    expect (trial.state.phase is :at_last_desk) == is_at_desk
    if trial.state.phase is :at_last_desk {
      expect trial.desk().grouping.records_in(:aside).size == match key.lower_ascii() {
        "u" => 2
        "x" => 4
        else => 3
      }
    }
  }
}

test "no key throws away a map that's begun during the walks" {
  set_time_limit(120s)
  var learner = Player.with_first_map()
  is_walking = each(false, true)
  _ = learner.press_on(0, if is_walking { "vbt" } else { "vb" })
  for key in player.all_keys() {
    var trial = copy learner
    _ = trial.press(key)
    expect not trial.session.has_quit() and trial.state.phase is :walking | :visiting
    expect trial.state.survey.records.first_items(9) == learner.state.survey.records

    // At the desk, a key may move #1, which is selected, and u takes back the move of #9.
    for record, placement in learner.state.desk.grouping.placements {
      may_move = not is_walking and record == if key is "u" | "U" { 8 } else { 0 }
      expect may_move or trial.state.desk.grouping.placements[record] == placement
    }
  }
}

test "no one key throws away a review" {
  var learner = Player.on_birds_page()
  _ = learner.press(each("", "?"))
  for key in player.all_keys() {
    var trial = copy learner
    _ = trial.press(key)
    expect trial.state.phase is :reviewing(_) and trial.state.number == 36
    expect not trial.session.has_quit()
  }
}
