// Plays with Caps Lock on.
import clock { FakeRandom }
import ./app { App, Dialog }
import ./player { Player, down, end_all_mornings, first_map, first_walk, right }

test "a map can be made with capitals alone" {
  var learner = Player.at_last_desk(first_map.upper_ascii())
  screen = learner.press("")
  expect screen.contains("All placed, with 4 set aside") and screen.contains("Your count: 3")
}

test "a capital W joins a whole territory, and a capital U undoes that" {
  var learner = Player.at_last_desk(first_map)
  before = learner.desk().grouping
  learner.select(4)
  expect learner.press("WA").contains("Your count: 2")
  expect learner.desk().grouping.records_in(:territory(0)) == [0, 4, 7]
  expect learner.desk().grouping.records_in(:territory(1)).is_empty()
  expect learner.press("U").contains("Your count: 3") and learner.desk().grouping == before
}

test "a capital Y or N answers a question" {
  var learner = Player.of(App.new(36))
  expect learner.press("\rY").contains("Morning 2 of 5")
  screen = learner.press("\rN")
  expect screen.contains("Morning 2 of 5") and screen.contains("120 minutes left")
  expect learner.state.dialog is none
}

test "at the desk, N is a territory" {
  var learner = Player.at_last_desk(each("n", "N"))
  expect learner.desk().grouping.placements[0] == :territory(13)
}

// A game in stages. Each has the keys that lead on to it, and something that it shows.
const stages: List<(Text, Text)> = [
  ("", "It's first light"),
  (first_walk, "9 records so far"),
  ("t", "t back to the walk"),
  ("a" + "x".repeat(8) + "bv", "Compare its territory"),
  ("a", "B and A"),
  ("t", "B and A"),
  (end_all_mornings + "u".repeat(10), "9 of 9 still to place"),
  ("axc" + "x".repeat(6), "All placed"),
  ("pw", "Move its whole territory"),
  ("\r", "Hand in your map?"),
  ("y", "The real territories"),
  (right + down, "The records behind it"),
]

// A key that draws a new wood gets the same one each time.
fn after_key(take learner: Player, key: Char) -> Player {
  with Random = FakeRandom.new() { _ = learner.press("{key}") }
  learner
}

test "each letter does the same in either case, on every screen and in every dialog" {
  set_time_limit(120s)
  var learner = Player.of(App.new(36))
  for (keys, shown) in stages.first_items(each(1..=stages.size)) {
    expect learner.press(keys).contains(shown)
  }

  if each(false, true) { learner.state.dialog = each(Dialog.all) }

  for letter in "ABCDEFGHIJKLMNOPQRSTUVWXYZ".chars {
    var capital = after_key(learner, letter), small = after_key(learner, letter.lower_ascii())
    expect capital.session.has_quit() == small.session.has_quit()
    expect capital.frame().runs() == small.frame().runs()
    expect capital.state.shows_close_pairs == small.state.shows_close_pairs
    expect capital.state.desk == small.state.desk
  }
}
