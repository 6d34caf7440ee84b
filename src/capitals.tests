// Plays with Caps Lock on.
import ./app { App }
import ./player { Player }

test "a map can be made with capitals alone" {
  var learner = Player.after_short_survey(36)
  learner.place_all("AXCXBCXBX")
  screen = learner.press("")
  expect screen.contains("All placed, with 4 set aside") and screen.contains("Your count: 3")
}

test "a capital W joins a whole territory, and a capital U undoes that" {
  var learner = Player.after_short_survey(36)
  learner.place_all("axcxbcxbx")
  before = learner.desk().grouping
  learner.select(4)
  expect learner.press("WA").contains("Your count: 2")
  expect learner.desk().grouping.records_in(:territory(0)) == [0, 4, 7]
  expect learner.desk().grouping.records_in(:territory(1)).is_empty()
  expect learner.press("U").contains("Your count: 3") and learner.desk().grouping == before
}

test "a capital Y or N answers a question" {
  var learner = Player.of(App.new(36))
  expect learner.press("\rY").contains("Morning 2 of 5")
  screen = learner.press("\rN")
  expect screen.contains("Morning 2 of 5") and screen.contains("120 minutes left")
  expect learner.state.dialog is none
}

test "at the desk, N is a territory" {
  var learner = Player.after_short_survey(36)
  learner.place_all(each("n", "N"))
  expect learner.desk().grouping.placements[0] == :territory(13)
}
