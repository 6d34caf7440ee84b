import ./player { Player }

test "the instructions fit on the screen, and keep keys from the walk" {
  var learner = Player.of(App.new(1))
  screen = learner.press("?")
  expect screen.contains("five spring mornings") and screen.contains("Enter go on")
  expect learner.press(" ").contains("120 minutes left") and learner.state.dialog is none
}

test "a morning that has time left ends only on y, however long Enter is held" {
  var learner = Player.of(App.new(1))
  expect learner.press(" \r\r\r").contains("You still have 110 minutes.")
  expect learner.press("n").contains("Morning 1 of 5")
  expect learner.press("\ry").contains("Morning 2 of 5") and learner.state.dialog is none
}

test "q asks first only if there's work to lose" {
  var idle = Player.of(App.new(1)), busy = Player.of(App.new(1))
  _ = idle.press("q")
  expect idle.session.has_quit()
  expect busy.press(" q").contains("won't be saved")
  _ = busy.press("\x1b")
  expect not busy.session.has_quit() and busy.state.dialog is none
  _ = busy.press("qy")
  expect busy.session.has_quit()
}
