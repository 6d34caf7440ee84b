import ./player { Player, down, end_all_mornings, first_map, right }

test "the instructions fit on the screen, and keep keys from the walk" {
  var learner = Player.of(App.new(1))
  screen = learner.press("?")
  expect screen.contains("five spring mornings") and screen.contains("Enter go on")
  expect learner.press(" ").contains("120 minutes left") and learner.state.dialog is none
}

test "the instructions are shown whole, and say how to read a comparison" {
  var learner = Player.of(App.new(1))
  words = learner.press("?").replace("│", " ").words().list().join(" ")
  for (heading, paragraph) in instructions { expect words.contains("{heading}. {paragraph}") }
  expect words.contains("suggests one bird but doesn't prove it") and words.contains("wood 1")
}

test "the instructions explain r, and what it doesn't prove" {
  var learner = Player.of(App.new(1))
  screen = learner.press("?")
  words = screen.replace("│", " ").words().list().join(" ")
  expect words.contains("Press r to place") and words.contains("Near doesn't prove the same bird")
}

test "a morning that has time left ends only on y, however long Enter is held" {
  var learner = Player.of(App.new(1))
  expect learner.press(" \r\r\r").contains("You still have 110 minutes.")
  expect learner.press("n").contains("Morning 1 of 5")
  expect learner.press("\ry").contains("Morning 2 of 5") and learner.state.dialog is none
}

test "q asks first only if there's work to lose" {
  var idle = Player.of(App.new(1)), busy = Player.of(App.new(1))
  _ = idle.press("q")
  expect idle.session.has_quit()
  expect busy.press(" q").contains("won't be saved")
  _ = busy.press("\x1b")
  expect not busy.session.has_quit() and busy.state.dialog is none
  _ = busy.press("qy")
  expect busy.session.has_quit()
}

test "leaving a review asks first, and a no goes back to the same page and record" {
  var learner = Player.on_birds_page()
  page = learner.frame().runs()
  (keys, question) = each(("n", "Start a new wood?"), ("q", "Quit?"), ("?q", "Quit?"))
  asked = learner.press(keys)
  expect asked.contains(question)

  // Enter is no answer, and the arrows don't reach the page behind.
  expect learner.press("\r" + down + right) == asked
  _ = learner.press(each("n", "\x1b"))
  expect learner.frame().runs() == page and not learner.session.has_quit()
}

test "a yes leaves the review for a new wood" {
  var learner = Player.on_birds_page()
  Random.below.answer_next(41)
  screen = learner.press("ny")
  expect screen.contains("wood 42") and screen.contains("Morning 1 of 5")
  expect learner.state.dialog is none and learner.state.survey.records.is_empty()
}

test "a yes quits from the review" {
  var learner = Player.on_birds_page()
  _ = learner.press(each("qy", "?qy"))
  expect learner.session.has_quit()
}

test "q asks even in the review of a survey that made no stops" {
  var learner = Player.of(App.new(1))
  expect learner.press(end_all_mornings + "\ry").contains("The real territories")
  expect learner.press("q").contains("Quit?") and not learner.session.has_quit()
}

test "Enter pressed twice asks before it hands in the map" {
  var learner = Player.of(App.new(36))
  _ = learner.press("\ry".repeat(4) + right.repeat(10) + " ".repeat(11) + "t")
  expect learner.press("x".repeat(12) + "t").contains("Press Enter to go on.")
  asked = learner.press("\r\r")
  expect asked.contains("Hand in your map?") and asked.contains("You can't change it afterwards.")
  expect learner.press("\r") == asked

  // The answer doesn't put a record in N.
  screen = learner.press("n")
  expect screen.contains("All placed, with 12 set aside.") and not screen.contains("Hand in your")
  refused = learner.press("u\r")
  expect refused.contains("Not yet: 1 record still to put in a territory or set aside.")
  expect learner.state.dialog is none
  expect learner.press("x\rY").contains("You counted 0 territories, and there were 5.")
}

test "no key hands in a finished map but a yes to that question" {
  set_time_limit(120s)
  var learner = Player.at_last_desk(first_map)
  before = learner.press_on(4, each("", "w", "v", "?", "q", "\r", "\r\r", "\rn", "\r?", "\rq"))
  expect learner.state.phase is :at_last_desk
  for key in player.all_keys() {
    var trial = copy learner
    _ = trial.press(key)
    expect (trial.state.phase is :reviewing(_))
      == (before.contains("Hand in your map?") and key is "y" | "Y")
  }
}

test "a no to handing in leaves her map, selection, comparison and undo as they were" {
  var learner = Player.at_last_desk(first_map)
  expect learner.press_on(4, "vc").contains("B and C over 4 stops")
  (work, before) = (learner.desk(), learner.frame().runs())

  // Enter still cancels a waiting w.
  asked = learner.press(each("\r", "w\r"))
  expect asked.contains("Hand in your map?")
  expect learner.press("axutr\t\x7f" + right) == asked
  _ = learner.press(each("n", "N", "\x1b"))
  expect learner.desk() == work and learner.frame().runs() == before
}

test "a y in a window that's too small doesn't hand in the map" {
  var learner = Player.with_first_map()
  expect learner.press("t" + end_all_mornings + "\r").contains("Hand in your map?")
  learner.session.resize((80, 23))
  _ = learner.press("y")
  learner.session.resize((80, 24))
  expect learner.press("").contains("Hand in your map?")
  expect learner.press("y")
    .contains("You counted 3 territories, and there were 5. That's 2 too few.")
}
