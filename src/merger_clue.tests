// What a merged bird's page shows.
import ./page_reader { never_at_once, page_in_wood_36 }
import ./player { Player }

test "a merger's page lists both records of its clue, though one is in another territory" {
  expect page_in_wood_36("axcxbxxcx", "Wren 1: split").0.ends_with(never_at_once)
  (said, listed) = page_in_wood_36("axcxbxxcx", "Wren 5: merged")
  expect said.ends_with("The clue was that #6 and #5 were heard at once.")
  expect listed == ["C1 #3 Wren 5", "C1 #8 Wren 1", "x1 #6 Wren 5", "B1 #5 Wren 1"]
}

test "a merger's map has the real territories of both birds" {
  var learner = Player.at_last_desk("axcxbxxcx")
  _ = learner.press("\ry")
  learner.turn_to("Wren 5: merged")
  screen = learner.press("")
  expect screen.contains("①") and screen.contains("⑤") and not screen.contains("②")
}
