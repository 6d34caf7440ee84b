import ./player { Player }

fn first_screen(number: u32) -> Text {
  var learner = Player.of(App.new(number))
  learner.press("")
}

test "a wood's number decides its map" {
  expect first_screen(7).contains("wood 7") and first_screen(7).contains("~~")
  expect first_screen(7) == first_screen(7)
  expect first_screen(7).lines()[1..] != first_screen(8).lines()[1..]
}
