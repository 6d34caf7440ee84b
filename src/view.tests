import ./player { Player }
import ./screen_reader { title_row }

fn first_screen(number: u32) -> Text {
  var learner = Player.of(App.new(number))
  learner.press("")
}

test "a wood's number decides its map" {
  expect first_screen(7).contains("wood 7") and first_screen(7).contains("~~")
  expect first_screen(7) == first_screen(7)
  expect first_screen(7).lines()[title_row..] != first_screen(8).lines()[title_row..]
}

test "in a window that's too small, keys do nothing until it grows" {
  var learner = Player.of(App.new(1))
  learner.session.resize(each((79, 24), (80, 23)))
  expect learner.press("").contains("at least 80 by 24")
  _ = learner.press(" ")
  learner.session.resize((80, 24))
  expect learner.press("").contains("120 minutes left")
}

test "a screen of any size can be drawn" (columns: u8, rows: u8) {
  var learner = Player.of(App.new(1))
  learner.session.resize((Int(columns), Int(rows)))
  expect learner.press("").contains("Notebook") == (columns >= 80 and rows >= 24)
}
