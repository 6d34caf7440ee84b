fn first_screen(number: u32) -> Text {
  var app = App.new(number), session = ui.Session.new((80, 24))
  frame = session.render((edit provider) => with ui.View = edit provider { show(edit app) })
  frame.text()
}

test "a wood's number decides its map" {
  expect first_screen(7).contains("Wood 7") and first_screen(7).contains("~~")
  expect first_screen(7) == first_screen(7)
  expect first_screen(7).lines()[1..] != first_screen(8).lines()[1..]
}
