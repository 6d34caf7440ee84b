// Reads a bird's page of the review off the screen.
import extra/term_ui as ui
import ./player { Player, down }
import ./review { Review }
import ./screen_reader { ShownMap, caption_row, first_words_row }

pub const never_at_once = "They never sang at once."
pub const unharmed = "The count is unharmed."
pub const territory_numbers = ['①', '②', '③', '④', '⑤', '⑥', '⑦', '⑧']

// Joins up the three rows under the map.
pub fn words(edit learner: Player) -> Text {
  learner.press("").lines()[first_words_row..caption_row].map(line => line.trim()).join(" ").trim()
}

// Selects each row of the page's list in turn, and returns them in the form "A1 #1 Wren 1".
pub fn rows(edit learner: Player) -> List<Text> {
  var seen = List<Text>()
  loop {
    before = learner.frame()
    selected = ui.highlighted_text(before)
    (left, some(rest)) = selected.cut('#') else return seen
    mark = left.trim().last_bytes(2)  // The record is highlighted on the map too.
    seen.push("{mark} #{rest.lines()[0].trim()}")
    if learner.press(down) == before.text() { return seen }
  }
}

// Hands in a map of the first walk's records, and returns one page's words and rows.
pub fn page_in_wood_36(placements: Str, title: Str) -> (Text, List<Text>) {
  var learner = Player.at_last_desk(placements)
  _ = learner.press("\ry")
  learner.turn_to(title)
  (words(edit learner), rows(edit learner))
}

// Whichever mark the caption gives for her stop or for the perch is on the map, at that place.
pub fn expect_pointed_out(screen: Str, shown: ShownMap, marked: Review, index: Size) {
  (record, perch) = (marked.records[index], marked.songs[index].perch)
  caption = screen.lines()[caption_row]
  expect caption.contains("#{index + 1}, morning {record.time.morning} at {record.time.clock()}:")
  expect caption.contains("you stood at {shown.at(record.heard_from)[0].sign},")
  expect shown.at(perch)[0].sign == '◆'
  if record.heard_from == perch {
    expect caption.contains("right where the bird sang")
  } else {
    expect caption.contains("you stood at @, and the bird sang from ◆")
  }
}
