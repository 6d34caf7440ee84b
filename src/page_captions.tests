// The records on a page's map, and the caption for the selected one.
import ./app { App }
import ./fixtures { random_game, review_of, review_of_mixed_migrants, survey_of_row }
import ./grid { Square }
import ./page_reader { expect_pointed_out, territory_numbers }
import ./player { Player, end_all_mornings, right }
import ./screen_reader { caption_row }

// Drawn games seldom have these on one square. Here the plots fill all the squares around the
// perch.
test "a caption is true to its map, however the stop, the perch and the plot overlap" {
  var walks = survey_of_row([1])
  steps = each(0..=2)
  for _ in 0..2 {
    for _ in 0..steps { walks.step(:east) }
    while walks.has_time() { walks.listen() }

    // Every other morning starts at the west gate.
    walks.next_morning()
    walks.next_morning()
  }

  var marked = review_of(walks, (_, _) => :aside), learner = Player.of(App.new(1))
  expect Set.of(marked.records.map(record => record.plotted)).size == 9
  marked.turn_page(1)
  for row, record in marked.trail(0) {
    marked.row = row
    learner.state.phase = :reviewing(marked)
    shown = learner.shown_map()
    expect_pointed_out(learner.press(""), shown, marked, record)
    expect shown.is_highlighted(marked.records[record].plotted)
  }
}

test "a page's map has just its list's records, and points out the selected one" (
  seed: u32,
  row: u8,
) {
  set_time_limit(120s)
  var marked = each(random_game(seed), review_of_mixed_migrants(seed))
  var learner = Player.of(App.new(seed))
  for bird in marked.birds() {
    marked.turn_page(1)
    trail = marked.trail(bird)
    if trail.is_empty() { continue }
    marked.row = row % trail.size
    learner.state.phase = :reviewing(marked)
    shown = learner.shown_map()
    expect_pointed_out(learner.press(""), shown, marked, trail[marked.row])

    // A record's second cell is its morning. Only a real territory's number may cover that.
    for square in grid.all_squares() {
      [first, second] = shown.at(square)
      here = trail.map(each => marked.records[each]).filter(each => each.plotted == square)
      if here.is_empty() {
        expect not second.sign.is_digit()
      } else if not territory_numbers.has(first.sign) {
        expect here.any(each => "{each.time.morning}" == "{second.sign}")
      }
    }
  }
}

test "a page doesn't point to a missing @ when the bird sang from where she stood" {
  // In wood 131, Wren 4 sings from the west gate at the first stop.
  var learner = Player.of(App.new(131))
  _ = learner.press(" " + end_all_mornings + "x\ry")
  lines = learner.press(right).lines()
  expect learner.shown_map().at(Square { x: 0, y: 8 })[0].sign == '◆'
  expect lines[caption_row].trim()
    == "#1, morning 1 at 5:00: you stood at ◆, right where the bird sang."
}
