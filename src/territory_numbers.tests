// The number that each real territory shows on a page's map.
import extra/term_ui as ui
import ./chart
import ./fixtures { random_game, review_of, survey_of_row }
import ./grid { Square }
import ./page_reader { expect_pointed_out, territory_numbers }
import ./player { Player, down }
import ./review { Review }
import ./screen_reader { ShownMap }

fn page_with_all_aside(wood: u32, title: Str) -> Player {
  var learner = Player.at_last_desk(wood: wood)
  _ = learner.press("x".repeat(learner.desk().records.size) + "\ry")
  learner.turn_to(title)
  learner
}

// Each territory that's tinted on the page has its number once, and that hides as little as it can.
fn expect_numbered(marked: Review, bird: Size) {
  var learner = Player.reviewing(marked)
  frame = learner.frame()
  (screen, shown, trail) = (frame.text(), ShownMap(frame), marked.trail(bird))
  tinted = grid.all_squares().filter(square => shown.style_at(square).background != chart.paper)
  grounds = tinted.group_by(square => marked.wood.owner(square) else panic("a tint has an owner"))
  expect grounds.has(bird) == marked.accounts[bird].is_resident

  var pointed_out = List<Square>()
  if trail.get(marked.row) is some(selected) {
    record = marked.records[selected]
    pointed_out = [record.plotted, record.heard_from, marked.songs[selected].perch]
    expect_pointed_out(screen, shown, marked, selected)
    expect shown.is_highlighted(record.plotted)
  }

  taken = pointed_out + trail.map(record => marked.records[record].plotted)
  for owner, sign in territory_numbers {
    expect screen.count("{sign}") == if grounds.has(owner) { 1 } else { 0 }
    ground = grounds.get(owner) else continue
    numbered = shown.squares_marked("{sign}")[0]
    expect ground.has(numbered) and not pointed_out.has(numbered)
    expect not taken.has(numbered) or ground.all(square => taken.has(square))
  }
}

fn expect_all_numbered(take marked: Review) {
  for bird in marked.birds() {
    marked.turn_page(1)
    for row in 0..max(marked.trail(bird).size, 1) {
      marked.row = row
      expect_numbered(marked, bird)
    }
  }
}

test "a wren's number isn't hidden by the perch that it sang from" {
  var learner = page_with_all_aside(6, "Wren 1")
  shown = learner.shown_map()
  for mark in ["①", "@", "◆", "x1"] { expect shown.squares_marked(mark).size == 1 }
}

test "a wren's number isn't hidden by where she stood" {
  var learner = page_with_all_aside(2, "Wren 3")
  for record in ["#2 ", "#4 ", "#7 "] {
    frame = learner.frame()
    expect ui.highlighted_text(frame).contains(record)
    for mark in ["③", "@", "◆"] { expect ShownMap(frame).squares_marked(mark).size == 1 }
    _ = learner.press(down)
  }
}

test "each real territory on a page shows its number, whichever record is selected" (seed: u32) {
  set_time_limit(120s)
  expect_all_numbered(random_game(seed))
}

// Songs from seven squares away are plotted all over the 21 squares of this bird's territory.
test "a territory shows its number as its last free squares fill up with records" {
  set_time_limit(120s)
  var walks = survey_of_row([7])
  count = each(18..=22)
  while walks.records.size < count {
    if not walks.has_time() {
      // Every other morning starts at the west gate.
      walks.next_morning()
      walks.next_morning()
    }

    walks.listen()
  }

  expect Set.of(walks.records.map(record => record.plotted)).size == min(count, 21)
  expect_all_numbered(review_of(walks, (_, _) => :aside))
}
