// Compares territories by pressing keys, and reads the result and the blue squares off the screen.
import ./app
import ./grid { Square }
import ./player { Player, left, right, second_walk, up }
import ./screen_reader { comparison_row }

const a_and_b = "A and B over 4 stops: at once 0, only A 1, only B 2, neither 1."
const b_and_c = "B and C over 4 stops: at once 1, only B 1, only C 1, neither 1."
const needs_territory = "To compare, first select a record that's in a territory."

fn comparing_a_with_b() -> Player {
  var learner = Player.with_first_map()
  expect learner.press_on(0, "vb").contains(a_and_b)
  learner
}

// This adds #10 in D, #14 in A, and #13 and #15 in C, and sets the other three aside.
fn with_second_map() -> Player {
  var learner = comparing_a_with_b()
  _ = learner.press(second_walk + "t")
  for index, key in "dxxcacx".char_list() { _ = learner.press_on(9 + index, "{key}") }
  learner
}

fn shows_comparison(screen: Str) -> Bool { screen.lines()[comparison_row].contains(" and ") }

test "v and a letter compare two territories, and a refusal is shown beside that" {
  var learner = Player.with_first_map()
  before = learner.desk().grouping
  expect learner.press("").contains("v compare")
  expect learner.press_on(4, "V").contains("Compare its territory with another")
  expect learner.press("C").contains(b_and_c)
  screen = learner.press("wc")
  expect screen.contains("No: #5 and #6 in C were heard at once, so they're different birds.")
  expect screen.contains(b_and_c)
  expect not shows_comparison(learner.press("v"))
  expect not shows_comparison(learner.press("v" + each("e", "b")))
  expect learner.press_on(0, "vb").contains(a_and_b)
  expect learner.desk().grouping == before
}

test "the v that ends one comparison can start the next" {
  var learner = comparing_a_with_b()
  expect learner.press_on(4, "vc").contains(b_and_c)
}

test "v starts nothing on a record that's in no territory, but still ends a comparison" {
  var learner = comparing_a_with_b()
  expect shows_comparison(learner.press_on(1, each("", "\x7f")))
  map = learner.desk().grouping
  screen = learner.press("v")
  expect screen.contains(needs_territory) and not shows_comparison(screen)
  expect not shows_comparison(learner.press("b")) and learner.desk().grouping == map
}

test "a comparison stays up on the next morning, and leaves out stops that she hasn't sorted" {
  var learner = comparing_a_with_b()
  expect learner.press(second_walk).contains(a_and_b)
  expect learner.press("t").contains(a_and_b)
}

test "a spot reaches exactly 140 m from the farthest record" {
  var learner = comparing_a_with_b()
  screen = learner.press("t\ry" + left.repeat(13))
  expect screen.contains(a_and_b) and not screen.contains("Both are in earshot")
  expect screen.contains("Listen on a blue square")
  expect learner.press(up).contains("Both are in earshot here.")
}

test "the spots stand out from the ground covered today, and go with the comparison" {
  var learner = comparing_a_with_b()
  expect learner.press("t").contains("Both are in earshot here.")
  shown = learner.shown_map()

  // These are a spot and another square, within today's earshot and then beyond it.
  squares = [(9, 3), (14, 8), (4, 2), (22, 8)].map(((x, y)) => Square { x, y })
  cells = squares.map(square => shown.at(square)[0])
  expect cells.map(cell => cell.sign == '░') == [true, false, true, false]
  expect Set.of(cells.map(cell => "{cell.style.background}")).size == 4

  screen = learner.press("tvt")
  expect learner.shown_map().at(squares[0])[0].sign != '░'
  expect not screen.contains("both in earshot") and not screen.contains("Both are")
}

test "the walk has room for a comparison even when its time has run out" {
  var learner = with_second_map()
  _ = learner.press_on(9, "va")
  expect learner.press("t").contains("No spot has both in earshot.")
  screen = learner.press(" ".repeat(12))
  for note in [
    "D and A",
    "At 6:",
    "no time for another stop",
    "No spot has both",
    "@ you",
    "t desk",
  ] {
    expect screen.contains(note)
  }
}

test "a comparison follows each move and undo" {
  var learner = with_second_map()
  expect learner.press("")
    .contains("A and B over 5 stops: at once 0, only A 2, only B 2, neither 1.")
  expect learner.press("u".repeat(7)).contains(a_and_b)
}

test "a stop counts if it has a record from a territory that isn't in earshot" {
  var learner = with_second_map()
  screen = learner.press_on(4, "vc")
  expect screen.contains("B and C over 6 stops: at once 1, only B 1, only C 3, neither 1.")
  expect learner.press_on(9, "va").contains("D and A: no stops to go by.")
}

test "a single stop is called one" {
  var learner = Player.of(app.App.new(36))
  _ = learner.press(right.repeat(10) + " tab")
  expect learner.press("va")
    .contains("B and A over 1 stop: at once 1, only B 0, only A 0, neither 0.")
}

test "a comparison ends when undoing empties a territory" {
  var learner = with_second_map()
  _ = learner.press_on(9, "va")
  expect shows_comparison(learner.press("u".repeat(6)))
  expect not shows_comparison(learner.press("u"))
  placements = learner.desk().grouping.placements
  expect placements[..9] == Player.with_first_map().desk().grouping.placements
  expect placements[9..].all(placement => placement is :unplaced)
  expect learner.press("u").contains("8 of 16 still to place")
  expect learner.desk().grouping.placements[8] is :unplaced
}

test "undoing doesn't bring back a comparison that a move ended" {
  var learner = comparing_a_with_b()
  expect not shows_comparison(learner.press_on(each(0, 4), each("wx", "wp", "w\x7f")))
  expect not shows_comparison(learner.press("u"))
}

test "joining the two ends their comparison, and that map is the one handed in" {
  var learner = with_second_map()
  _ = learner.press_on(9, "va")
  expect learner.press_on(0, "vb").contains("A and B over 5 stops")
  joined = learner.press_on(4, "wa")
  expect not shows_comparison(joined) and joined.contains("Your count: 3")
  map = learner.desk().grouping
  screen = learner.press("t" + "\ry".repeat(4))
  expect learner.desk().grouping == map and learner.press("t") == screen
  expect learner.press("\ry").contains("You counted 3 territories")
  marked = learner.review()
  expect marked.accounts.count(account => account.is_resident) == 5
  expect marked.birds().filter(bird => marked.accounts[bird].verdict() is :found).sorted()
    == [0, 1, 4]
}
