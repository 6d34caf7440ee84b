// Places the near records with r, through the screen.
import ./app { App }
import ./player { Player, end_all_mornings, first_map, second_walk, up }
import ./screen_reader { first_keys_row, notice }

fn after_second_walk() -> Player {
  var learner = Player.with_first_map()
  _ = learner.press(second_walk)
  learner
}

test "r places the records that are near one territory, and set-aside ones draw in nothing" {
  var learner = after_second_walk()
  expect learner.press("r").contains("Unplaced: 7")
  screen = learner.press("tr")
  expect learner.placement_keys() == first_map + "...cac."
  expect notice(screen) == "Placed 3, and left 4 for you."
  expect screen.contains("Record #10,") and screen.contains("Your count: 3")
}

test "one u takes back an r, and an r that places nothing leaves nothing to undo" {
  var learner = after_second_walk()
  expect notice(learner.press("trr")) == "Placed 0, and left 4 for you."
  _ = learner.press("u")
  expect learner.placement_keys() == first_map + "......."
}

test "a comparison follows an r, and its undoing" {
  var learner = after_second_walk()
  before = "A and C over 4 stops: at once 0, only A 1, only C 2, neither 1."
  _ = learner.press("trru")
  expect learner.press_on(0, "vc").contains(before)
  expect learner.press("r")
    .contains("A and C over 5 stops: at once 1, only A 1, only C 2, neither 1.")
  expect learner.press("u").contains(before)
}

test "the records that one r places draw in no others, but a second r goes further" {
  var learner = Player.on_first_visit()
  expect notice(learner.press("r")) == "Placed 0, and left 9 for you."
  expect notice(learner.press_on(8, "dr")) == "Placed 2, and left 6 for you."
  expect learner.placement_keys() == ".d....d.d"
  expect notice(learner.press("r")) == "Placed 1, and left 5 for you."
  expect learner.placement_keys() == ".d.d..d.d"
}

test "a record that's near two territories is left, even if one is nearer" {
  var learner = Player.on_first_visit()
  for (record, key) in [(2, "c"), (3, "d"), (8, "e")] { _ = learner.press_on(record, key) }
  screen = learner.press("r")
  expect learner.placement_keys() == "..cd.c..e"
  expect notice(screen) == "Placed 1, and left 5 for you." and screen.contains("Record #1,")
}

test "#4 is 40 m from #3, but was heard with it, so r leaves it out of that territory" {
  var learner = Player.on_first_visit()
  expect notice(learner.press_on(2, "cr")) == "Placed 1, and left 7 for you."
  expect learner.placement_keys() == "..c..c..."
}

test "in wood 8, #4 and #5 are both near #6, but were heard at once, so r leaves both" {
  var learner = Player.on_first_visit(wood: 8)
  expect notice(learner.press_on(5, "ar")) == "Placed 1, and left 7 for you."
  expect learner.placement_keys() == ".....a..a"
}

test "after the walks, a capital R places the same records, and in the review it does nothing" {
  var learner = after_second_walk()
  _ = learner.press("\ry".repeat(4) + "R")
  expect learner.placement_keys() == first_map + "...cac."
  expect notice(learner.press("\r"))
    == "Not yet: 4 records still to put in a territory or set aside."
  screen = learner.press_on(9, "dxxx\ry")
  expect screen.contains("You counted 4 territories") and learner.press("r") == screen

  marked = learner.review()
  expect marked.accounts.count(account => account.is_resident) == 5
  expect marked.accounts[0].verdict() is :split
  expect marked.birds().filter(bird => marked.accounts[bird].verdict() is :found).sorted() == [1, 4]
}

test "r has nothing to place at an empty desk" {
  var learner = Player.of(App.new(36))
  expect learner.press("tr").contains("Nothing to place.")
}

test "behind a dialog, r does nothing" {
  var learner = after_second_walk()
  _ = learner.press("t" + each("?", "q") + "r\x1b")
  expect learner.placement_keys() == first_map + "......."
}

test "what r says lasts as long as a refusal would" {
  set_time_limit(120s)
  var refused = Player.on_first_visit(), told = Player.on_first_visit()
  (refusal, report) = (notice(refused.press("\r")), notice(told.press("r")))
  for keys in player.all_keys() + ["tt", "?\r", "qn", up + up] {
    if keys is "r" | "R" | "\r" { continue }
    var one = copy refused, other = copy told
    expect other.press(keys).contains(report) == one.press(keys).contains(refusal)
  }
}

test "the desk shows r among its keys, and cuts none of them off" {
  var learner = Player.with_first_map()
  (keys, way_out) = each(("", "t back to the walk"), ("t" + end_all_mornings, "Enter hand in"))
  expect learner.press(keys).lines()[first_keys_row..].map(line => line.trim()) == [
    "a-p territory  x set aside  Backspace unplace  w whole territory  r place near",
    "←↑↓→/Tab select  s close pairs  v compare  u undo  {way_out}  q quit",
  ]
}
