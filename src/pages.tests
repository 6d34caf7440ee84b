// Reads the review's pages off the screen, and checks their words against their records.
import extra/term_ui as ui
import ./app { App }
import ./chart
import ./explain { bird_name }
import ./fixtures {
  random_game, random_review, refused_pairs, review_of, review_of_mixed_migrants, survey_of_row,
}
import ./grid { Square }
import ./grouping
import ./player { Player, down, end_all_mornings, right, second_walk }
import ./review { Review }
import ./screen_reader { ShownMap, caption_row, first_words_row, title_row }
import ./season

const never_at_once = "They never sang at once."
const unharmed = "The count is unharmed."
const needs_mornings = "A territory needs songs from one patch on several mornings."
const signs = ['①', '②', '③', '④', '⑤', '⑥', '⑦', '⑧']

// Joins up the three rows under the map.
fn words(edit learner: Player) -> Text {
  learner.press("").lines()[first_words_row..caption_row].map(line => line.trim()).join(" ").trim()
}

// Selects each row of the page's list in turn, and returns them in the form "A1 #1 Wren 1".
fn rows(edit learner: Player) -> List<Text> {
  var seen = List<Text>()
  loop {
    before = learner.frame()
    selected = ui.highlighted_text(before)
    (left, some(rest)) = selected.cut('#') else return seen
    mark = left.trim().last_bytes(2)  // The record is highlighted on the map too.
    seen.push("{mark} #{rest.lines()[0].trim()}")
    if learner.press(down) == before.text() { return seen }
  }
}

fn page_in_wood_36(placements: Str, title: Str) -> (Text, List<Text>) {
  var learner = Player.at_last_desk(placements)
  _ = learner.press("\ry")
  learner.turn_to(title)
  (words(edit learner), rows(edit learner))
}

test "a split names the same two records that the desk refused to join" {
  var learner = Player.at_last_desk("abcxbcxbx")
  expect learner.press("\twb").contains("#1 and #2 in B were heard at once")
  expect learner.press("\ry").contains("Wren 1    split      +1")
  learner.turn_to("Wren 1: split")
  expect words(edit learner)
    == "Split: the restless Wren 1 is one bird, but you counted it twice, as A and B. "
      + "#1 in A and #2 in B were heard at once, but #2 was Migrant 1."
  expect rows(edit learner) == ["A1 #1 Wren 1", "B1 #2 Migrant 1", "B1 #5 Wren 1", "B1 #8 Wren 1"]
}

test "a migrant whose song is in a barrier isn't called harmless" {
  (said, _) = page_in_wood_36("abcxbcxbx", "Migrant 1: mixed in")
  expect said
    == "You mixed Migrant 1 (here on morning 1 only) into B with Wren 1. "
      + "Its song #2 kept apart the territories of Wren 1, which you split."
}

test "a migrant in several barriers names the first bird that it kept apart, and its first song" {
  (said, _) = page_in_wood_36(each("ababbxxbx", "abcdbdxxx"), "Migrant 1: mixed in")
  expect said.ends_with("Its song #2 kept apart the territories of Wren 1, which you split.")
}

test "a neighbor's stray can be in a barrier" {
  (said, listed) = page_in_wood_36("bxcxabxbx", "Wren 1: split")
  expect said.ends_with("A and B. #5 in A and #6 in B were heard at once, but #6 was Wren 5.")
  expect listed == ["A1 #5 Wren 1", "B1 #1 Wren 1", "B1 #6 Wren 5", "B1 #8 Wren 1"]
  expect page_in_wood_36("bxcxabxbx", "Wren 5: strays").0
    == "You found Wren 5 as C. You put 1 of its records in B with Wren 1."
}

test "a barrier is named even if a third territory could have joined either side" {
  var learner = Player.at_last_desk("acdxbdxcx")
  expect learner.press("\ry").contains("Wren 1    split      +2")
  learner.turn_to("Wren 1: split")
  said = words(edit learner)
  expect said.ends_with("B and C. #1 in A and #2 in C were heard at once, but #2 was Migrant 1.")
}

test "both records of a barrier can be other birds'" {
  (said, listed) = page_in_wood_36("axabxxxbx", "Wren 1: split")
  expect said.ends_with("A and B. #3 in A (Wren 5) and #4 in B (Migrant 1) were heard at once.")
  expect listed
    == ["A1 #1 Wren 1", "A1 #3 Wren 5", "B1 #4 Migrant 1", "B1 #8 Wren 1", "x1 #5 Wren 1"]
}

test "a migrant's song that kept nothing apart is left off the split's page" {
  (said, listed) = page_in_wood_36("axxbbxxbx", "Wren 1: split")
  expect said.ends_with("A and B. {never_at_once}")
  expect listed == ["A1 #1 Wren 1", "B1 #5 Wren 1", "B1 #8 Wren 1"]
  expect page_in_wood_36("axxbbxxbx", "Migrant 1: mixed in").0.ends_with(unharmed)
}

test "a split names its lowest barrier, and lists the records of them all" {
  (said, listed) = page_in_wood_36("ababbxxbx", "Wren 1: split")
  expect said.ends_with("A and B. #1 in A and #2 in B were heard at once, but #2 was Migrant 1.")
  expect listed == [
    "A1 #1 Wren 1", "A1 #3 Wren 5", "B1 #2 Migrant 1", "B1 #4 Migrant 1", "B1 #5 Wren 1",
    "B1 #8 Wren 1",
  ]
}

test "a merger's page lists both records of its clue, though one is in another territory" {
  expect page_in_wood_36("axcxbxxcx", "Wren 1: split").0.ends_with(never_at_once)
  (said, listed) = page_in_wood_36("axcxbxxcx", "Wren 5: merged")
  expect said.ends_with("The clue was that #6 and #5 were heard at once.")
  expect listed == ["C1 #3 Wren 5", "C1 #8 Wren 1", "x1 #6 Wren 5", "B1 #5 Wren 1"]
}

// Makes those nine records and #10 to #16 from morning 2, and hands in a map of them. #11 and #16
// are Migrant 2's, and #13 is Wren 5's.
fn review_of_two_mornings(placements: Str) -> Player {
  var learner = Player.on_first_visit()
  _ = learner.press(second_walk + "\ry".repeat(4))
  learner.place_all(placements)
  _ = learner.press("\ry")
  learner
}

fn page_of_two_mornings(placements: Str, title: Str) -> (Text, List<Text>) {
  var learner = review_of_two_mornings(placements)
  learner.turn_to(title)
  (words(edit learner), rows(edit learner))
}

const migrant_in_d: List<Text> = [
  "D1 #2 Migrant 1", "D1 #4 Migrant 1", "D1 #7 Migrant 1", "D1 #9 Migrant 1",
]

test "a counted migrant's page names the song from another morning, which can be selected" {
  var learner = review_of_two_mornings("xdxdxxdxdxxxxxxd")
  expect learner.press("").contains("You counted 1 territory, and there were 5.")
  learner.turn_to("Migrant 1: counted")
  expect words(edit learner)
    == "You gave D to Migrant 1 (here on morning 1 only). "
      + "D had another morning's song, but #16 was Migrant 2."
  expect rows(edit learner) == migrant_in_d + ["D2 #16 Migrant 2"]
  expect learner.shown_map().is_highlighted(learner.state.survey.records[15].plotted)
}

test "a migrant that sang a decoy isn't called harmless, even if it isn't the first decoy" {
  (said, _) =
    page_of_two_mornings(each("xdxdxxdxdxxxxxxd", "xdxdxxdxdxxxdxxd"), "Migrant 2: mixed in")
  expect said
    == "You mixed Migrant 2 (here on morning 2 only) into D with Migrant 1. "
      + "Its song #16 made D look like a resident's."
}

test "a resident that sang a decoy has a merger's page like any other" {
  (said, listed) = page_of_two_mornings("xdxdxxdxdxxxdxxd", "Wren 5: merged")
  expect said
    == "Merger: Wren 5 has no territory on your map. It went into D with Migrant 1. "
      + "The clue was that #3 and #4 were heard at once."
  expect listed
    == ["D2 #13 Wren 5"] + migrant_in_d + ["x1 #3 Wren 5", "x1 #6 Wren 5", "x2 #15 Wren 5"]
}

test "a counted migrant's page names its lowest decoy, and lists them all" {
  (said, listed) = page_of_two_mornings("xdxdxxdxdxxxdxxd", "Migrant 1: counted")
  expect said.ends_with("only). D had another morning's song, but #13 was Wren 5.")
  expect listed == migrant_in_d + ["D2 #13 Wren 5", "D2 #16 Migrant 2"]
}

test "another bird's song from the migrant's own morning is no decoy" {
  (said, listed) = page_of_two_mornings("xddxxxdxdxxxxxxx", "Migrant 1: counted")
  expect said.ends_with(needs_mornings)
  expect listed == ["D1 #2 Migrant 1", "D1 #7 Migrant 1", "D1 #9 Migrant 1", "x1 #4 Migrant 1"]
}

test "a migrant with a decoy and a record in a barrier is told only of the barrier" {
  placements = "adxdaxdbdxdxxbxa"
  (said, listed) = page_of_two_mornings(placements, "Migrant 1: counted")
  expect said.ends_with("only). D had another morning's song, but #11 was Migrant 2.")
  expect listed == migrant_in_d + ["D2 #11 Migrant 2"]
  expect page_of_two_mornings(placements, "Migrant 2: mixed in").0
    == "You mixed Migrant 2 (here on morning 2 only) into A with Wren 1 and D with Migrant 1. "
      + "Its song #16 kept apart the territories of Wren 1, which you split."
}

fn can_join(marked: Review, from: grouping.Letter, to: grouping.Letter) -> Bool {
  var map = copy marked.map
  map.move_territory(from, :territory(to)) catch _ { return false }
  true
}

test "a split's page agrees with the desk about what could be joined" (seed: u32) {
  marked = random_review(seed)
  for bird, account in marked.accounts {
    said = explain.verdict(marked, bird)
    own = account.territories
    expect said.contains(never_at_once)
      == (account.verdict() is :split
        and own.all(from => own.all(to => can_join(marked, from, to))))

    (first, second) = refused_pairs(marked, bird).first() else continue
    (about_barrier, _) = said.cut_text("You put")
    for record in [first, second] {
      :territory(letter) = marked.map.placements[record] else panic("it was in a territory")
      expect about_barrier.contains("#{record + 1} in {grouping.letter_name(letter)}")
      expect about_barrier.contains(bird_name(marked, marked.songs[record].bird))
    }
  }
}

// Returns the mornings that the desk showed beside a territory.
fn mornings_in(marked: Review, letter: grouping.Letter) -> Set<season.Morning> {
  members = marked.map.records_in(:territory(letter))
  Set.of(members.map(record => marked.records[record].time.morning))
}

test "she's never told that a territory needs several mornings when hers had them" (seed: u32) {
  marked = each(random_game(seed), random_review(seed), review_of_mixed_migrants(seed))
  for bird, account in marked.accounts {
    if not explain.verdict(marked, bird).contains("several mornings") { continue }
    for letter in account.territories { expect mornings_in(marked, letter).size == 1 }
  }
}

test "a mixed-in migrant is harmless only if it kept no bird apart and sang no decoy" (seed: u32) {
  marked = each(random_review(seed), review_of_mixed_migrants(seed))
  pairs = marked.birds().flat_map(bird => refused_pairs(marked, bird))
  for bird, account in marked.accounts {
    if account.verdict() is not :migrant_mixed_in { continue }
    kept_apart = pairs.any(((record, _)) => marked.songs[record].bird == bird)
    was_decoy = marked.hosts(bird).any(letter => {
      host = marked.wood.birds[marked.keeper(letter)]
      not host.is_resident() and host.habit != marked.wood.birds[bird].habit
    })

    said = explain.verdict(marked, bird)
    expect said.contains(unharmed) == not (kept_apart or was_decoy)
    expect said.contains("kept apart the territories") == kept_apart
  }
}

fn records_named_in(said: Str) -> List<Size> {
  said.words().filter_map(word => {
    digits = try word.trim_chars(ascii_set(".,()")).strip_prefix("#")
    Size.of((digits.to_int() else panic("# begins a record's number")) - 1)
  })
}

test "each record that a page names can be selected, in its list and on its map" (seed: u32) {
  set_time_limit(120s)
  var marked = each(random_review(seed), review_of_mixed_migrants(seed))
  var learner = Player.of(App.new(seed))
  for bird in marked.birds() {
    marked.turn_page(1)
    trail = marked.trail(bird)
    for record in records_named_in(explain.verdict(marked, bird)) {
      expect trail.count(each => each == record) == 1
      marked.row = trail.find(record) else panic("it's in the list")
      learner.state.phase = :reviewing(marked)
      frame = learner.frame()
      expect ui.highlighted_text(frame).contains("#{record + 1} ")
      expect ShownMap(frame).is_highlighted(marked.records[record].plotted)
    }
  }
}

test "each page shows its words whole, and a row for each record behind it" (seed: u32) {
  set_time_limit(120s)
  marked = each(random_game(seed), review_of_mixed_migrants(seed))
  var learner = Player.reviewing(marked, wood: seed)
  overview = learner.press("")
  expect words(edit learner).starts_with(explain.summary(marked))
  for bird in marked.birds() {
    (name, account) = (bird_name(marked, bird), marked.accounts[bird])
    extra = account.territories.size - if account.is_resident { 1 } else { 0 }
    change = if extra > 0 { "+{extra}" } else if extra < 0 { "{extra}" } else { "" }
    expect overview.contains(
      "{name.pad_end(10)}{account.verdict().label.pad_end(10)}{change.pad_start(3)}"
    )

    expect learner.press(right).lines()[title_row].contains("{name}: {account.verdict().label}")
    expect words(edit learner) == explain.verdict(marked, bird)
    expect rows(edit learner) == marked.trail(bird).map(record => {
      sign = if marked.map.placements[record] is :territory(letter) {
        grouping.letter_name(letter)
      } else {
        'x'
      }

      "{sign}{marked.records[record].time.morning} #{record + 1} {bird_name(marked, marked.songs[record].bird)}"
    })
  }
}

// Whichever mark the caption gives for her stop or for the perch is on the map, at that place.
fn expect_pointed_out(screen: Str, shown: ShownMap, marked: Review, index: Size) {
  (record, perch) = (marked.records[index], marked.songs[index].perch)
  caption = screen.lines()[caption_row]
  expect caption.contains("#{index + 1}, morning {record.time.morning} at {record.time.clock()}:")
  expect caption.contains("you stood at {shown.at(record.heard_from)[0].sign},")
  expect shown.at(perch)[0].sign == '◆'
  if record.heard_from == perch {
    expect caption.contains("right where the bird sang")
  } else {
    expect caption.contains("you stood at @, and the bird sang from ◆")
  }
}

// Drawn games seldom have these on one square. Here the plots fill all the squares around the
// perch.
test "a caption is true to its map, however the stop, the perch and the plot overlap" {
  var walks = survey_of_row([1])
  steps = each(0..=2)
  for _ in 0..2 {
    for _ in 0..steps { walks.step(:east) }
    while walks.has_time() { walks.listen() }

    // Every other morning starts at the west gate.
    walks.next_morning()
    walks.next_morning()
  }

  var marked = review_of(walks, (_, _) => :aside), learner = Player.of(App.new(1))
  expect Set.of(marked.records.map(record => record.plotted)).size == 9
  marked.turn_page(1)
  for row, record in marked.trail(0) {
    marked.row = row
    learner.state.phase = :reviewing(marked)
    shown = learner.shown_map()
    expect_pointed_out(learner.press(""), shown, marked, record)
    expect shown.is_highlighted(marked.records[record].plotted)
  }
}

test "a page's map has just its list's records, and points out the selected one" (
  seed: u32,
  row: u8,
) {
  set_time_limit(120s)
  var marked = each(random_game(seed), review_of_mixed_migrants(seed))
  var learner = Player.of(App.new(seed))
  for bird in marked.birds() {
    marked.turn_page(1)
    trail = marked.trail(bird)
    if trail.is_empty() { continue }
    marked.row = row % trail.size
    learner.state.phase = :reviewing(marked)
    shown = learner.shown_map()
    expect_pointed_out(learner.press(""), shown, marked, trail[marked.row])

    // A record's second cell is its morning. Only a real territory's number may cover that.
    for square in grid.all_squares() {
      [first, second] = shown.at(square)
      here = trail.map(each => marked.records[each]).filter(each => each.plotted == square)
      if here.is_empty() {
        expect not second.sign.is_digit()
      } else if not signs.has(first.sign) {
        expect here.any(each => "{each.time.morning}" == "{second.sign}")
      }
    }
  }
}

test "a merger's map has the real territories of both birds" {
  var learner = Player.at_last_desk("axcxbxxcx")
  _ = learner.press("\ry")
  learner.turn_to("Wren 5: merged")
  screen = learner.press("")
  expect screen.contains("①") and screen.contains("⑤") and not screen.contains("②")
}

test "a page doesn't point to a missing @ when the bird sang from where she stood" {
  // In wood 131, Wren 4 sings from the west gate at the first stop.
  var learner = Player.of(App.new(131))
  _ = learner.press(" " + end_all_mornings + "x\ry")
  lines = learner.press(right).lines()
  expect learner.shown_map().at(Square { x: 0, y: 8 })[0].sign == '◆'
  expect lines[caption_row].trim()
    == "#1, morning 1 at 5:00: you stood at ◆, right where the bird sang."
}

fn page_with_all_aside(wood: u32, title: Str) -> Player {
  var learner = Player.at_last_desk(wood: wood)
  _ = learner.press("x".repeat(learner.desk().records.size) + "\ry")
  learner.turn_to(title)
  learner
}

test "a wren's number isn't hidden by the perch that it sang from" {
  var learner = page_with_all_aside(6, "Wren 1")
  shown = learner.shown_map()
  for mark in ["①", "@", "◆", "x1"] { expect shown.squares_marked(mark).size == 1 }
}

test "a wren's number isn't hidden by where she stood" {
  var learner = page_with_all_aside(2, "Wren 3")
  for record in ["#2 ", "#4 ", "#7 "] {
    frame = learner.frame()
    expect ui.highlighted_text(frame).contains(record)
    for mark in ["③", "@", "◆"] { expect ShownMap(frame).squares_marked(mark).size == 1 }
    _ = learner.press(down)
  }
}

// Each territory that's tinted on the page has its number once, and that hides as little as it can.
fn expect_numbered(marked: Review, bird: Size) {
  var learner = Player.reviewing(marked)
  frame = learner.frame()
  (screen, shown, trail) = (frame.text(), ShownMap(frame), marked.trail(bird))
  tinted = grid.all_squares().filter(square => shown.style_at(square).background != chart.paper)
  grounds = tinted.group_by(square => marked.wood.owner(square) else panic("a tint has an owner"))
  expect grounds.has(bird) == marked.accounts[bird].is_resident

  var pointed_out = List<Square>()
  if trail.get(marked.row) is some(selected) {
    record = marked.records[selected]
    pointed_out = [record.plotted, record.heard_from, marked.songs[selected].perch]
    expect_pointed_out(screen, shown, marked, selected)
    expect shown.is_highlighted(record.plotted)
  }

  taken = pointed_out + trail.map(record => marked.records[record].plotted)
  for owner, sign in signs {
    expect screen.count("{sign}") == if grounds.has(owner) { 1 } else { 0 }
    ground = grounds.get(owner) else continue
    numbered = shown.squares_marked("{sign}")[0]
    expect ground.has(numbered) and not pointed_out.has(numbered)
    expect not taken.has(numbered) or ground.all(square => taken.has(square))
  }
}

fn expect_all_numbered(take marked: Review) {
  for bird in marked.birds() {
    marked.turn_page(1)
    for row in 0..max(marked.trail(bird).size, 1) {
      marked.row = row
      expect_numbered(marked, bird)
    }
  }
}

test "each real territory on a page shows its number, whichever record is selected" (seed: u32) {
  set_time_limit(120s)
  expect_all_numbered(random_game(seed))
}

// Songs from seven squares away are plotted all over the 21 squares of this bird's territory.
test "a territory shows its number as its last free squares fill up with records" {
  set_time_limit(120s)
  var walks = survey_of_row([7])
  count = each(18..=22)
  while walks.records.size < count {
    if not walks.has_time() {
      // Every other morning starts at the west gate.
      walks.next_morning()
      walks.next_morning()
    }

    walks.listen()
  }

  expect Set.of(walks.records.map(record => record.plotted)).size == min(count, 21)
  expect_all_numbered(review_of(walks, (_, _) => :aside))
}
