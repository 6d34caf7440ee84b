// What the review says of the records that made a migrant's territory look like a resident's.
import ./explain
import ./fixtures { random_game, random_review, refused_pairs, review_of_mixed_migrants }
import ./page_reader { rows, unharmed, words }
import ./player { Player, second_walk }
import ./season

const needs_mornings = "A territory needs songs from one patch on several mornings."

const migrant_in_d: List<Text> = [
  "D1 #2 Migrant 1", "D1 #4 Migrant 1", "D1 #7 Migrant 1", "D1 #9 Migrant 1",
]

// Makes the first walk's nine records and #10 to #16 from morning 2, and hands in a map of
// them. #11 and #16 are Migrant 2's, and #13 is Wren 5's.
fn review_of_two_mornings(placements: Str) -> Player {
  var learner = Player.on_first_visit()
  _ = learner.press(second_walk + "\ry".repeat(4))
  learner.place_all(placements)
  _ = learner.press("\ry")
  learner
}

fn page_of_two_mornings(placements: Str, title: Str) -> (Text, List<Text>) {
  var learner = review_of_two_mornings(placements)
  learner.turn_to(title)
  (words(edit learner), rows(edit learner))
}

// Returns the mornings that the desk showed beside a territory.
fn mornings_in(marked: Review, letter: grouping.Letter) -> Set<season.Morning> {
  members = marked.map.records_in(:territory(letter))
  Set.of(members.map(record => marked.records[record].time.morning))
}

test "a counted migrant's page names the song from another morning, which can be selected" {
  var learner = review_of_two_mornings("xdxdxxdxdxxxxxxd")
  expect learner.press("").contains("You counted 1 territory, and there were 5.")
  learner.turn_to("Migrant 1: counted")
  expect words(edit learner)
    == "You gave D to Migrant 1 (here on morning 1 only). "
      + "D had another morning's song, but #16 was Migrant 2."
  expect rows(edit learner) == migrant_in_d + ["D2 #16 Migrant 2"]
  expect learner.shown_map().is_highlighted(learner.state.survey.records[15].plotted)
}

test "a migrant that sang a decoy isn't called harmless, even if it isn't the first decoy" {
  (said, _) =
    page_of_two_mornings(each("xdxdxxdxdxxxxxxd", "xdxdxxdxdxxxdxxd"), "Migrant 2: mixed in")
  expect said
    == "You mixed Migrant 2 (here on morning 2 only) into D with Migrant 1. "
      + "Its song #16 made D look like a resident's."
}

test "a resident that sang a decoy has a merger's page like any other" {
  (said, listed) = page_of_two_mornings("xdxdxxdxdxxxdxxd", "Wren 5: merged")
  expect said
    == "Merger: Wren 5 has no territory on your map. It went into D with Migrant 1. "
      + "The clue was that #3 and #4 were heard at once."
  expect listed
    == ["D2 #13 Wren 5"] + migrant_in_d + ["x1 #3 Wren 5", "x1 #6 Wren 5", "x2 #15 Wren 5"]
}

test "a counted migrant's page names its lowest decoy, and lists them all" {
  (said, listed) = page_of_two_mornings("xdxdxxdxdxxxdxxd", "Migrant 1: counted")
  expect said.ends_with("only). D had another morning's song, but #13 was Wren 5.")
  expect listed == migrant_in_d + ["D2 #13 Wren 5", "D2 #16 Migrant 2"]
}

test "another bird's song from the migrant's own morning is no decoy" {
  (said, listed) = page_of_two_mornings("xddxxxdxdxxxxxxx", "Migrant 1: counted")
  expect said.ends_with(needs_mornings)
  expect listed == ["D1 #2 Migrant 1", "D1 #7 Migrant 1", "D1 #9 Migrant 1", "x1 #4 Migrant 1"]
}

test "a migrant with a decoy and a record in a barrier is told only of the barrier" {
  placements = "adxdaxdbdxdxxbxa"
  (said, listed) = page_of_two_mornings(placements, "Migrant 1: counted")
  expect said.ends_with("only). D had another morning's song, but #11 was Migrant 2.")
  expect listed == migrant_in_d + ["D2 #11 Migrant 2"]
  expect page_of_two_mornings(placements, "Migrant 2: mixed in").0
    == "You mixed Migrant 2 (here on morning 2 only) into A with Wren 1 and D with Migrant 1. "
      + "Its song #16 kept apart the territories of Wren 1, which you split."
}

test "she's never told that a territory needs several mornings when hers had them" (seed: u32) {
  marked = each(random_game(seed), random_review(seed), review_of_mixed_migrants(seed))
  for bird, account in marked.accounts {
    if not explain.verdict(marked, bird).contains("several mornings") { continue }
    for letter in account.territories { expect mornings_in(marked, letter).size == 1 }
  }
}

test "a mixed-in migrant is harmless only if it kept no bird apart and sang no decoy" (seed: u32) {
  marked = each(random_review(seed), review_of_mixed_migrants(seed))
  pairs = marked.birds().flat_map(bird => refused_pairs(marked, bird))
  for bird, account in marked.accounts {
    if account.verdict() is not :migrant_mixed_in { continue }
    kept_apart = pairs.any(((record, _)) => marked.songs[record].bird == bird)
    was_decoy = marked.hosts(bird).any(letter => {
      host = marked.wood.birds[marked.keeper(letter)]
      not host.is_resident() and host.habit != marked.wood.birds[bird].habit
    })

    said = explain.verdict(marked, bird)
    expect said.contains(unharmed) == not (kept_apart or was_decoy)
    expect said.contains("kept apart the territories") == kept_apart
  }
}
