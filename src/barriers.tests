// What the review says of the records that kept a split bird's territories apart.
import ./explain { bird_name }
import ./fixtures { random_review, refused_pairs }
import ./page_reader { never_at_once, page_in_wood_36, rows, unharmed, words }
import ./player { Player }

fn can_join(marked: Review, from: grouping.Letter, to: grouping.Letter) -> Bool {
  var map = copy marked.map
  map.move_territory(from, :territory(to)) catch _ { return false }
  true
}

test "a split names the same two records that the desk refused to join" {
  var learner = Player.at_last_desk("abcxbcxbx")
  expect learner.press("\twb").contains("#1 and #2 in B were heard at once")
  expect learner.press("\ry").contains("Wren 1    split      +1")
  learner.turn_to("Wren 1: split")
  expect words(edit learner)
    == "Split: the restless Wren 1 is one bird, but you counted it twice, as A and B. "
      + "#1 in A and #2 in B were heard at once, but #2 was Migrant 1."
  expect rows(edit learner) == ["A1 #1 Wren 1", "B1 #2 Migrant 1", "B1 #5 Wren 1", "B1 #8 Wren 1"]
}

test "a migrant whose song is in a barrier isn't called harmless" {
  (said, _) = page_in_wood_36("abcxbcxbx", "Migrant 1: mixed in")
  expect said
    == "You mixed Migrant 1 (here on morning 1 only) into B with Wren 1. "
      + "Its song #2 kept apart the territories of Wren 1, which you split."
}

test "a migrant in several barriers names the first bird that it kept apart, and its first song" {
  (said, _) = page_in_wood_36(each("ababbxxbx", "abcdbdxxx"), "Migrant 1: mixed in")
  expect said.ends_with("Its song #2 kept apart the territories of Wren 1, which you split.")
}

test "a neighbor's stray can be in a barrier" {
  (said, listed) = page_in_wood_36("bxcxabxbx", "Wren 1: split")
  expect said.ends_with("A and B. #5 in A and #6 in B were heard at once, but #6 was Wren 5.")
  expect listed == ["A1 #5 Wren 1", "B1 #1 Wren 1", "B1 #6 Wren 5", "B1 #8 Wren 1"]
  expect page_in_wood_36("bxcxabxbx", "Wren 5: strays").0
    == "You found Wren 5 as C. You put 1 of its records in B with Wren 1."
}

test "a barrier is named even if a third territory could have joined either side" {
  var learner = Player.at_last_desk("acdxbdxcx")
  expect learner.press("\ry").contains("Wren 1    split      +2")
  learner.turn_to("Wren 1: split")
  said = words(edit learner)
  expect said.ends_with("B and C. #1 in A and #2 in C were heard at once, but #2 was Migrant 1.")
}

test "both records of a barrier can be other birds'" {
  (said, listed) = page_in_wood_36("axabxxxbx", "Wren 1: split")
  expect said.ends_with("A and B. #3 in A (Wren 5) and #4 in B (Migrant 1) were heard at once.")
  expect listed
    == ["A1 #1 Wren 1", "A1 #3 Wren 5", "B1 #4 Migrant 1", "B1 #8 Wren 1", "x1 #5 Wren 1"]
}

test "a migrant's song that kept nothing apart is left off the split's page" {
  (said, listed) = page_in_wood_36("axxbbxxbx", "Wren 1: split")
  expect said.ends_with("A and B. {never_at_once}")
  expect listed == ["A1 #1 Wren 1", "B1 #5 Wren 1", "B1 #8 Wren 1"]
  expect page_in_wood_36("axxbbxxbx", "Migrant 1: mixed in").0.ends_with(unharmed)
}

test "a split names its lowest barrier, and lists the records of them all" {
  (said, listed) = page_in_wood_36("ababbxxbx", "Wren 1: split")
  expect said.ends_with("A and B. #1 in A and #2 in B were heard at once, but #2 was Migrant 1.")
  expect listed == [
    "A1 #1 Wren 1", "A1 #3 Wren 5", "B1 #2 Migrant 1", "B1 #4 Migrant 1", "B1 #5 Wren 1",
    "B1 #8 Wren 1",
  ]
}

test "a split's page agrees with the desk about what could be joined" (seed: u32) {
  marked = random_review(seed)
  for bird, account in marked.accounts {
    said = explain.verdict(marked, bird)
    own = account.territories
    expect said.contains(never_at_once)
      == (account.verdict() is :split
        and own.all(from => own.all(to => can_join(marked, from, to))))

    (first, second) = refused_pairs(marked, bird).first() else continue
    (about_barrier, _) = said.cut_text("You put")
    for record in [first, second] {
      :territory(letter) = marked.map.placements[record] else panic("it was in a territory")
      expect about_barrier.contains("#{record + 1} in {grouping.letter_name(letter)}")
      expect about_barrier.contains(bird_name(marked, marked.songs[record].bird))
    }
  }
}
