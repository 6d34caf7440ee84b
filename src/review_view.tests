import ./app { App }
import ./fixtures { full_survey, review_of }
import ./grouping
import ./player { Player, down, end_all_mornings, left, right, up }
import ./screen_reader { ShownMap, expect_whole }

// The map is true, except that the first wren is split in two by the order of its records.
fn learner_with_split() -> Player {
  walks = full_survey(3)
  flock = review_of(walks, (_, _) => :aside).wood.birds
  marked = review_of(walks, (record, bird) => match bird {
    0 if record >= walks.records.size / 2 => :territory(15)
    else => if flock[bird].is_resident() { :territory(bird) } else { :aside }
  })

  Player.of(App { number: 3, survey: walks, phase: :reviewing(marked) })
}

test "the overview has each real territory, and what each bird did to the count" {
  var learner = learner_with_split()
  screen = learner.press("")
  real = learner.review().accounts.count(account => account.is_resident)
  expect screen.contains("You counted {real + 1} territories, and there were {real}.")
  expect screen.contains("Wren 1    split      +1") and screen.contains("Wren 2    found")
  for index, sign in territory_signs { expect screen.contains(sign) == (index < real) }
}

test "a split's page goes through each record behind it, and shows where that was sung" {
  var learner = learner_with_split()
  first = learner.press(right)
  expect first.contains("Wren 1: split") and first.contains("①") and not first.contains("②")

  marked = learner.review()
  for record in marked.trail(0) {
    frame = learner.frame()
    expect ui.highlighted_text(frame).contains("#{record + 1} Wren 1")
    perch = marked.songs[record].perch
    expect ShownMap(frame).at(perch)[0].sign == '◆'
    _ = learner.press(down)
  }

  expect learner.press(left).contains("The real territories")
}

test "handing in a finished map opens the review, and n and y start another wood" {
  walks = full_survey(3)
  var learner = Player.skipping_walks(3, walks)
  expect learner.press("x".repeat(walks.records.size) + "\ry").contains("You counted 0 territories")
  Random.below.answer_next(41)
  screen = learner.press("ny")
  expect screen.contains("wood 42") and screen.contains("Morning 1 of 5")
}

test "the pages wrap around, a list doesn't, and a page opens on its first record" {
  var learner = Player.with_first_map()
  _ = learner.press("t" + end_all_mornings + "\ry")
  expect learner.press(left).contains("Migrant 1: left out")
  first = learner.press(right + right)
  expect first.contains("Wren 1: split") and first.contains("#1, morning 1")
  expect learner.press(up) == first
  expect learner.press(down.repeat(5)).contains("#8, morning 1")
  expect learner.press(right + left) == first
}

test "every page of any map's review fits the screen" (seed: u32, letters: List<grouping.Letter>) {
  set_time_limit(120s)
  walks = full_survey(seed)
  marked = review_of(walks, (record, _) => {
    if letters.is_empty() { :aside } else { :territory(letters[record % letters.size]) }
  })

  var learner = Player.of(App { number: seed, survey: walks, phase: :reviewing(marked) })
  for _ in 0..=marked.birds().size { expect_whole(learner.press(right)) }
}
