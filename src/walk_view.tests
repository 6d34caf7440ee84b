import ./fixtures { survey_of_row }
import ./grid { Square }
import ./player { Player, down, left, right, second_walk, up }
import ./screen_reader { Cell }

fn latest_count(walks: Survey) -> Size {
  walks.records.count(record => record.time == walks.stops.last()?.time)
}

test "the arrows walk, and the clock keeps up" {
  var learner = Player.of(App.new(1))
  screen = learner.press(right.repeat(3) + up + up + left + down)
  expect learner.state.survey.walker == Square { x: 2, y: 7 }
  expect screen.contains("5:07, 113 minutes left")
}

test "Space listens, and what was heard goes on the map and in the notebook" {
  var learner = Player.of(App { ..App.new(1), survey: survey_of_row([9, 14]) })
  expect learner.press(" " + right.repeat(12)).contains("At 5:00, nothing sang")
  while latest_count(learner.state.survey) != 2 {
    expect learner.state.survey.has_time()
    _ = learner.press(" ")
  }

  screen = learner.press("")
  expect screen.contains("2 wrens sang at once") and screen.contains("2  ♪♪ ")
  shown = learner.shown_map()
  for record in learner.state.survey.records {
    expect shown.at(record.plotted).map(cell => cell.sign) == ['♪', '1']
  }
}

test "keys that are held past the end of a morning don't spend the next one" {
  var learner = Player.of(App.new(1))
  expect learner.press(" ".repeat(15) + right).contains("no time for another stop")
  expect learner.state.survey.stops.size == 12 and learner.state.survey.walker.x == 0
  screen = learner.press("\r")
  expect screen.contains("Morning 2 of 5, 13 April") and screen.contains("120 minutes left")
}

test "the walk shows her map, with each placed record as it is at the desk" {
  var learner = Player.with_first_map()

  // The desk highlights #1 and #2, which were heard at once, so it's looked at with #3 selected
  // too.
  learner.select(2)
  other_view = learner.shown_map()
  learner.select(0)
  desk_view = learner.shown_map()
  screen = learner.press("t")
  expect ["A1", "B1", "C1", "x1"].map(mark => screen.count(mark)) == [1, 2, 2, 4]
  expect screen.contains("Count: 3  Unplaced: 0")

  on_walk = learner.shown_map()
  for index, record in learner.state.survey.records {
    at_desk = (if index < 2 { other_view } else { desk_view }).at(record.plotted)
    for at, cell in on_walk.at(record.plotted) {
      expect Cell { ..cell, style: Style { ..cell.style, background: chart.paper } } == at_desk[at]
    }
  }

  walk = learner.frame().runs()
  for letter in 0..3 {
    expect walk.any(row => row.any(run => {
      run.style.color == styles.letter_color(letter)
        and run.text.char_list().any(c => c is '⠁'..='⣿')
    }))
  }
}

test "the notebook counts the records that came after her visit as unplaced" {
  var learner = Player.with_first_map()
  screen = learner.press(second_walk)
  expect screen.contains("Count: 3  Unplaced: 7") and screen.contains("16 records so far")
}

test "the notebook has room for twelve stops and the largest numbers" {
  var learner = Player.of(App.new(27))
  for morning in 1..=season.mornings {
    walk = if morning % 2 == 1 { right.repeat(7) } else { left.repeat(18) }
    _ = learner.press(walk + " ".repeat(11) + if morning < season.mornings { "\r" } else { "t" })
  }

  learner.place_all("abcdefghijklmnop")
  expect learner.press("t").contains("Count: 16  Unplaced: 168")

  learner = Player.of(App.new(27))
  screen = learner.press(" ".repeat(12))
  expect screen.contains("6:50  ") and screen.contains("Count: 0") and not screen.contains("…")
}
