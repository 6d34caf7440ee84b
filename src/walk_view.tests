import ./fixtures { survey_of_row }
import ./grid { Square }
import ./player { Player, down, left, right, up }

fn latest_count(walks: Survey) -> Size {
  walks.records.count(record => record.time == walks.stops.last()?.time)
}

test "the arrows walk, and the clock keeps up" {
  var learner = Player.of(App.new(1))
  screen = learner.press(right.repeat(3) + up + up + left + down)
  expect learner.state.survey.walker == Square { x: 2, y: 7 }
  expect screen.contains("5:07, 113 minutes left")
}

test "Space listens, and what was heard goes on the map and in the notebook" {
  var learner = Player.of(App { ..App.new(1), survey: survey_of_row([9, 14]) })
  expect learner.press(" " + right.repeat(12)).contains("At 5:00, nothing sang")
  while latest_count(learner.state.survey) != 2 {
    expect learner.state.survey.has_time()
    _ = learner.press(" ")
  }

  screen = learner.press("")
  expect screen.contains("2 wrens sang at once") and screen.contains("2  ♪♪ ")
  for record in learner.state.survey.records {
    cells = screen.lines()[2 + record.plotted.y].char_list()
    expect cells[1 + 2 * record.plotted.x] == '♪' and cells[2 + 2 * record.plotted.x] == '1'
  }
}

test "keys that are held past the end of a morning don't spend the next one" {
  var learner = Player.of(App.new(1))
  expect learner.press(" ".repeat(15) + right).contains("no time for another stop")
  expect learner.state.survey.stops.size == 12 and learner.state.survey.walker.x == 0
  screen = learner.press("\r")
  expect screen.contains("Morning 2 of 5, 13 April") and screen.contains("120 minutes left")
}
