import ./birds { Bird, Habit }
import ./fixtures { survey_of_row }

fn Survey.listen_all_morning(edit self) {
  while @has_time() { @listen() }
}

test "a step takes a minute, a stop takes ten, and the edge of the wood takes none" {
  var survey = Survey.new(1)
  survey.step(:west)
  expect survey.now.minute == 0 and survey.walker == Square { x: 0, y: 8 }
  survey.step(:east)
  survey.step(:north)
  survey.listen()
  expect survey.now.minute == 12 and survey.walker == Square { x: 1, y: 7 }
  expect survey.stops == [Stop { time: Time { morning: 1, minute: 2 }, place: survey.walker }]
}

test "a morning has room for twelve stops, and the next starts from the other gate" {
  var survey = Survey.new(1)
  survey.listen_all_morning()
  expect survey.stops.size == 12
  survey.next_morning()
  expect survey.now == Time { morning: 2, minute: 0 } and survey.walker == Square { x: 25, y: 8 }
}

test "a bird is heard from seven squares away, and not from eight" {
  var survey = survey_of_row([7, 8])
  survey.listen_all_morning()
  expect Set.of(survey.songs.map(song => song.bird)) == Set.of([Size(0)])
}

test "neighbors are sometimes heard at once" {
  var survey = survey_of_row([2, 6])
  survey.listen_all_morning()
  expect survey.stops.any(stop => heard_at(survey.records, stop.time).size == 2)
}

test "a nearby song is plotted within a square, and hides another only when those are full" {
  var survey = survey_of_row([3])
  for _ in 1..season.mornings {
    survey.listen_all_morning()
    survey.next_morning()
  }

  plots = survey.records.map(record => record.plotted)
  expect plots.size > 9 and Set.of(plots[..9]).size == 9
  expect plots.all(plot => 2 <= plot.x <= 4 and 7 <= plot.y <= 9)
}

// The wood lists its restless birds first and its migrants last, so that order would give them
// away.
test "songs heard at once are numbered by where they're plotted, and not by who sang" {
  var survey = survey_of_row(each([1, 6], [6, 1]))
  survey.listen_all_morning()
  var pairs = 0
  for stop in survey.stops {
    [first, second] = heard_at(survey.records, stop.time) else continue
    (one, other) = (survey.records[first].plotted, survey.records[second].plotted)
    expect (one.y, one.x) < (other.y, other.x)
    pairs += 1
  }

  expect pairs >= 3
}

// Says whether there's a record on each square that this one's song could have been plotted on.
fn Survey.had_no_room(self, index: Size) -> Bool {
  perch = @songs[index].perch
  reach = if perch.distance_squared(@records[index].heard_from) <= 25 { 2 } else { 5 }
  expect @records[index].plotted.distance_squared(perch) <= reach
  grid.all_squares().all(square => {
    square.distance_squared(perch) > reach or @records.any(record => record.plotted == square)
  })
}

test "even songs that are heard at once share a square only when there's no room" (
  perch_columns: [grid.Column; 4],
) {
  var survey = survey_of_row(perch_columns.map(x => x % 8))
  while survey.has_time() {
    survey.listen()
    full = List.filled_by(survey.records.size, index => survey.had_no_room(index))
    for i, record in survey.records {
      for j in 0..i {
        if survey.records[j].plotted != record.plotted { continue }
        expect full[i] or (full[j] and survey.records[j].time == record.time)
      }
    }
  }
}

// Returns a survey with the same times and places, but other birds behind them and other songs to
// come. It names each field that it keeps, so that one that's added later can't carry a hint over.
pub fn with_other_singers(walks: Survey, migrant_chance: F64, edit rng: Rng) -> Survey {
  var flock = List<Bird>(), songs = List<Song>()
  for _ in 0..rng.between(5, 8) {
    habit: Habit = if rng.chance(0.5) { :restless } else { :settled }
    flock.push(Bird { habit, perches: rng.sample(grid.all_squares(), 1) })
  }

  for index, record in walks.records {
    busy = heard_at(walks.records[..index], record.time).map(rival => songs[rival].bird)
    visitor = Habit.migrant(record.time.morning)
    is_migrant = rng.chance(migrant_chance)
    idle = List.filled_by(flock.size, bird => bird).filter(bird => {
      fits = if is_migrant { flock[bird].habit == visitor } else { flock[bird].is_resident() }
      fits and not busy.has(bird)
    })

    perch = possible_perch(record, edit rng)
    if rng.choice(idle) is some(bird) {
      flock[bird].perches.push(perch)
      songs.push(Song { bird, perch })
    } else {
      songs.push(Song { bird: flock.size, perch })
      flock.push(Bird { habit: visitor, perches: [perch] })
    }
  }

  Survey {
    wood: Wood { scenery: walks.scenery(), birds: flock },
    rng: random.new(rng.next()),
    songs,
    records: walks.records.map(each => Record {
      time: each.time,
      heard_from: each.heard_from,
      plotted: each.plotted,
    }),
    stops: walks.stops.map(each => Stop { time: each.time, place: each.place }),
    now: walks.now,
    walker: walks.walker,
  }
}

fn possible_perch(record: Record, edit rng: Rng) -> Square {
  squares = grid.all_squares().filter(square => {
    square.distance_squared(record.plotted) <= 5 and square.is_within(earshot, record.heard_from)
  })

  rng.choice(squares) else panic("the real perch is one of them")
}
