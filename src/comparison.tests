// Counts the stops for a comparison, on made-up records and with no screen.
import ./fixtures { desk_of, record_at }
import ./season { Time }
import ./survey { Record }

const a = Placement.territory(0)
const b = Placement.territory(1)

// Everything is in one row of the wood, so a column is enough to say where.
fn stop_at(minute: season.Minute, x: grid.Column) -> Stop {
  Stop { time: Time { morning: 1, minute }, place: Square { x, y: 8 } }
}

// Each song has the stop that heard it, the column that it's plotted in, and where she put it.
fn sort_songs(songs: [(Stop, grid.Column, Placement)]) -> Desk {
  records = songs.map(((stop, x, _)) => {
    Record { ..record_at(stop.time.minute, x, 8), heard_from: stop.place }
  })

  desk_of(records, songs.map(song => song.2))
}

test "a silent stop counts only if all of both territories' records are within 140 m of it" {
  (early, late) = (stop_at(0, 10), stop_at(10, 10))
  work = sort_songs([(early, 8, a), (early, 12, b), (late, 7, a)])
  x = each(4, 5, 14, 15)
  counted = tally(work, 0, 1, [early, late, stop_at(30, x)])
  neither = if x is 5 | 14 { 1 } else { 0 }
  expect counted == Tally { at_once: 1, only_first: 1, only_second: 0, neither }
}

test "a stop covers a territory that has a record from it, however far its others are" {
  (west, east) = (stop_at(0, 2), stop_at(30, 16))
  work = sort_songs([(west, 1, a), (east, 10, a), (east, 18, :aside), (stop_at(40, 16), 17, b)])
  expect tally(work, 1, 0, [west, east, stop_at(40, 16)])
    == Tally { at_once: 0, only_first: 0, only_second: 1, neither: 0 }
}

test "a stop with an unplaced record counts only if both territories sang at it" {
  stops = [stop_at(0, 10), stop_at(10, 10), stop_at(20, 10)]
  other = each(Placement.unplaced, :aside, :territory(2))
  songs: List<(Stop, grid.Column, Placement)> = [
    (stops[0], 8, a),
    (stops[0], 12, b),
    (stops[1], 8, a),
  ]
  work = sort_songs(songs + stops.map(stop => (stop, 10, other)))
  rest = if other is :unplaced { 0 } else { 1 }
  expect tally(work, 0, 1, stops)
    == Tally { at_once: 1, only_first: rest, only_second: 0, neither: rest }
}
