// The walks, and the records that they produce. A survey keeps to itself who really sang.
import random { Rng }
import ./birds { Song }
import ./grid { Square }
import ./grouping { Answer }
import ./scenery { Scenery }
import ./season { Morning, Time }
import ./wood { Wood }

pub const step_minutes = 1
pub const stop_minutes = 10

// These distances are in squares.
pub const earshot = 7
const close_range = 5

pub table Heading | dx: Int | dy: Int {
  north           | 0       | -1
  east            | 1       | 0
  south           | 0       | 1
  west            | -1      | 0
}

// All that the learner knows about a song.
pub data Record { time: Time, heard_from: Square, plotted: Square }

pub data Stop { time: Time, place: Square }

// A song, and where the learner takes it to have come from.
data Plot { song: Song, square: Square }

// `songs[i]` is the truth behind `records[i]`.
pub type Survey {
  wood: Wood,
  rng: Rng,
  songs: List<Song>,
  pub readonly records: List<Record>,
  pub readonly stops: List<Stop>,
  pub readonly now: Time,
  pub readonly walker: Square,
}
  claim @songs.size == @records.size
  claim every record in @records { is_before(record.time, @now) }
  // One bird never sings from two places on the same turn.
  claim every i in 0..@records.size {
    every j in 0..@records.size {
      if i != j and @records[i].time == @records[j].time { @songs[i].bird != @songs[j].bird }
    }
  }
  // A migrant is recorded only on the morning of its visit.
  claim every i in 0..@records.size {
    birds.can_be_sung(@songs[i], @wood.birds, @records[i].time.morning)
  }
  // A song is plotted no more than 45 meters from where it was sung.
  claim every i in 0..@records.size { is_near(@records[i].plotted, @songs[i].perch) }
  // The songs of one stop are numbered as the map is read, so a number says nothing of who sang.
  claim every i in 0..@records.size {
    every j in 0..i {
      if @records[j].time == @records[i].time {
        not reads_before(@records[i].plotted, @records[j].plotted)
      }
    }
  }
  // Each stop is a turn of its own.
  claim every stop in @stops { is_before(stop.time, @now) }
  claim every i in 0..@stops.size {
    every j in 0..i { is_before(@stops[j].time, @stops[i].time) }
  }
  // Each record was made at a stop, of a song that was no more than 140 meters away.
  claim every i, record in @records {
    @stops.has(Stop { time: record.time, place: record.heard_from })
      and is_audible(@songs[i], record.heard_from)
  }
  // Nothing that she has noted is ever lost or changed, and nor is the truth behind it.
  claim every method {
    (old @records).is_prefix_of(@records)
      and (old @songs).is_prefix_of(@songs)
      and (old @stops).is_prefix_of(@stops)
      and identical(@wood, old @wood)
  }
  claim every method except [listen] { @records == old @records and @stops == old @stops }

spec fn is_audible(song: Song, listener: Square) -> Bool {
  (dx, dy) = (song.perch.x - listener.x, song.perch.y - listener.y)
  dx * dx + dy * dy <= 7 * 7
}

spec fn reads_before(a: Square, b: Square) -> Bool { a.y < b.y or (a.y == b.y and a.x < b.x) }

spec fn is_before(a: Time, b: Time) -> Bool {
  a.morning < b.morning or (a.morning == b.morning and a.minute < b.minute)
}

spec fn is_near(a: Square, b: Square) -> Bool {
  (a.x - b.x) * (a.x - b.x) + (a.y - b.y) * (a.y - b.y) <= 5
}

pub fn Survey.new(seed: u32) -> Survey {
  var rng = random.new(seed)
  invented = Wood.invent(edit rng)
  Survey.of_wood(invented, rng)
}

pub fn Survey.of_wood(take place: Wood, take rng: Rng) -> Survey {
  now = Time { morning: 1, minute: 0 }
  Survey { wood: place, rng, songs: [], records: [], stops: [], now, walker: gate(1) }
}

pub fn Survey.scenery(self) -> read Scenery { @wood.scenery }

// Gives up the real wood and the song behind each record, but only for a finished map of them.
pub fn Survey.truth(self, answer: Answer) -> (Wood, List<Song>) {
  require answer.grouping.times == @records.map(record => record.time)

  claim identical(result.0, @wood) and result.1 == @songs

  (@wood, @songs)
}

// The morning's work is over once there's no time for another stop.
pub fn Survey.has_time(self) -> Bool { @now.minute + stop_minutes <= season.morning_minutes }

pub fn Survey.is_last_morning(self) -> Bool { @now.morning == season.mornings }

// A step out of the wood isn't taken, and costs no time.
pub fn Survey.step(edit self, heading: Heading) {
  require @has_time()

  @walker = Square.at(@walker.x + heading.dx, @walker.y + heading.dy) else return
  @now.minute += step_minutes
}

// Takes one turn, and plots each song that's within earshot.
pub fn Survey.listen(edit self) {
  require @has_time()

  claim @stops == old @stops + [Stop { time: old @now, place: old @walker }]
  claim every record in @records[(old @records).size..] {
    record.time == old @now and record.heard_from == old @walker
  }

  // There's a new record for each song of this turn that's within earshot, and for no other.
  claim is_permutation(
    @songs[(old @songs).size..],
    (old self).next_chorus().filter(song => is_audible(song, old @walker)),
  )

  sung = birds.chorus(@wood.birds, @now.morning, edit @rng)
  heard = sung.filter(song => song.perch.is_within(earshot, @walker))
  prove sung == (old self).next_chorus()
  prove heard == sung.filter(song => is_audible(song, old @walker))
  prove heard.all_distinct(song => song.bird)
  guessed = plot(heard, @walker, @records, edit @rng)
  plots = in_reading_order(guessed)
  prove guessed.map(each => each.song) == heard
  proof permutation_map(plots, guessed, each => each.song)
  prove plots.all_distinct(each => each.song.bird)
  prove every each in plots {
    sung.has(each.song) and is_near(each.square, each.song.perch)
  }

  @records.append(plots.map(each => Record {
    time: @now,
    heard_from: @walker,
    plotted: each.square,
  }))

  @songs.append(plots.map(each => each.song))
  prove @songs[(old @songs).size..] == plots.map(each => each.song)
  @stops.push(Stop { time: @now, place: @walker })
  @now.minute += stop_minutes
}

// Claims use this to name what the birds are about to sing.
fn Survey.next_chorus(self) -> List<Song> {
  var rng = copy @rng
  birds.chorus(@wood.birds, @now.morning, edit rng)
}

pub fn Survey.next_morning(edit self) {
  require not @is_last_morning()

  @now = Time { morning: @now.morning + 1, minute: 0 }
  @walker = gate(@now.morning)
}

pub spec fn are_times_of(times: [Time], records: [Record]) -> Bool {
  times.size == records.size and every i, record in records { times[i] == record.time }
}

// Returns the positions in `records` of the songs that were heard on one turn.
pub fn heard_at(records: [Record], time: Time) -> List<Size> {
  claim every index in result { index < records.size }
  claim every index, record in records { result.has(index) == (record.time == time) }

  var found = List<Size>()
  for index, record in records {
    if record.time == time { found.push(index) }
  }

  found
}

// Surveyors start from alternate ends, so that the same part isn't always left till last.
fn gate(morning: Morning) -> Square {
  Square { x: if morning % 2 == 1 { 0 } else { grid.columns - 1 }, y: grid.rows / 2 }
}

fn plot(heard: [Song], listener: Square, records: [Record], edit rng: Rng) -> List<Plot> {
  claim result.size == heard.size
  claim every at, each in result {
    each.song == heard[at] and is_near(each.square, each.song.perch)
  }

  var taken = records.map(record => record.plotted), plots = List<Plot>()
  for song in heard {
    square = estimate(song.perch, listener, taken, edit rng)
    taken.push(square)
    plots.push(Plot { song, square })
  }

  plots
}

// Songs come in the order of the wood's birds, with the restless ones first and the migrants last.
// So even two that are plotted on one square are put in order by place, and not left as they came.
fn in_reading_order(plots: [Plot]) -> List<Plot> {
  claim is_permutation(result, plots)
  claim result.all_distinct(each => each.song.bird) == plots.all_distinct(each => each.song.bird)

  claim every i in 0..result.size {
    every j in 0..i { not reads_before(result[i].square, result[j].square) }
  }

  plots.sorted_by(each => (each.square.y, each.square.x, each.song.perch.y, each.song.perch.x))
}

// Guesses where a song came from, and guesses worse from far away. It prefers a square that has the
// fewest records, so that one hides another only when there's no room left.
fn estimate(perch: Square, listener: Square, taken: [Square], edit rng: Rng) -> Square {
  claim is_near(result, perch)

  error_squared = if perch.is_within(close_range, listener) { 2 } else { 5 }
  var guesses = grid.all_squares().filter(square => square.distance_squared(perch) <= error_squared)
  rng.shuffle(edit guesses)
  emptiest = guesses.min_by(guess => taken.count(square => square == guess))
  emptiest else panic("the perch itself is always a guess")
}

// The true answer can always be given: a map that never puts two birds in one territory also never
// joins two records that were heard at once.
pub proof fn truth_is_never_refused(walks: Survey, placements: [grouping.Placement]) {
  require placements.size == walks.records.size
  require every i in 0..placements.size {
    every j in 0..placements.size {
      if placements[i] is :territory(_) and placements[i] == placements[j] {
        walks.songs[i].bird == walks.songs[j].bird
      }
    }
  }

  claim grouping.keeps_rivals_apart(walks.records.map(record => record.time), placements)
}
