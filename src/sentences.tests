// Holds every sentence of the review to the facts. This works them out again, slowly, from just the
// songs, the stops and the map. It mustn't use the accounts, or any method of the review.
import ./explain
import ./fixtures { random_game, random_review, review_of_mixed_migrants }
import ./review { Review }

data Fact { number: Int, bird: Size, morning: Int, minute: Int, letter: Char? }

// `keepers` has the bird that each territory stands for, in the order of their letters.
data Facts { marked: Review, records: List<Fact>, keepers: Map<Char, Size> }

fn Facts.new(marked: Review) -> Facts {
  alphabet = "ABCDEFGHIJKLMNOP".char_list()
  var records = List<Fact>(), keepers = Map<Char, Size>()
  for index, record in marked.records {
    letter: Char? = if marked.map.placements[index] is :territory(at) { alphabet[at] } else { none }
    (morning, minute) = (record.time.morning, record.time.minute)
    records.push(Fact {
      number: index + 1,
      bird: marked.songs[index].bird,
      morning,
      minute,
      letter,
    })
  }

  for letter in alphabet {
    var best: (Int, Int, Bool) = (0, 0, true)
    for bird, each in marked.wood.birds {
      songs = records.filter(record => record.bird == bird and record.letter == letter)
      score: (Int, Int, Bool) = (mornings_of(songs), songs.size, each.habit is not :migrant(_))
      if score > best {
        best = score
        keepers[letter] = bird
      }
    }
  }

  Facts { marked, records, keepers }
}

fn mornings_of(songs: [Fact]) -> Int { Set.of(songs.map(song => song.morning)).size }

fn at_once(one: Fact, other: Fact) -> Bool {
  one.number != other.number and one.morning == other.morning and one.minute == other.minute
}

fn Facts.flock(self) -> List<Size> { List.filled_by(@marked.wood.birds.size, bird => bird) }

fn Facts.is_resident(self, bird: Size) -> Bool { @marked.wood.birds[bird].habit is not :migrant(_) }

fn Facts.songs(self, bird: Size) -> List<Fact> { @records.filter(record => record.bird == bird) }

fn Facts.own(self, bird: Size) -> List<Char> {
  @keepers.keys().filter(letter => @keepers.get(letter) == bird)
}

fn Facts.keeper(self, letter: Char) -> Size { @keepers.get(letter) else panic("it has a record") }

fn Facts.strays(self, bird: Size) -> List<Fact> {
  @songs(bird).filter(song => song.letter is some(letter) and @keeper(letter) != bird)
}

fn Facts.hosts(self, bird: Size) -> List<Char> {
  Set.of(@strays(bird).filter_map(stray => stray.letter)).keys().sorted()
}

// Returns each barrier both ways round, lowest first.
fn Facts.barriers(self, bird: Size) -> List<(Fact, Fact)> {
  if not @is_resident(bird) { return [] }
  members = @records.filter(record => record.letter is some(letter) and @keeper(letter) == bird)
  members.flat_map(one => members.filter(other => at_once(one, other)).map(other => (one, other)))
}

// Returns the decoys in all of the migrants' territories, lowest first.
fn Facts.decoys(self) -> List<Fact> {
  @records.filter(record => {
    keeper = @keeper(record.letter else return false)
    not @is_resident(keeper) and record.morning != @songs(keeper)[0].morning
  })
}

fn Facts.name(self, bird: Size) -> Text {
  residents = @flock().count(each => @is_resident(each))
  if @is_resident(bird) { "Wren {bird + 1}" } else { "Migrant {bird + 1 - residents}" }
}

fn Facts.title(self, bird: Size) -> Text {
  match @marked.wood.birds[bird].habit {
    :settled => @name(bird)
    :restless => "the restless {@name(bird)}"
    :migrant(_) => "{@name(bird)} (here on morning {@songs(bird)[0].morning} only)"
  }
}

fn listed<T: Shown>(items: [T]) -> Text {
  var text = ""
  for at, item in items {
    text.add(
      if at == 0 { "{item}" } else if at == items.size - 1 { " and {item}" } else { ", {item}" }
    )
  }

  text
}

fn Facts.went_into(self, bird: Size) -> Text {
  hosts = @hosts(bird)
  if hosts.size > 2 { return listed(hosts) }
  listed(hosts.map(letter => "{letter} with {@name(@keeper(letter))}"))
}

fn Facts.about_strays(self, bird: Size) -> Text {
  count = @strays(bird).size
  if count == 0 { "" } else { " You put {count} of its records in {@went_into(bird)}." }
}

fn Facts.about_split(self, bird: Size) -> Text {
  own = @own(bird)
  times = if own.size == 2 { "twice" } else { "{own.size} times" }
  long = "Split: {@title(bird)} is one bird, but you counted it {times}, as {listed(own)}."
  (one, other) = @barriers(bird).first() else return "{long} They never sang at once."
  opening = if own.size > 4 { "Split: you counted {@title(bird)} as {listed(own)}." } else { long }
  first = "#{one.number} in {one.letter else '?'}"
  second = "#{other.number} in {other.letter else '?'}"
  if one.bird != bird and other.bird != bird {
    return "{opening} {first} ({@name(one.bird)}) and {second} ({@name(other.bird)}) were heard at once."
  }

  intruder = if one.bird == bird { other } else { one }
  "{opening} {first} and {second} were heard at once, but #{intruder.number} was {@name(intruder.bird)}."
}

// Any clue will do, so this returns the words for each of them.
fn Facts.about_merger(self, bird: Size) -> List<Text> {
  opening = "Merger: {@title(bird)} has no territory on your map. It went into {@went_into(bird)}."
  replies = @hosts(bird).flat_map(letter => @songs(@keeper(letter)))
  clues = @songs(bird).flat_map(song => {
    replies.filter(reply => at_once(song, reply)).map(reply => {
      "{opening} The clue was that #{song.number} and #{reply.number} were heard at once."
    })
  })

  if not clues.is_empty() { return clues }
  ["{opening} You never heard them at once. Stopping between them might have told them apart."]
}

// The guests are named in the order of their pages.
fn Facts.about_found(self, bird: Size, pages: [Size]) -> Text {
  own = @own(bird)[0]
  guests = pages.filter(other => other != bird and @songs(other).any(song => song.letter == own))
  opening = "You found {@title(bird)} as {own}.{@about_strays(bird)}"
  match guests.size {
    0 => opening
    1..=3 => "{opening} You also took {listed(guests.map(guest => @name(guest)))} for it."
    else => "{opening} You also took {guests.size} other birds for it."
  }
}

fn Facts.about_lost(self, bird: Size) -> Text {
  mornings = mornings_of(@songs(bird))
  if mornings > 0 {
    return "You set aside all that you heard of {@title(bird)}. "
      + if mornings == 1 {
        "You heard it on just one morning, so that was a fair call. It needed more stops nearby."
      } else {
        "You heard it on {mornings} different mornings, so it couldn't be a migrant."
      }
  }

  near = @marked.stops.count(stop => @marked.wood.birds[bird].perches.any(perch => {
    20.0 * F64(perch.x - stop.place.x).hypot(F64(perch.y - stop.place.y)) <= 140.0
  }))

  stops = if near == 1 { "1 stop" } else { "{near} stops" }
  "You never heard {@title(bird)}. "
    + if near == 0 {
      "None of your stops was within earshot of its perches."
    } else {
      "You made {stops} within earshot of one of its perches, but it didn't sing there then."
    }
}

fn Facts.about_counted(self, bird: Size) -> Text {
  opening = "You gave {listed(@own(bird))} to {@title(bird)}."
  decoy = @decoys().first_where(each => @own(bird).has(each.letter else '?'))
    else return "{opening} A territory needs songs from one patch on several mornings."

  "{opening} {decoy.letter else '?'} had another morning's song, but #{decoy.number} was {@name(decoy.bird)}."
}

fn Facts.about_migrant(self, bird: Size) -> Text {
  if not @own(bird).is_empty() { return @about_counted(bird) + @about_strays(bird) }
  if @strays(bird).is_empty() { return "You were right to set aside {@title(bird)}." }
  opening = "You mixed {@title(bird)} into {@went_into(bird)}."
  for other in @flock() {
    (song, _) = @barriers(other).first_where(pair => pair.0.bird == bird) else continue
    return "{opening} Its song #{song.number} kept apart the territories of {@name(other)}, which you split."
  }

  decoy =
    @decoys().first_where(each => each.bird == bird) else return "{opening} The count is unharmed."

  "{opening} Its song #{decoy.number} made {decoy.letter else '?'} look like a resident's."
}

// Returns each thing that a bird's page could truly say.
fn Facts.about(self, bird: Size, pages: [Size]) -> List<Text> {
  if not @is_resident(bird) { return [@about_migrant(bird)] }
  match @own(bird).size {
    0 => if @strays(bird).is_empty() { [@about_lost(bird)] } else { @about_merger(bird) }
    1 => [@about_found(bird, pages)]
    else => [@about_split(bird) + @about_strays(bird)]
  }
}

fn Facts.summary(self) -> Text {
  (counted, real) = (@keepers.size, @flock().count(bird => @is_resident(bird)))
  noun = if counted == 1 { "territory" } else { "territories" }
  "You counted {counted} {noun}, and there were {real}. "
    + if counted > real {
      "That's {counted - real} too many."
    } else if counted < real {
      "That's {real - counted} too few."
    } else if @flock().any(bird => @is_resident(bird) and @own(bird).is_empty()) {
      "The count is right, but only because your mistakes cancel out."
    } else if @flock().any(bird => not @strays(bird).is_empty()) {
      "You found them all, though some records are with the wrong bird."
    } else {
      "A faultless map!"
    }
}

// Returns all that the review said.
fn expect_true_words(marked: Review) -> Text {
  facts = Facts(marked)
  pages = marked.birds()
  expect pages.sorted()
    == facts.flock().filter(bird => facts.is_resident(bird) or not facts.songs(bird).is_empty())

  var all = explain.summary(marked)
  expect all == facts.summary()
  for bird in pages {
    (said, allowed) = (explain.verdict(marked, bird), facts.about(bird, pages))
    if not allowed.has(said) { expect said == allowed[0] }
    all.add(said)
  }

  all
}

test "each sentence is true, after any walks and of any map" (seed: u32, is_thorough: Bool) {
  _ = expect_true_words(if is_thorough { random_review(seed) } else { random_game(seed) })
}

test "each sentence is true of a map that mixes up the migrants" (seed: u32) {
  _ = expect_true_words(review_of_mixed_migrants(seed))
}

// Drawn seeds could miss the rarer sentences, and these fixed ones don't.
test "each kind of sentence is met, and is true" {
  set_time_limit(120s)
  var all = ""
  for seed in 0..150 {
    all.add(expect_true_words(random_game(u32(seed))))
    all.add(expect_true_words(random_review(u32(seed))))
  }

  kinds = [
    "too many",
    "too few",
    "cancel out",
    "with the wrong bird",
    "A faultless map",
    "it twice",
    "times, as",
    "Split: you counted",
    "They never sang at once",
    "at once, but #",
    ") were heard at once",
    "The clue was",
    "You never heard them at once",
    "You gave",
    "A territory needs",
    "another morning's song",
    "just one morning",
    "different mornings",
    "None of your stops",
    "You made 1 stop",
    "stops within earshot",
    "You found",
    "You put",
    "You also took Wren",
    "other birds for it",
    "kept apart",
    "look like a resident's",
    "The count is unharmed",
    "You were right",
  ]
  expect kinds.filter(kind => not all.contains(kind)) == []
}
