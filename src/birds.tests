const oak = Square { x: 1, y: 1 }
const ash = Square { x: 5, y: 1 }

fn songs_of_100_turns(bird: Bird, morning: Morning) -> List<Song> {
  var rng = random.new(1), songs = List<Song>()
  for _ in 0..100 { songs.append(chorus([bird], morning, edit rng)) }
  songs
}

test "a resident sings from each of its perches on any morning, but not on every turn" {
  songs = songs_of_100_turns(Bird { habit: :restless, perches: [oak, ash] }, each(1..=5))
  expect Set.of(songs.map(song => song.perch)) == Set.of([oak, ash])
  expect 75 < songs.size < 95
}

test "a migrant sings on the morning of its visit, and on no other" {
  morning = each(1..=5)
  songs = songs_of_100_turns(Bird { habit: :migrant(3), perches: [oak] }, morning)
  expect songs.is_empty() == (morning != 3)
}
