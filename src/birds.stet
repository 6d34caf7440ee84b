// The wrens, and how they sing.
import random { Rng }
import ./grid { Square }
import ./season { Morning }

// Settled and restless birds hold territories. A migrant only passes through.
pub type Habit = settled | restless | migrant(Morning)

pub type Perches = List<Square> where it.size > 0

pub data Bird { habit: Habit, perches: Perches }

// `bird` is a position in the wood's list of birds.
pub data Song { bird: Size, perch: Square }

pub fn Bird.is_resident(self) -> Bool {
  claim result == (@habit is :settled | :restless)

  @habit is not :migrant(_)
}

table song_chance(habit: Habit) -> F64 {
  :settled    => 0.7
  :restless   => 0.85
  :migrant(_) => 0.9
}

// Returns all that's sung on one turn, anywhere in the wood.
pub fn chorus(birds: [Bird], morning: Morning, edit rng: Rng) -> List<Song> {
  // No bird sings twice, so none sings from two places.
  claim every i in 0..result.size {
    every j in 0..i { result[j].bird != result[i].bird }
  }

  claim every song in result { can_be_sung(song, birds, morning) }

  var songs = List<Song>()
  for index, bird in birds {
    invariant every song in songs { song.bird < index and can_be_sung(song, birds, morning) }

    if bird.habit is :migrant(visit) and visit != morning { continue }
    if rng.chance(song_chance(bird.habit)) {
      songs.push(Song { bird: index, perch: bird.perches[rng.below(bird.perches.size)] })
    }
  }

  songs
}

// A song comes from one of the singer's own perches, and a migrant's only on the day of its visit.
pub spec fn can_be_sung(song: Song, birds: [Bird], morning: Morning) -> Bool {
  song.bird < birds.size
    and birds[song.bird].perches.has(song.perch)
    and (birds[song.bird].is_resident() or birds[song.bird].habit == :migrant(morning))
}
