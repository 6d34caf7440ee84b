// Sorts drawn surveys by pressing keys, and compares the desk with a plain list of placements.
import random
import ./fixtures { random_survey }
import ./grouping { Placement }
import ./player { Player, right }
import ./season
import ./survey { Record }

// With only three letters, moves are often refused.
table Target | key: Str | placement: Placement {
  a          | "a"      | :territory(0)
  b          | "B"      | :territory(1)
  p          | "p"      | :territory(15)
  aside      | "x"      | :aside
  unplaced   | "\x7f"   | :unplaced
}

fn joins_rivals(records: [Record], placements: [Placement]) -> Bool {
  var taken = Set<(season.Time, Placement)>()
  for index, placement in placements {
    if placement is not :territory(_) { continue }
    if taken.has((records[index].time, placement)) { return true }
    taken.add((records[index].time, placement))
  }

  false
}

test "the keys move just the records that they should" (seed: u32, length: u8) {
  set_time_limit(120s)
  var rng = random.new(seed)
  walks = random_survey(seed, edit rng)
  records = walks.records
  var learner = Player.skipping_walks(seed, walks)

  // The last of these is the map now, and undoing takes it off.
  var maps: List<List<Placement>> = [List.filled(records.size, Placement.unplaced)]
  for _ in 0..length / 4 {
    selected = learner.desk().selected else return
    now = maps[maps.size - 1]
    match rng.below(8) {
      0 => _ = learner.press("\t")
      1 => _ = learner.press(right)
      2 => {
        _ = learner.press("u")
        if maps.size > 1 { _ = maps.pop() }
      }
      else => {
        (target, is_whole) = (Target.all[rng.below(Target.all.size)], rng.chance(0.3))
        var next = copy now
        for index, placement in now {
          goes_along = is_whole and placement is :territory(_) and placement == now[selected]
          if index == selected or goes_along { next[index] = target.placement }
        }

        screen = learner.press("{if is_whole { "w" } else { "" }}{target.key}")
        is_refused = joins_rivals(records, next)
        expect screen.contains("were heard at once, so they're different birds") == is_refused
        if not is_refused and next != now { maps.push(next) }
      }
    }

    placements = maps[maps.size - 1]
    expect learner.desk().grouping.placements == placements
    count = Set.of(placements.filter(placement => placement is :territory(_))).size
    expect learner.press("").contains("Your count: {count} ")
  }

  is_finished = not maps[maps.size - 1].has(:unplaced)
  expect learner.press("\ry").contains("The real territories") == is_finished
}
