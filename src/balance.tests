// Checks that the woods make a fair lesson: a hasty surveyor overcounts, and care pays.
import ./fixtures { full_survey, review_of }
import ./grouping { Placement }
import ./review { Review }
import ./survey { Record }

const woods = 30

fn middle(records: [Record], cluster: [Size]) -> (F64, F64) {
  size = F64(cluster.size)
  (
    F64(cluster.sum(index => Int(records[index].plotted.x))) / size,
    F64(cluster.sum(index => Int(records[index].plotted.y))) / size,
  )
}

// Keeps joining the two nearest clusters that were never heard at once, up to `reach` squares
// apart.
fn clusters(records: [Record], reach: F64) -> List<List<Size>> {
  var found: List<List<Size>> = List.filled_by(records.size, index => [index])
  loop {
    middles = found.map(cluster => middle(records, cluster))
    var nearest: (Size, Size)? = none, least = reach
    for i in 0..found.size {
      for j in 0..i {
        gap = (middles[i].0 - middles[j].0).hypot(middles[i].1 - middles[j].1)
        if gap < least
            and not found[i].any(a => found[j].any(b => records[a].time == records[b].time)) {
          (nearest, least) = (some((i, j)), gap)
        }
      }
    }

    (later, earlier) = nearest else return found
    joined = found.remove(later)
    found[earlier].append(joined)
  }
}

// Makes a territory of each cluster that was heard on enough mornings.
fn play(seed: Int, reach: F64, least_mornings: Int) -> Review {
  walks = full_survey(u32(seed))
  kept = clusters(walks.records, reach).filter(cluster => {
    Set.of(cluster.map(index => walks.records[index].time.morning)).size >= least_mornings
  })

  review_of(walks, (record, _) => {
    index = kept.find_where(cluster => cluster.has(record)) else return Placement.aside
    if grouping.Letter.of(index) is some(letter) { :territory(letter) } else { :aside }
  })
}

fn error(marked: Review) -> Int { marked.accounts.sum(account => account.surplus()) }

test "a hasty surveyor counts far too many, and a careful one comes close" {
  hasty = List.filled_by(woods, seed => error(play(seed, reach: 3.0, least_mornings: 1)))
  careful = List.filled_by(woods, seed => error(play(seed, reach: 7.0, least_mornings: 2)))
  expect hasty.all(surplus => surplus >= 2)
  expect careful.sum(surplus => surplus.abs()) <= woods
}

test "a thorough survey hears nearly every resident on several mornings, in a few dozen records" {
  var residents = 0, well_heard = 0
  for seed in 0..woods {
    marked = review_of(full_survey(u32(seed)), (_, _) => :aside)
    expect 24 <= marked.records.size <= 90
    for account in marked.accounts.filter(each => each.is_resident) {
      residents += 1
      mornings = Set.of(account.records.map(record => marked.records[record].time.morning))
      if mornings.size >= 2 { well_heard += 1 }
    }
  }

  expect well_heard * 100 >= residents * 95
}
