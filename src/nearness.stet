// Which of her territories a record is near.
import ./grid { Square }
import ./grouping { Grouping, Letter }
import ./survey { Record }

// This is 40 m, in squares.
const reach = 2

// Returns none if the square is near no territory, or near several.
pub fn only_territory_near(square: Square, records: [Record], map: Grouping) -> Letter? {
  require records.size == map.placements.size

  claim every letter: Letter {
    (result == letter) == is_near_only(square, records, map, letter)
  }

  var found: Letter? = none
  for index, record in records {
    invariant every each: Letter {
      (found == each) == is_near(square, records[..index], map, each)
    }

    :territory(letter) = map.placements[index] else continue
    if not record.plotted.is_within(reach, square) { continue }
    if found is some(other) and other != letter {
      prove is_near(square, records, map, other) and is_near(square, records, map, letter)
      return none
    }

    found = letter
  }

  found
}

pub spec fn is_near_only(square: Square, records: [Record], map: Grouping, letter: Letter) -> Bool {
  is_near(square, records, map, letter)
    and every other: Letter { other == letter or not is_near(square, records, map, other) }
}

spec fn is_near(square: Square, records: [Record], map: Grouping, letter: Letter) -> Bool {
  any i, record in records {
    map.placements.get(i) == :territory(letter) and within_40_m(record.plotted, square)
  }
}

spec fn within_40_m(one: Square, other: Square) -> Bool {
  (dx, dy) = (one.x - other.x, one.y - other.y)
  dx * dx + dy * dy <= 2 * 2
}
