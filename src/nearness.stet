// Which of her territories a record is near.
import ./grid { Square }
import ./grouping { Grouping, Letter }
import ./survey { Record }

// This is 40 m, in squares.
const reach = 2

// Returns none if the square is near no territory, or near several.
pub fn only_territory_near(square: Square, records: [Record], map: Grouping) -> Letter? {
  require records.size == map.placements.size

  var found: Letter? = none
  for index, record in records {
    :territory(letter) = map.placements[index] else continue
    if not record.plotted.is_within(reach, square) { continue }
    if found is some(other) and other != letter { return none }
    found = letter
  }

  found
}
