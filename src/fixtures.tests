// Woods that are made by hand, for tests that need to know where the birds are.
import random
import ./birds { Bird }
import ./grid { Square }
import ./scenery { Scenery }
import ./survey { Survey }
import ./wood { Wood }

// Starts a survey of birds that each have one perch, in the same row as the west gate.
pub fn survey_of_row(perch_columns: [grid.Column]) -> Survey {
  var rng = random.new(1)
  flock = perch_columns.map(x => Bird { habit: :settled, perches: [Square { x, y: 8 }] })
  Survey.of_wood(Wood { scenery: Scenery.invent(edit rng), birds: flock }, rng)
}
