// Draws the map. A square is two cells wide and one high, which makes it look square.
import extra/tui { Color, Frame, Style }
import ./grid { Square }
import ./scenery { Ground, Scenery }

pub const width = 2 * grid.columns
pub const height = grid.rows

// The map has its own background, so that it reads the same on a light terminal and a dark one.
const paper = Color.numbered(233)

table ground_mark(ground: Ground) -> (Str, Color) {
  :clearing => ("  ", Color.usual)
  :tree     => ("♣ ", Color.numbered(22))
  :thicket  => (",,", Color.numbered(58))
  :stream   => ("~~", Color.numbered(25))
}

pub type Chart { pub readonly frame: Frame }

pub fn Chart.new(scenery: Scenery) -> Chart {
  var chart = Chart { frame: Frame.new((width, height)) }
  for square in grid.all_squares() {
    (mark, color) = ground_mark(scenery.at(square))
    chart.mark(square, mark, Style { color })
  }

  chart
}

// Writes two characters on a square, over whatever was there.
pub fn Chart.mark(edit self, square: Square, text: Str, style: Style) {
  @frame.put(2 * square.x, square.y, text, Style { ..style, background: paper })
}
