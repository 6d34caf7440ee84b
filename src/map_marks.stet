// Draws records, the rings around territories, and the stream on a map.
import extra/tui { Color, Style }
import ./chart { Chart }
import ./grid
import ./grouping { Grouping, Letter, Placement, letter_name }
import ./scenery { Scenery }
import ./styles { letter_color }
import ./survey { Record }

const ring_margin = 0.8

// A record is marked with where she put it, and then the morning that she heard it.
pub fn record_mark(record: Record, placement: Placement) -> (Text, Color) {
  (sign, color) = match placement {
    :unplaced => ('♪', Color.numbered(231))
    :aside => ('x', Color.numbered(244))
    :territory(letter) => (letter_name(letter), letter_color(letter))
  }

  ("{sign}{record.time.morning}", color)
}

pub fn draw_record(edit map: Chart, record: Record, placement: Placement, style: Style) {
  (mark, color) = record_mark(record, placement)
  map.mark(record.plotted, mark, Style { ..style, color })
}

pub fn draw_ring(edit map: Chart, records: [Record], sorted: Grouping, letter: Letter) {
  plots = sorted.records_in(:territory(letter)).map(index => records[index].plotted)
  map.ring(plots, ring_margin, letter_color(letter))
}

// A map that's full of records keeps only the stream, as a landmark.
pub fn draw_stream(edit map: Chart, land: Scenery) {
  for square in grid.all_squares() {
    if land.at(square) is :stream { map.ground(square, :stream) }
  }
}
