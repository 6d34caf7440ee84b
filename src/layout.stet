// What the screens have in common: a map, a panel beside it, some notes below, and a row of keys.
import extra/term_ui as ui
import extra/tui { Color, Key, Run, Style }
import ./chart { Chart }
import ./comparison
import ./desk { Desk }
import ./grid
import ./grouping { Grouping, Letter, Placement, letter_name }
import ./scenery { Scenery }
import ./survey { Heading, Record, Stop }

// The room that a screen needs.
pub const columns = 80
pub const rows = 24

const notes_margin = 1
pub const notes_width = columns - 2 * notes_margin

pub const bold = Style { bold: true }
pub const muted = Style { dim: true }
pub const walker_style = Style { color: :numbered(51), bold: true }
pub const warning = Style { color: :red, bold: true }

// This is the color of the lines between songs that were heard at once.
pub const link_color = Color.numbered(220)

const ring_margin = 0.8

const letter_colors: [u8; grouping.letter_count] = [
  210, 117, 156, 177, 215, 86, 218, 105, 187, 39, 203, 77, 201, 152, 173, 141,
]

pub table arrow(heading: Heading) -> Key {
  :north => :up
  :east  => :right
  :south => :down
  :west  => :left
}

// A letter counts in either case, since Caps Lock may be on.
pub fn is_letter_pressed(letter: Char) -> Bool {
  ui.is_pressed(:char(letter.lower_ascii())) or ui.is_pressed(:char(letter.upper_ascii()))
}

// A caption is written over the bottom border, since the notes have no row to spare.
pub fn map_and_panel(
  title: Str,
  map: Chart,
  panel_title: Str,
  caption: Text? = none,
  children: fn(),
) {
  ui.row(height: :fixed(chart.height + 2), () => {
    ui.panel(title, width: :fixed(chart.width + 2), () => {
      ui.canvas((edit frame) => frame.put_frame(0, 0, map.frame))
      if caption is some(text) { ui.overlay(:below, () => ui.label(" {text} ", style: bold)) }
    })

    ui.panel(panel_title, width: :fixed(columns - chart.width - 2), children: children)
  })
}

pub fn notes(children: fn()) {
  ui.column(width: :fixed(columns), height: :fill, padding: (notes_margin, 0), children: children)
}

// Each pair is a key and what it does.
pub fn keys(pairs: [(Str, Str)]) {
  var runs = List<Run>()
  for (key, action) in pairs {
    runs.push(Run { text: " {key} ", style: bold })
    runs.push(Run { text: "{action} ", style: muted })
  }

  ui.styled_text(runs, wraps: false)
}

// Records are numbered from 1, in the order that they were heard.
pub fn record_name(index: Size) -> Text { "#{index + 1}" }

pub fn name_with_territory(sorted: Grouping, index: Size) -> Text {
  letter = sorted.letter_of(index) else return record_name(index)
  "{record_name(index)} in {letter_name(letter)}"
}

pub fn describe(index: Size, record: Record) -> Text {
  time = "morning {record.time.morning} at {record.time.clock()}"
  "Record {record_name(index)}, {time}, about {record.heard_from.meters_to(record.plotted)} m away"
}

pub fn comparison_text(work: Desk, stops: [Stop]) -> Text? {
  (first, second) = try work.compared
  (one, other) = (letter_name(first), letter_name(second))
  tally = comparison.tally(work, first, second, stops)
  if tally.stops() == 0 { return "{one} and {other}: no stops to go by." }
  "{one} and {other} over {tally.stops().with_noun("stop", "stops")}: at once {tally.at_once}, "
    + "only {one} {tally.only_first}, only {other} {tally.only_second}, neither {tally.neither}."
}

pub fn letter_color(letter: Letter) -> Color { :numbered(letter_colors[letter]) }

pub fn letter_badge(letter: Letter) -> Style {
  Style { color: chart.paper, background: letter_color(letter), bold: true }
}

// A record is marked with where she put it, and then the morning that she heard it.
pub fn record_mark(record: Record, placement: Placement) -> (Text, Color) {
  (sign, color) = match placement {
    :unplaced => ('♪', Color.numbered(231))
    :aside => ('x', Color.numbered(244))
    :territory(letter) => (letter_name(letter), letter_color(letter))
  }

  ("{sign}{record.time.morning}", color)
}

pub fn draw_record(edit map: Chart, record: Record, placement: Placement, style: Style) {
  (mark, color) = record_mark(record, placement)
  map.mark(record.plotted, mark, Style { ..style, color })
}

pub fn draw_ring(edit map: Chart, records: [Record], sorted: Grouping, letter: Letter) {
  plots = sorted.records_in(:territory(letter)).map(index => records[index].plotted)
  map.ring(plots, ring_margin, letter_color(letter))
}

// A map that's full of records keeps only the stream, as a landmark.
pub fn draw_stream(edit map: Chart, land: Scenery) {
  for square in grid.all_squares() {
    if land.at(square) is :stream { map.ground(square, :stream) }
  }
}
