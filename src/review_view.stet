// The screen that shows the real territories, and traces each mistake to its records.
import extra/term_ui as ui
import extra/tui { Color, Run, Style }
import ./chart { Chart }
import ./explain
import ./grid { Square }
import ./layout
import ./map_marks
import ./review { Review }
import ./styles { bold, muted }
import ./wording { record_name }

// These have an item for each resident that a wood can have.
const territory_tints: List<u8> = [17, 52, 22, 53, 58, 23, 94, 54, 24]
const territory_signs = ["①", "②", "③", "④", "⑤", "⑥", "⑦", "⑧", "⑨"]

const shading_style = Style { color: :numbered(242) }
const truth_style = Style { color: :numbered(231), bold: true }

pub fn show(edit marked: Review) {
  if marked.current_bird() is some(bird) { bird_page(edit marked, bird) } else { overview(marked) }

  layout.keys([("←→", "bird"), ("↑↓", "record"), ("n", "new wood"), ("q", "quit")])
  if ui.is_pressed(:right) { marked.turn_page(1) }
  if ui.is_pressed(:left) { marked.turn_page(-1) }
}

fn overview(marked: Review) {
  everyone = marked.birds()
  drawing = map(marked, everyone, List.filled_by(marked.records.size, record => record))
  layout.map_and_panel("The real territories", drawing, "What you made of them", () => {
    for bird in everyone { verdict_row(marked, bird) }
    ui.spacer()
    ui.separator()
    count_row("Real territories", "{marked.accounts.count(account => account.is_resident)}", bold)
    count_row("Your count", "{marked.map.letters().size}", bold)
  })

  layout.notes(() => {
    ui.text(explain.summary(marked), style: bold)
    ui.text("Press → to go through the birds, and see the records behind each mistake.")
    ui.spacer()
    ui.label("① a real territory   ⠤⠤ your rings   A1 your record, from morning 1", style: muted)
  })
}

fn verdict_row(marked: Review, bird: Size) {
  account = marked.accounts[bird]
  change = match account.surplus() {
    0 => ""
    surplus => if surplus > 0 { "+{surplus}" } else { "{surplus}" }
  }

  color: Color = if not account.verdict().is_mistake {
    :green
  } else if change.is_empty() {
    :yellow
  } else {
    :red
  }

  name = explain.bird_name(marked, bird).pad_end(10)
  count_row("{name}{account.verdict().label}", change, Style { color })
}

fn count_row(label: Str, count: Str, style: Style) {
  ui.label("{label.pad_end(20)}{count.pad_start(3)}", style: style)
}

fn bird_page(edit marked: Review, bird: Size) {
  trail = marked.trail(bird)
  cast = [bird] + marked.hosts(bird).map(letter => marked.keeper(letter))
  selected = trail.get(marked.row)
  drawing = map(marked, cast, trail, selected)

  title = "{explain.bird_name(marked, bird)}: {marked.accounts[bird].verdict().label}"
  layout.map_and_panel(title, drawing, "The records behind it", () => {
    marked.row =
      ui.list("trail {bird}", trail.size, marked.row, row => { trail_row(marked, trail[row]) })
  })

  layout.notes(() => {
    ui.text(explain.verdict(marked, bird))
    ui.spacer()
    if selected is some(record) { ui.label(caption(marked, record), style: muted) }
  })
}

// Explains the marks of `point_out`, where ◆ covers @ if they're on one square.
fn caption(marked: Review, index: Size) -> Text {
  record = marked.records[index]
  places = if record.heard_from == marked.songs[index].perch {
    "you stood at ◆, right where the bird sang"
  } else {
    "you stood at @, and the bird sang from ◆"
  }

  "{record_name(index)}, morning {record.time.morning} at {record.time.clock()}: {places}."
}

fn trail_row(marked: Review, record: Size) {
  (mark, color) = map_marks.record_mark(marked.records[record], marked.map.placements[record])
  singer = explain.singer(marked, record)
  ui.styled_text(
    [
      Run { text: mark, style: Style { color, background: chart.paper } },
      Run { text: "{record_name(record).pad_start(5)} {singer}" },
    ],
    wraps: false,
  )
}

// Draws the real territories of some birds, under some of the learner's records and their rings.
fn map(marked: Review, cast: [Size], records: [Size], selected: Size? = none) -> Chart {
  var land = Map<Square, Size>()
  for square in grid.all_squares() {
    if marked.wood.owner(square) is some(owner) and cast.has(owner) { land[square] = owner }
  }

  var drawing = Chart.new(square => {
    if land.get(square) is some(owner) { :numbered(territory_tints[owner]) } else { chart.paper }
  })

  map_marks.draw_stream(edit drawing, marked.wood.scenery)

  // The dots still show a territory on a terminal that has too few colors for its tint.
  for square, _ in land { drawing.mark(square, "· ", shading_style) }

  for letter in marked.map.letters() {
    if records.any(record => marked.map.placements[record] == :territory(letter)) {
      map_marks.draw_ring(edit drawing, marked.records, marked.map, letter)
    }
  }

  for record in records { draw_record(edit drawing, marked, record, bold) }

  // A number never goes on a square that's pointed out.
  if selected is some(record) {
    pointed_out = point_out(edit drawing, marked, record)
    land.retain((square, _) => not pointed_out.has(square))
  }

  plots = records.map(record => marked.records[record].plotted)
  for bird in cast { sign_territory(edit drawing, marked, bird, land, plots) }

  drawing
}

// Numbers a territory near its bird's first perch, and if possible where that hides no record.
fn sign_territory(
  edit drawing: Chart,
  marked: Review,
  bird: Size,
  land: Map<Square, Size>,
  plots: [Square],
) {
  home = marked.wood.birds[bird].perches[0]
  squares = land.keys().filter(square => land.get(square) == bird)
  if squares.min_by(square => (plots.has(square), square.distance_squared(home))) is some(best) {
    drawing.mark(best, "{territory_signs[bird]} ", truth_style)
  }
}

// Marks a record, where she stood and where the bird sang, and returns those three squares.
fn point_out(edit drawing: Chart, marked: Review, index: Size) -> [Square; 3] {
  (record, perch) = (marked.records[index], marked.songs[index].perch)
  draw_record(edit drawing, marked, index, Style { bold: true, reverse: true })
  drawing.mark(record.heard_from, "@", styles.walker_style)
  drawing.mark(perch, "◆", truth_style)
  [record.plotted, record.heard_from, perch]
}

fn draw_record(edit drawing: Chart, marked: Review, record: Size, style: Style) {
  map_marks.draw_record(edit drawing, marked.records[record], marked.map.placements[record], style)
}
