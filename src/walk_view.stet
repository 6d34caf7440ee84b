// The screen for a morning's walk.
import extra/term_ui as ui
import extra/tui { Color, Style }
import ./app { App }
import ./chart { Chart }
import ./comparison
import ./desk { Desk }
import ./grid { Square }
import ./keys { is_letter_pressed }
import ./layout
import ./map_marks
import ./season
import ./styles { bold, muted }
import ./survey { Heading, Stop, Survey, heard_at }
import ./wording

// A spot has both of the compared territories in earshot. Its mark shows even without colors.
const spot_mark = "░░"
const spot_style = Style { color: :numbered(26) }

const earshot_color = Color.numbered(241)
const old_record_style = Style { color: :numbered(246) }
const new_record_style = Style { color: :numbered(231), bold: true }

// The ground that has been within earshot of a stop today is lighter than the rest.
table tint(is_spot: Bool, is_covered: Bool) -> Color {
  false | false => chart.paper
  false | true  => Color.numbered(236)
  true  | false => Color.numbered(17)
  true  | true  => Color.numbered(19)
}

pub fn show(edit state: App) {
  draw(state.survey, state.desk)
  if is_letter_pressed('t') { return state.visit_desk() }
  for heading in Heading.all {
    if ui.is_pressed(keys.arrow(heading)) { state.step(heading) }
  }

  if ui.is_pressed(:char(' ')) { state.listen() }
  if ui.is_pressed(:enter) { state.try_end_morning() }
}

fn draw(walks: Survey, work: Desk) {
  morning = walks.now.morning
  today = walks.stops.filter(stop => stop.time.morning == morning)
  spots = work.compared.map(((first, second)) => comparison.spots(work, first, second))
  title = "Morning {morning} of {season.mornings}, {season.date(morning)}"
  layout.map_and_panel(
    title,
    map(walks, work, today, spots else []),
    "Notebook",
    wording.comparison_text(work, walks.stops),
    () => notebook(walks, work, today),
  )
  layout.notes(() => {
    ui.text(latest_news(walks, today), style: bold)
    if not walks.has_time() {
      ui.text("There's no time for another stop. Press Enter to go on.")
    }

    if spots is some(squares) { ui.label(where_to_listen(squares, walks.walker)) }
    ui.spacer()
    ui.label(
      "@ you, in a ring of earshot   ♪{morning} a song on morning {morning}   ⠤⠤ heard at once",
      style: muted,
    )
  })

  layout.keys([
    ("←↑↓→", "walk"),
    ("Space", "listen"),
    ("t", "desk"),
    ("Enter", "end the morning"),
    ("q", "quit"),
  ])
}

fn map(walks: Survey, work: Desk, today: [Stop], spots: [Square]) -> Chart {
  var drawing = Chart.new(square => {
    is_covered = today.any(stop => stop.place.is_within(survey.earshot, square))
    tint(spots.has(square), is_covered)
  })

  for square in grid.all_squares() { drawing.ground(square, walks.scenery().at(square)) }
  for spot in spots { drawing.mark(spot, spot_mark, spot_style) }
  drawing.ring([walks.walker], F64(survey.earshot) + 0.3, earshot_color)
  for letter in work.grouping.letters() {
    map_marks.draw_ring(edit drawing, work.records, work.grouping, letter)
  }

  if today.last() is some(stop) {
    plots = heard_at(walks.records, stop.time).map(index => walks.records[index].plotted)
    for index, plot in plots {
      for other in plots[..index] { drawing.line(plot, other, styles.link_color) }
    }
  }

  for index, placement in work.grouping.placements {
    if placement is not :unplaced {
      map_marks.draw_record(edit drawing, work.records[index], placement, Style {})
    }
  }

  // As at the desk, an unplaced record goes on top.
  for index in work.grouping.records_in(:unplaced) {
    record = work.records[index]
    style = if record.time == today.last()?.time {
      Style { color: styles.link_color, bold: true }
    } else if record.time.morning == walks.now.morning {
      new_record_style
    } else {
      old_record_style
    }

    (mark, _) = map_marks.record_mark(record, :unplaced)
    drawing.mark(record.plotted, mark, style)
  }

  drawing.mark(walks.walker, "@", styles.walker_style)
  drawing
}

// With twelve stops, this fills the panel.
fn notebook(walks: Survey, work: Desk, today: [Stop]) {
  minutes_left = season.morning_minutes - walks.now.minute
  ui.label("{walks.now.clock()}, {minutes_left.with_noun("minute", "minutes")} left", style: bold)
  ui.progress_bar(walks.now.minute, season.morning_minutes)
  for stop in today {
    heard = heard_at(walks.records, stop.time)
    songs = if heard.is_empty() { "silence" } else { "♪".repeat(heard.size) }
    ui.label("{stop.time.clock()}  {songs}")
  }

  ui.spacer()
  unplaced = work.grouping.records_in(:unplaced).size
  ui.label("Count: {work.grouping.letters().size}  Unplaced: {unplaced}")
  ui.label("{walks.records.size.with_noun("record", "records")} so far", style: muted)
}

fn where_to_listen(spots: [Square], walker: Square) -> Text {
  if spots.is_empty() { return "No spot has both in earshot." }
  if spots.has(walker) { return "Both are in earshot here." }
  "Listen on a blue square, marked {spot_mark}, to have both in earshot."
}

fn latest_news(walks: Survey, today: [Stop]) -> Text {
  stop = today.last()
    else return "It's first light. A step takes {survey.step_minutes} minute, and a stop to listen "
      + "takes {survey.stop_minutes}."

  news = match heard_at(walks.records, stop.time).size {
    0 => "nothing sang within earshot."
    1 => "one wren sang. Is it a new bird, or one that has moved?"
    count => "{count} wrens sang at once, so those are {count} different birds."
  }

  "At {stop.time.clock()}, {news}"
}
