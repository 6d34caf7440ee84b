// The screen for sorting records into territories. It's given no way to learn who sang.
import extra/term_ui as ui
import extra/tui { Color, Key, Mods, Run, Style }
import ./chart { Chart }
import ./desk { Command, Desk, Notice }
import ./desk_actions { Action }
import ./grouping { Letter, letter_name }
import ./keys { is_letter_pressed }
import ./layout
import ./map_marks
import ./scenery { Scenery }
import ./season
import ./styles { bold, muted }
import ./survey { Heading, Stop, heard_at }
import ./wording { name_with_territory, record_name, short_name }

const faint_link_color = Color.numbered(136)

// Two birds heard at once and this few squares apart mark a boundary. Longer lines are only
// clutter.
const close_pair_reach = 6

// `is_visit` is true until the walks are over.
pub fn show(
  work: Desk,
  land: Scenery,
  stops: [Stop],
  is_visit: Bool,
  edit shows_close_pairs: Bool,
) {
  title = "Which records are the same bird?"
  count = "Your count: {work.grouping.letters().size}"
  layout.map_and_panel(
    title,
    map(work, land, shows_close_pairs),
    count,
    wording.comparison_text(work, stops),
    () => territory_list(work),
  )
  layout.notes(() => notes(work, is_visit))
  layout.keys([
    ("a-p", "territory"),
    ("x", "set aside"),
    ("Backspace", "unplace"),
    ("w", "whole territory"),
    ("r", "place near"),
  ])
  layout.keys([
    ("←↑↓→/Tab", "select"),
    ("s", "close pairs"),
    ("v", "compare"),
    ("u", "undo"),
    if is_visit { ("t", "back to the walk") } else { ("Enter", "hand in") },
    ("q", "quit"),
  ])

  if is_letter_pressed('s') { shows_close_pairs = not shows_close_pairs }
}

// This sees even the keys that do nothing at the desk, since they cancel a v. It passes each one
// on, for those that reach beyond the desk.
pub fn handle_keys(edit work: Desk, is_visit: Bool) {
  ui.intercept_keys(event => {
    if event is :key(key, mods) {
      desk_actions.perform(edit work, action_of(key, mods, is_visit))
    }

    false
  })
}

fn action_of(key: Key, mods: Mods, is_visit: Bool) -> Action {
  match (key, mods) {
    (:char(c), :plain) => letter_action(c.upper_ascii(), is_visit)
    (:tab, :plain) => :select_in_order(1)
    (:tab, :shift) => :select_in_order(-1)

    // Some terminals send Backspace as Ctrl-H.
    (:backspace | :delete, :plain) | (:char('h'), :ctrl) => :place(:unplaced)
    (:escape | :enter, :plain) => :cancel
    (_, :plain) => {
      heading = Heading.all.first_where(each => keys.arrow(each) == key) else return :other
      :select_toward(heading)
    }
    else => :other
  }
}

fn letter_action(capital: Char, is_visit: Bool) -> Action {
  if grouping.letter_named(capital) is some(letter) { return :place(:territory(letter)) }
  match capital {
    'X' => :place(:aside)
    'R' => :place_near
    'U' => :undo
    'W' => :start(:move_territory)
    'V' => :start(:compare)
    'T' if is_visit => :cancel
    else => :other
  }
}

fn map(work: Desk, land: Scenery, shows_close_pairs: Bool) -> Chart {
  var drawing = Chart.new(_ => chart.paper)
  map_marks.draw_stream(edit drawing, land)
  if shows_close_pairs { draw_close_pairs(edit drawing, work) }
  for letter in work.grouping.letters() {
    map_marks.draw_ring(edit drawing, work.records, work.grouping, letter)
  }

  selected = work.selected else return drawing
  for rival in rivals(work, selected) {
    drawing.line(work.records[selected].plotted, work.records[rival].plotted, styles.link_color)
  }

  // Where records share a square, the one that needs her attention goes on top.
  for index in 0..work.records.size { draw_record(edit drawing, work, index, Style {}) }
  for index in work.grouping.records_in(:unplaced) { draw_record(edit drawing, work, index, bold) }
  for rival in rivals(work, selected) {
    draw_record(edit drawing, work, rival, Style { bold: true, underline: true })
  }

  draw_record(edit drawing, work, selected, Style { bold: true, reverse: true })
  drawing
}

fn draw_record(edit drawing: Chart, work: Desk, index: Size, style: Style) {
  map_marks.draw_record(edit drawing, work.records[index], work.grouping.placements[index], style)
}

fn draw_close_pairs(edit drawing: Chart, work: Desk) {
  for index, record in work.records {
    for rival in rivals(work, index) {
      other = work.records[rival].plotted
      if rival < index and other.is_within(close_pair_reach, record.plotted) {
        drawing.line(other, record.plotted, faint_link_color)
      }
    }
  }
}

fn rivals(work: Desk, index: Size) -> List<Size> {
  heard_at(work.records, work.records[index].time).filter(other => other != index)
}

fn territory_list(work: Desk) {
  letters = work.grouping.letters()
  if letters.is_empty() {
    ui.text(
      "Press a letter to put the highlighted record in that territory.\n\nA resident sings in one "
        + "patch on several mornings. Songs from one morning alone may be a migrant's."
    )
  }

  if 0 < letters.size < chart.height { ui.label("  records  mornings", style: muted) }
  for letter in letters { ui.styled_text(territory_row(work, letter), wraps: false) }
}

fn territory_row(work: Desk, letter: Letter) -> List<Run> {
  members = work.grouping.records_in(:territory(letter))
  var mornings = ""
  for morning in 1..=season.mornings {
    was_heard = members.any(index => work.records[index].time.morning == morning)
    mornings.add(if was_heard { " {morning}" } else { " ·" })
  }

  [
    Run { text: "{letter_name(letter)} ", style: styles.letter_badge(letter) },
    Run { text: "{"{members.size}".pad_start(7)} {mornings}" },
  ]
}

fn notes(work: Desk, is_visit: Bool) {
  if work.selected is some(selected) {
    record = work.records[selected]
    sharing = work.records.count(other => other.plotted == record.plotted) - 1
    hidden = if sharing > 0 { " It hides {sharing} more." } else { "" }
    ui.label("{wording.describe(selected, record)}.{hidden}", style: bold)
    ui.label(rivals_text(work, selected))
  } else {
    ui.text("You have no records, so there's nothing to sort.")
  }

  if work.notice is some(notice) {
    style = if notice is :placed_near(_, _) { bold } else { styles.warning }
    ui.label(notice_text(work, notice), style: style)
  } else if work.waiting is some(command) {
    (text, style) = prompt(command, work.selected_letter() is not none)
    ui.label(text, style: style)
  } else if not work.records.is_empty() {
    ui.label(progress(work, is_visit), style: muted)
  }
}

table prompt(command: Command, is_in_territory: Bool) -> (Str, Style) {
  :move_territory | _     => ("Move its whole territory: a-p joins it to another, and x sets it aside.", bold)
  :compare        | true  => ("Compare its territory with another: press a-p, or Escape for none.", bold)
  :compare        | false => ("To compare, first select a record that's in a territory.", styles.warning)
}

// This has one row, so a crowded stop gets shorter wording, which has room for all of a wood's
// birds.
fn rivals_text(work: Desk, selected: Size) -> Text {
  others = rivals(work, selected)
  if others.is_empty() { return "It sang alone." }
  names = others.map(rival => name_with_territory(work.grouping, rival))
  in_full = "Heard at once with {names.join(", ")}."
  if in_full.size <= layout.notes_width { return in_full }
  "At once: {others.map(rival => short_name(work.grouping, rival)).join(", ")}."
}

fn notice_text(work: Desk, notice: Notice) -> Text {
  match notice {
    :heard_at_once(pair) => {
      rival = name_with_territory(work.grouping, pair.rival)
      "No: {record_name(pair.record)} and {rival} were heard at once, so they're different birds."
    }
    :unfinished => {
      unplaced = work.grouping.records_in(:unplaced).size
      "Not yet: {unplaced.with_noun("record", "records")} still to put in a territory or set aside."
    }
    :too_early => "Not yet: the walks aren't over."
    :placed_near(0, 0) => "Nothing to place."
    :placed_near(placed, left) => "Placed {placed}, and left {left} for you."
  }
}

fn progress(work: Desk, is_visit: Bool) -> Text {
  unplaced = work.grouping.records_in(:unplaced).size
  aside = work.grouping.records_in(:aside).size
  if unplaced == 0 {
    next = if is_visit { "t to go back to the walk" } else { "Enter to hand in your map" }
    return "All placed, with {aside} set aside. Press {next}."
  }

  "{unplaced} of {work.records.size} still to place, and {aside} set aside."
}
