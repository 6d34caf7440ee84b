// What the screens have in common: a map, a panel beside it, some notes below, and a row of keys.
import extra/term_ui as ui
import extra/tui { Run }
import ./chart { Chart }
import ./styles { bold, muted }

// The room that a screen needs.
pub const columns = 80
pub const rows = 24

const notes_margin = 1
pub const notes_width = columns - 2 * notes_margin

// A caption is written over the bottom border, since the notes have no row to spare.
pub fn map_and_panel(
  title: Str,
  map: Chart,
  panel_title: Str,
  caption: Text? = none,
  children: fn(),
) {
  ui.row(height: :fixed(chart.height + 2), () => {
    ui.panel(title, width: :fixed(chart.width + 2), () => {
      ui.canvas((edit frame) => frame.put_frame(0, 0, map.frame))
      if caption is some(text) { ui.overlay(:below, () => ui.label(" {text} ", style: bold)) }
    })

    ui.panel(panel_title, width: :fixed(columns - chart.width - 2), children: children)
  })
}

pub fn notes(children: fn()) {
  ui.column(width: :fixed(columns), height: :fill, padding: (notes_margin, 0), children: children)
}

// Each pair is a key and what it does.
pub fn keys(pairs: [(Str, Str)]) {
  var runs = List<Run>()
  for (key, action) in pairs {
    runs.push(Run { text: " {key} ", style: bold })
    runs.push(Run { text: "{action} ", style: muted })
  }

  ui.styled_text(runs, wraps: false)
}
