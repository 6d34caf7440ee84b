// What the screens have in common: a map, a panel beside it, some notes below, and a row of keys.
import extra/term_ui as ui
import extra/tui { Color, Run, Style }
import ./chart { Chart }

pub const bold = Style { bold: true }
pub const muted = Style { dim: true }

// This is the color of the lines between songs that were heard at once.
pub const link_color = Color.numbered(220)

pub fn map_and_panel(title: Str, map: Chart, panel_title: Str, children: fn()) {
  ui.row(height: :fixed(chart.height + 2), () => {
    ui.panel(title, width: :fixed(chart.width + 2), () => {
      ui.canvas((edit frame) => frame.put_frame(0, 0, map.frame))
    })

    ui.panel(panel_title, width: :fixed(26), children: children)
  })
}

pub fn notes(children: fn()) {
  ui.column(height: :fill, padding: (1, 0), children: children)
}

// Each pair is a key and what it does.
pub fn keys(pairs: [(Str, Str)]) {
  var runs = List<Run>()
  for (key, action) in pairs {
    runs.push(Run { text: " {key} ", style: bold })
    runs.push(Run { text: "{action} ", style: muted })
  }

  ui.styled_text(runs, wraps: false)
}

// Records are numbered from 1, in the order that they were heard.
pub fn record_name(index: Size) -> Text { "#{index + 1}" }

pub fn record_names(indexes: [Size]) -> Text { indexes.map(index => record_name(index)).join(" ") }
