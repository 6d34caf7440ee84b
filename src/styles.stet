// The colors and styles that several screens use.
import extra/tui { Color, Style }
import ./chart
import ./grouping { Letter }

pub const bold = Style { bold: true }
pub const muted = Style { dim: true }
pub const walker_style = Style { color: :numbered(51), bold: true }
pub const warning = Style { color: :red, bold: true }

// This is the color of the lines between songs that were heard at once.
pub const link_color = Color.numbered(220)

const letter_colors: [u8; grouping.letter_count] = [
  210, 117, 156, 177, 215, 86, 218, 105, 187, 39, 203, 77, 201, 152, 173, 141,
]

pub fn letter_color(letter: Letter) -> Color { :numbered(letter_colors[letter]) }

pub fn letter_badge(letter: Letter) -> Style {
  Style { color: chart.paper, background: letter_color(letter), bold: true }
}
