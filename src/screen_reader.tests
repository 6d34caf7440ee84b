// Where things are on a screen of 80 by 24, and what's drawn on each square of its map.
import extra/tui { Frame, Style }
import ./grid { Square }

// The title and the comparison are written on the map's top and bottom edges.
pub const title_row = 1
const first_map_row = 2
pub const comparison_row = 18

// These are at the desk. A refusal, a prompt and her progress take turns on the notice's row.
pub const record_row = 19
pub const rivals_row = 20
pub const notice_row = 21
pub const first_keys_row = 22

// These are in the review, where the words go on as far as the caption.
pub const first_words_row = 19
pub const caption_row = 22

pub data Cell { sign: Char, style: Style }

pub type ShownMap { rows: List<List<Cell>> }

pub fn ShownMap.new(frame: Frame) -> ShownMap {
  rows = frame.runs()[first_map_row..first_map_row + grid.rows].map(runs => {
    runs.flat_map(run => run.text.char_list().map(sign => Cell { sign, style: run.style }))
  })

  ShownMap { rows }
}

// Returns a square's two cells.
pub fn ShownMap.at(self, square: Square) -> [Cell; 2] {
  row = @rows[square.y]
  [row[1 + 2 * square.x], row[2 + 2 * square.x]]
}

// This is the style of the square's second cell, since @ or ◆ may be drawn on its first.
pub fn ShownMap.style_at(self, square: Square) -> Style { @at(square)[1].style }

pub fn ShownMap.is_highlighted(self, square: Square) -> Bool { @style_at(square).reverse }

// Returns the squares whose two cells begin with this mark.
pub fn ShownMap.squares_marked(self, mark: Str) -> List<Square> {
  grid.all_squares().filter(square => {
    [first, second] = @at(square)
    "{first.sign}{second.sign}".starts_with(mark)
  })
}

pub fn notice(screen: Str) -> Text { screen.lines()[notice_row].trim() }

// An ellipsis means that the layout had to cut something off.
pub fn expect_whole(screen: Str) { expect not screen.contains("…") }
