// Draws the map. A square is two cells wide and one high, which makes it look square. Pencil lines
// are made of braille dots, four to a side of a square.
import math { tau }
import extra/tui { Color, Frame, Style }
import ./grid { Square }
import ./scenery { Ground }

pub const width = 2 * grid.columns
pub const height = grid.rows

// The map has its own background, so that it reads the same on a light terminal and a dark one.
pub const paper = Color.numbered(233)

const dots_per_square = 4.0
const ring_corners = 48
const blank_braille = 0x2800

// A cell's dots, by row and then by column.
const dot_bits: [[u8; 2]; 4] = [[0x01, 0x08], [0x02, 0x10], [0x04, 0x20], [0x40, 0x80]]

table ground_mark(ground: Ground) -> (Str, Color) {
  :clearing => ("  ", Color.usual)
  :tree     => ("♣ ", Color.numbered(22))
  :thicket  => (",,", Color.numbered(58))
  :stream   => ("~~", Color.numbered(25))
}

// Later drawing covers earlier drawing, except that the dots in a cell add up.
pub type Chart { pub readonly frame: Frame, tints: Map<Square, Color>, dots: Map<(Int, Int), u8> }

// A position, in dots.
type Point = (F64, F64)

// `tint` chooses each square's background.
pub fn Chart.new(tint: fn(Square) -> Color) -> Chart {
  var chart = Chart { frame: Frame.new((width, height)), tints: Map(), dots: Map() }
  for square in grid.all_squares() {
    chart.tints[square] = tint(square)
    chart.mark(square, "  ", Style {})
  }

  chart
}

pub fn Chart.ground(edit self, square: Square, ground: Ground) {
  (mark, color) = ground_mark(ground)
  @mark(square, mark, Style { color })
}

// Writes two characters on a square.
pub fn Chart.mark(edit self, square: Square, text: Str, style: Style) {
  @frame.put(2 * square.x, square.y, text, Style { ..style, background: @tint(square) })
}

pub fn Chart.line(edit self, from: Square, to: Square, color: Color) {
  @stroke(center(from), center(to), color)
}

// Draws a rounded loop that passes `margin` squares outside the middles of these squares.
pub fn Chart.ring(edit self, squares: [Square], margin: F64, color: Color) {
  require not squares.is_empty()

  corners = List.filled_by(ring_corners, index => {
    angle = tau * F64(index) / F64(ring_corners)
    (dx, dy) = (angle.cos(), angle.sin())
    outermost = squares.max_by(square => F64(square.x) * dx + F64(square.y) * dy)
    (x, y) = center(outermost else panic("there's a square"))
    (x + margin * dots_per_square * dx, y + margin * dots_per_square * dy)
  })

  for index, corner in corners { @stroke(corner, corners[(index + 1) % ring_corners], color) }
}

fn Chart.stroke(edit self, from: Point, to: Point, color: Color) {
  (dx, dy) = (to.0 - from.0, to.1 - from.1)
  steps = max(whole(max(dx.abs(), dy.abs()).ceil()), 1)
  for step in 0..=steps {
    part = F64(step) / F64(steps)
    @dot(whole(from.0 + dx * part), whole(from.1 + dy * part), color)
  }
}

// A dot that falls outside the wood isn't drawn.
fn Chart.dot(edit self, x: Int, y: Int, color: Color) {
  square = Square.at(x.floor_div(4), y.floor_div(4)) else return
  cell = (x / 2, y / 4)
  bits = (@dots.get(cell) else 0) | dot_bits[y % 4][x % 2]
  @dots[cell] = bits
  glyph = Char.of(blank_braille + u32(bits)) else panic("all 256 braille patterns exist")
  @frame.put(cell.0, cell.1, "{glyph}", Style { color, background: @tint(square) })
}

fn Chart.tint(self, square: Square) -> Color {
  @tints.get(square) else panic("every square is given its tint")
}

fn center(square: Square) -> Point {
  ((F64(square.x) + 0.5) * dots_per_square, (F64(square.y) + 0.5) * dots_per_square)
}

fn whole(dots: F64) -> Int { dots.floor().to_int() else panic("a point is near the map") }

test "a line runs from the middle of one square to the middle of another" {
  var chart = Chart.new(_ => paper)
  chart.line(Square { x: 0, y: 0 }, Square { x: 2, y: 0 }, :white)
  expect chart.frame.text().lines()[0].trim_end() == " ⠤⠤⠤⠤⠄"
}

test "a ring is cut off at the edge of the wood" (around: Square) {
  var chart = Chart.new(_ => paper)
  chart.ring([around], 7.5, :white)
  expect not chart.frame.text().is_blank()
}
