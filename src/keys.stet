// The keys that several screens read.
import extra/term_ui as ui
import extra/tui { Key }
import ./survey { Heading }

pub table arrow(heading: Heading) -> Key {
  :north => :up
  :east  => :right
  :south => :down
  :west  => :left
}

// A letter counts in either case, since Caps Lock may be on.
pub fn is_letter_pressed(letter: Char) -> Bool {
  ui.is_pressed(:char(letter.lower_ascii())) or ui.is_pressed(:char(letter.upper_ascii()))
}
