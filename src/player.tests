// Plays the program on a screen that has no terminal behind it.
import extra/term_ui as ui
import extra/tui { Frame, Style }
import ./app { App, WoodNumber }
import ./desk { Desk }
import ./fixtures { desk_of }
import ./grid { Square }
import ./survey { Survey }
import ./view

pub const up = "\x1b[A"
pub const down = "\x1b[B"
pub const right = "\x1b[C"
pub const left = "\x1b[D"
pub const ctrl_h = "\x08"
pub const delete = "\x1b[3~"

pub fn all_keys() -> List<Text> {
  printable = List.filled_by(95, index => "{Char(u8(index) + ' ')}")
  printable + [up, down, left, right, "\r", "\t", "\x7f", ctrl_h, delete, "\x1b"]
}

pub data Player { state: App, session: ui.Session }

pub fn Player.of(take state: App) -> Player { Player { state, session: ui.Session.new((80, 24)) } }

pub fn Player.frame(edit self) -> Frame {
  edit state = @state
  @session.render((edit provider) => with ui.View = edit provider { view.show(edit state) })
}

// Returns the text on the screen after these keys.
pub fn Player.press(edit self, keys: Str) -> Text {
  @session.send_keys(keys)
  @frame().text()
}

// Returns the two characters on a square of the map, each with its style.
pub fn cells_of(rows: [List<tui.Run>], square: Square) -> List<(Char, Style)> {
  cells = rows[2 + square.y].flat_map(run => run.text.char_list().map(c => (c, run.style)))
  copy cells[1 + 2 * square.x..3 + 2 * square.x]
}

// Walks ten steps east and listens four times, and then ends each morning.
pub fn Player.after_short_survey(wood: WoodNumber) -> Player {
  var learner = Player.of(App.new(wood))
  _ = learner.press(right.repeat(10) + " ".repeat(4) + "\ry".repeat(5))
  learner
}

// Visits the desk after four stops in wood 36, which hear #1 to #9.
pub fn Player.after_first_walk() -> Player {
  var learner = Player.of(App.new(36))
  _ = learner.press(right.repeat(10) + " ".repeat(4) + "t")
  learner
}

// On that visit, this puts #1 in A, #5 and #8 in B, and #3 and #6 in C.
pub fn Player.with_first_map() -> Player {
  var learner = Player.after_first_walk()
  learner.place_all("axcxbcxbx")
  learner
}

// From that visit, this goes on to hear #10 to #16 on the second morning.
pub fn second_walk() -> Text { "t\ry " + left.repeat(13) + "  " + left.repeat(2) + " " }

pub fn Player.after_walks(wood: WoodNumber, walks: Survey) -> Player {
  Player.of(App { number: wood, survey: walks, desk: desk_of(walks.records), phase: :at_last_desk })
}

pub fn Player.desk(self) -> Desk {
  expect @state.phase is :visiting | :at_last_desk
  @state.desk
}

// Presses Tab until this record is selected.
pub fn Player.select(edit self, record: Size) {
  work = @desk()
  selected = work.selected else panic("there are records")
  _ = @press("\t".repeat((record - selected).floor_mod(work.records.size)))
}

// Presses one key of `placements` for each record, in order.
pub fn Player.place_all(edit self, placements: Str) {
  for record, key in placements.char_list() {
    @select(record)
    _ = @press("{key}")
  }
}

pub fn Player.press_on(edit self, record: Size, keys: Str) -> Text {
  @select(record)
  @press(keys)
}

pub fn Player.turn_to(edit self, title: Str) {
  for _ in 0..12 {
    if @press(right).lines()[1].contains(title) { return }
  }

  panic("there's no page called {title}")
}
