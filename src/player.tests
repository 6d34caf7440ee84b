// Plays the program on a screen that has no terminal behind it.
import extra/term_ui as ui
import extra/tui { Frame }
import ./app { App }
import ./view

pub const up = "\x1b[A"
pub const down = "\x1b[B"
pub const right = "\x1b[C"
pub const left = "\x1b[D"

pub data Player { state: App, session: ui.Session }

pub fn Player.of(take state: App) -> Player { Player { state, session: ui.Session.new((80, 24)) } }

pub fn Player.frame(edit self) -> Frame {
  edit state = @state
  @session.render((edit provider) => with ui.View = edit provider { view.show(edit state) })
}

// Returns the text on the screen after these keys.
pub fn Player.press(edit self, keys: Str) -> Text {
  @session.send_keys(keys)
  @frame().text()
}
