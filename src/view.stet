// Chooses the screen, and handles the keys that work on all of them.
import extra/term_ui as ui
import ./app { App }
import ./walk_view
import ./layout

// This runs again after every key, so the state only changes inside a handler.
pub fn show(edit state: App) {
  ui.label(" How Many Wrens · wood {state.number}", style: layout.bold)
  walk_view.show(edit state)
  if ui.is_pressed(:char('q')) { ui.quit() }
}
