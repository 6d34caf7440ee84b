// Chooses the screen, and handles the keys that work on all of them.
import extra/term_ui as ui
import ./app { App }
import ./walk_view
import ./desk_view
import ./layout

// This runs again after every key, so the state only changes inside a handler.
pub fn show(edit state: App) {
  ui.label(" How Many Wrens · wood {state.number}", style: layout.bold)
  match edit state.phase {
    :walking => walk_view.show(edit state)
    :sorting(work) => desk_view.show(edit work, state.survey.scenery(), edit state.shows_all_links)
  }

  if ui.is_pressed(:char('q')) { ui.quit() }
}
