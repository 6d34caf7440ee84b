// Chooses the screen, and handles the keys that work on all of them.
import extra/term_ui as ui
import ./app { App }
import ./review_view
import ./walk_view
import ./desk_view
import ./layout

// This runs again after every key, so the state only changes inside a handler.
pub fn show(edit state: App) {
  ui.label(" How Many Wrens · wood {state.number}", style: layout.bold)
  match edit state.phase {
    :walking => walk_view.show(edit state)
    :sorting(work) => {
      desk_view.show(edit work, state.survey.scenery(), edit state.shows_all_links)
      if ui.is_pressed(:enter) { state.hand_in() }
    }
    :reviewing(marked) => {
      review_view.show(edit marked)
      if ui.is_pressed(:char('n')) { state = App.new(app.random_wood_number()) }
    }
  }

  if ui.is_pressed(:char('q')) { ui.quit() }
}
