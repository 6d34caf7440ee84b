// Chooses the screen, and handles the keys that work on all of them.
import extra/term_ui as ui
import ./app { App }
import ./desk_view
import ./dialogs
import ./layout { is_letter_pressed }
import ./review_view
import ./survey
import ./walk_view

// This runs again after every key, so the state only changes inside a handler.
pub fn show(edit state: App) {
  // No key parts the desk or the review from the survey.
  claim if (old state).is_in_step() { state.is_in_step() }

  // Who sang is looked up only on the way into the review, so not even for a copy of the game.
  claim if survey.Survey.truth called { state.phase is :reviewing(_) }

  ui.with_size((columns, rows) => {
    if columns >= layout.columns and rows >= layout.rows { return screen(edit state) }

    // She can't see all of the map, so no key may spend her time or move her records.
    ui.text(
      "Please make this window at least {layout.columns} by {layout.rows}, or press Ctrl-C to quit."
    )
  })
}

fn screen(edit state: App) {
  ui.row(width: :fixed(layout.columns), padding: (1, 0), () => {
    ui.label("How Many Wrens · wood {state.number}", style: layout.bold)
    ui.spacer()
    ui.label("? help", style: layout.muted)
  })

  match edit state.phase {
    :walking => walk_view.show(edit state)
    :visiting | :sorting => {
      is_visit = state.phase is :visiting
      desk_view.show(
        edit state.desk,
        state.survey.scenery(),
        state.survey.stops,
        is_visit,
        edit state.shows_close_pairs,
      )
      if is_visit and is_letter_pressed('t') { state.resume_walk() }

      // This returns, so that no dialog can leave the review in the run that opens it.
      if ui.is_pressed(:enter) { return state.hand_in() }
    }
    :reviewing(marked) => {
      review_view.show(edit marked)
      if is_letter_pressed('n') { state.dialog = :new_wood }
    }
  }

  if ui.is_pressed(:char('?')) { state.dialog = :help }
  if is_letter_pressed('q') and state.try_quit() { ui.quit() }
  if state.dialog is some(dialog) { dialogs.show(edit state, dialog) }
}
