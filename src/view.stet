// Chooses the screen, and handles the keys that work on all of them.
import extra/term_ui as ui
import ./app { App }
import ./desk_view
import ./dialogs
import ./grouping { adds_only_unplaced }
import ./keys { is_letter_pressed }
import ./layout
import ./review_view
import ./styles
import ./survey
import ./walk_view

// This runs again after every key, so the state only changes inside a handler.
pub fn show(edit state: App) {
  // No key parts the desk or the review from the survey.
  claim if (old state).is_in_step() { state.is_in_step() }

  // Who sang is looked up only on the way into the review, so not even for a copy of the game.
  claim if survey.Survey.truth called { state.phase is :reviewing(_) }

  // Work at the desk changes nothing about her walks: not her time, nor the songs still to come.
  claim if old state.phase is :visiting | :at_last_desk
      and old state.dialog is not :end_morning | :new_wood {
    identical(state.survey, old state.survey)
  }

  // Walking moves no record.
  claim if old state.phase is :walking and old state.dialog is not :new_wood {
    adds_only_unplaced(old state.desk.grouping.placements, state.desk.grouping.placements)
  }

  // A map is handed in only after the last morning, and by then there's no way back to the walk.
  claim if state.phase is :reviewing(_) { old state.phase is :at_last_desk | :reviewing(_) }
  claim if state.phase is :at_last_desk and old state.phase is not :at_last_desk {
    state.survey.is_last_morning()
  }

  claim if old state.phase is :at_last_desk and old state.dialog is not :new_wood {
    state.phase is :at_last_desk | :reviewing(_)
  }

  // A map is handed in only when she answers yes.
  claim if state.phase is :reviewing(_) and old state.phase is not :reviewing(_) {
    old state.dialog is :hand_in and is_letter_pressed('y') returned true
  }

  ui.with_size((columns, rows) => {
    if columns >= layout.columns and rows >= layout.rows { return screen(edit state) }

    // She can't see all of the map, so no key may spend her time or move her records.
    ui.text(
      "Please make this window at least {layout.columns} by {layout.rows}, or press Ctrl-C to quit."
    )
  })
}

fn screen(edit state: App) {
  ui.row(width: :fixed(layout.columns), padding: (1, 0), () => {
    ui.label("How Many Wrens · wood {state.number}", style: styles.bold)
    ui.spacer()
    ui.label("? help", style: styles.muted)
  })

  match edit state.phase {
    :walking => {
      walk_view.show(edit state)

      // This returns, so that no dialog can hand in the map in the run that ends the walks.
      if state.phase is :at_last_desk { return }
    }
    :visiting | :at_last_desk => {
      is_visit = state.phase is :visiting
      desk_view.show(
        state.desk,
        state.survey.scenery(),
        state.survey.stops,
        is_visit,
        edit state.shows_close_pairs,
      )

      // A dialog doesn't keep keys from this handler, as it does from the others.
      if state.dialog is none { desk_view.handle_keys(edit state.desk, is_visit) }
      if is_visit and is_letter_pressed('t') { state.resume_walk() }

      // This returns, so that the question can't be answered in the run that asks it.
      if ui.is_pressed(:enter) { return state.try_hand_in() }
    }
    :reviewing(marked) => {
      review_view.show(edit marked)
      if is_letter_pressed('n') { state.dialog = :new_wood }
    }
  }

  if ui.is_pressed(:char('?')) { state.dialog = :help }
  if is_letter_pressed('q') and state.try_quit() { ui.quit() }
  if state.dialog is some(dialog) { dialogs.show(edit state, dialog) }
}
