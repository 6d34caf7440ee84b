// The instructions, and the questions that are asked before a step that can't be taken back.
import extra/term_ui as ui
import extra/tui { Run }
import ./app { App, Dialog }
import ./keys { is_letter_pressed }
import ./layout
import ./season
import ./styles

const instructions = [
  (
    "Walk",
    "You have five spring mornings to count this wood's wren territories. Walk with the arrows, "
      + "and press Space to listen. Songs in earshot are plotted only roughly. Cover the whole "
      + "wood, and listen between neighbors.",
  ),
  (
    "Sort",
    "Press t for the desk and back, in no time. A letter puts a record in a territory, and x sets "
      + "it aside. Songs heard at once are different birds, but songs far apart may be one "
      + "restless bird. A migrant sings for just one morning, so set it aside. Press r to place "
      + "each record within 40 m of just one territory, unless that joins songs heard at once. "
      + "Near doesn't prove the same bird, so check what r did. One u takes it all back.",
  ),
  (
    "Compare",
    "At the desk, v and a letter compares the selected territory with that one, and v ends "
      + "it. Of the stops that cover both, it says at how many they sang at once, only one sang, "
      + "or neither did. At once means two birds. Never singing at once suggests one bird but "
      + "doesn't prove it. For more stops, listen on the blue squares, and then place the new "
      + "records.",
  ),
  ("Check", "After morning 5, hand in your map to see the real territories."),
]

pub fn show(edit state: App, dialog: Dialog) {
  match dialog {
    :help => help(edit state)
    :quit => if ask(edit state, "Quit?", "This survey won't be saved.") { ui.quit() }
    :end_morning => {
      minutes = season.morning_minutes - state.survey.now.minute
      if ask(edit state, "End the morning?", "You still have {minutes} minutes.") {
        state.end_morning()
      }
    }
    :hand_in => if ask(edit state, "Hand in your map?", "You can't change it afterwards.") {
      state.hand_in()
    }
    :new_wood => if ask(edit state, "Start a new wood?", "This review won't be saved.") {
      state = App.new(app.random_wood_number())
    }
  }
}

fn help(edit state: App) {
  ui.dialog("help", "How Many Wrens", width: :fixed(layout.columns), gap: 1, () => {
    for (heading, paragraph) in instructions {
      ui.column(padding: (1, 0), () => {
        ui.styled_text([Run { text: "{heading}. ", style: styles.bold }, Run { text: paragraph }])
      })
    }

    layout.keys([("Enter", "go on"), ("q", "quit")])
    if ui.is_pressed(:enter)
        or ui.is_pressed(:escape)
        or ui.is_pressed(:char(' '))
        or ui.is_pressed(:char('?')) {
      state.dialog = none
    }

    if is_letter_pressed('q') and state.try_quit() { ui.quit() }
  })
}

// Returns true when the answer is yes. Enter isn't an answer, since it may be what opened the
// dialog and still be held down.
fn ask(edit state: App, question: Str, detail: Str) -> Bool {
  var is_yes = false
  ui.dialog(question, question, width: :fixed(36), gap: 1, () => {
    ui.text(" {detail}")
    layout.keys([("y", "yes"), ("n", "no")])
    is_yes = is_letter_pressed('y')
    if is_yes or is_letter_pressed('n') or ui.is_pressed(:escape) { state.dialog = none }
  })

  is_yes
}
