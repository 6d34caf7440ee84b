// Plays the program on a screen that has no terminal behind it.
import extra/term_ui as ui
import extra/tui { Frame }
import ./app { App, WoodNumber }
import ./desk { Desk }
import ./fixtures { desk_of }
import ./grouping { letter_name }
import ./review { Review }
import ./screen_reader { ShownMap, title_row }
import ./season
import ./survey { Survey }
import ./view

pub const up = "\x1b[A"
pub const down = "\x1b[B"
pub const right = "\x1b[C"
pub const left = "\x1b[D"
pub const ctrl_h = "\x08"
pub const delete = "\x1b[3~"

pub fn all_keys() -> List<Text> {
  printable = List.filled_by(95, index => "{Char(u8(index) + ' ')}")
  printable + [up, down, left, right, "\r", "\t", "\x7f", ctrl_h, delete, "\x1b"]
}

// The first walk is ten steps east and four stops. In wood 36, it hears these records:
//   5:10  #1 Wren 1, #2 Migrant 1
//   5:20  #3 Wren 5, #4 Migrant 1
//   5:30  #5 Wren 1, #6 Wren 5, #7 Migrant 1
//   5:40  #8 Wren 1, #9 Migrant 1
pub const first_walk_keys: List<Text> =
  List.filled_by(14, index => if index < 10 { right } else { " " })

pub const first_walk: Text = first_walk_keys.join("")

// This has a key for each of those. It puts #1 in A, #5 and #8 in B, and #3 and #6 in C.
pub const first_map = "axcxbcxbx"

// From a visit after the first walk, this goes on to hear #10 to #16 on the second morning.
pub const second_walk: Text = "t\ry " + left.repeat(13) + "  " + left.repeat(2) + " "

// From the first morning's walk, this leads to the last desk.
pub const end_all_mornings: Text = "\ry".repeat(season.mornings)

pub data Player { state: App, session: ui.Session }

pub fn Player.of(take state: App) -> Player { Player { state, session: ui.Session.new((80, 24)) } }

pub fn Player.frame(edit self) -> Frame {
  edit state = @state
  @session.render((edit provider) => with ui.View = edit provider { view.show(edit state) })
}

pub fn Player.shown_map(edit self) -> ShownMap { ShownMap(@frame()) }

// Returns the text on the screen after these keys.
pub fn Player.press(edit self, keys: Str) -> Text {
  @session.send_keys(keys)
  @frame().text()
}

// Makes the first walk, and goes to the desk in the middle of that morning.
pub fn Player.on_first_visit(wood: WoodNumber = 36) -> Player {
  var learner = Player.of(App.new(wood))
  _ = learner.press(first_walk + "t")
  learner
}

// Makes the first map on that visit.
pub fn Player.with_first_map() -> Player {
  var learner = Player.on_first_visit()
  learner.place_all(first_map)
  learner
}

// Makes the first walk, ends all five mornings with no visit, and then makes these placements.
pub fn Player.at_last_desk(placements: Str = "", wood: WoodNumber = 36) -> Player {
  var learner = Player.of(App.new(wood))
  _ = learner.press(first_walk + end_all_mornings)
  learner.place_all(placements)
  learner
}

// Hands in the first map, and selects the second record on the page of Wren 1.
pub fn Player.on_birds_page() -> Player {
  var learner = Player.at_last_desk(first_map)
  _ = learner.press("\ry")
  learner.turn_to("Wren 1")
  expect learner.press(down).contains("#5, morning 1")
  learner
}

// Starts at the last desk with the records of a survey that was made without any keys.
pub fn Player.skipping_walks(wood: WoodNumber, walks: Survey) -> Player {
  Player.of(App { number: wood, survey: walks, desk: desk_of(walks.records), phase: :at_last_desk })
}

// Starts in this review, at whichever page and row it's on.
pub fn Player.reviewing(marked: Review, wood: WoodNumber = 1) -> Player {
  Player.of(App { ..App.new(wood), phase: :reviewing(marked) })
}

pub fn Player.review(self) -> Review {
  :reviewing(marked) = @state.phase else panic("the map was handed in")
  marked
}

pub fn Player.desk(self) -> Desk {
  expect @state.phase is :visiting | :at_last_desk
  @state.desk
}

// Presses Tab until this record is selected.
pub fn Player.select(edit self, record: Size) {
  work = @desk()
  selected = work.selected else panic("there are records")
  _ = @press("\t".repeat((record - selected).floor_mod(work.records.size)))
}

// Presses one key of `placements` for each record, in order.
pub fn Player.place_all(edit self, placements: Str) {
  for record, key in placements.char_list() {
    @select(record)
    _ = @press("{key}")
  }
}

pub fn Player.press_on(edit self, record: Size, keys: Str) -> Text {
  @select(record)
  @press(keys)
}

pub fn Player.turn_to(edit self, title: Str) {
  for _ in 0..12 {
    if @press(right).lines()[title_row].contains(title) { return }
  }

  panic("there's no page called {title}")
}

// Has a character for each record: the key that would put it there, or a dot if it's unplaced.
pub fn Player.placement_keys(self) -> Text {
  marks: List<Text> = @state.desk.grouping.placements.map(placement => match placement {
    :territory(letter) => "{letter_name(letter).lower_ascii()}"
    :aside => "x"
    :unplaced => "."
  })

  marks.join("")
}
