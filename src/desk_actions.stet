// What a key does at the desk, and what it does instead if a w or a v is waiting for a letter.
import ./desk { Command, Desk }
import ./grouping { Placement }
import ./survey { Heading }

pub type Action =
  | place(Placement)        // a to p, x and Backspace
  | select_toward(Heading)  // the arrows
  | select_in_order(i8)     // Tab and Shift-Tab
  | place_near              // r
  | undo                    // u
  | start(Command)          // w and v
  | cancel                  // Escape, Enter, and t on a visit
  | other                   // any other key, such as s or ?

pub fn perform(edit work: Desk, action: Action) {
  claim if action is :place_near { work.waiting is none }

  match work.waiting {
    none => as_usual(edit work, action)
    some(:move_territory) => after_w(edit work, action)
    some(:compare) => after_v(edit work, action)
  }
}

// A w goes on waiting through an arrow that has nowhere to go, and through any `other` key.
fn after_w(edit work: Desk, action: Action) {
  match action {
    :place(target) => {
      work.place(target)  // This takes the whole territory, since the w is still waiting.
      work.stop_waiting()
    }
    :select_toward(heading) => {
      was_selected = work.selected
      work.select_toward(heading)
      if work.selected != was_selected { work.stop_waiting() }
    }
    :start(:move_territory) => work.stop_waiting()
    :select_in_order(_) | :place_near | :undo | :start(:compare) | :cancel => {
      work.stop_waiting()
      as_usual(edit work, action)
    }
    :other => {}
  }
}

// A v waits for just one key.
fn after_v(edit work: Desk, action: Action) {
  work.stop_waiting()
  match action {
    :place(:territory(letter)) => work.compare_with(letter)
    else => as_usual(edit work, action)
  }
}

fn as_usual(edit work: Desk, action: Action) {
  match action {
    :place(target) => work.place(target)
    :select_toward(heading) => work.select_toward(heading)
    :select_in_order(step) => work.select_in_order(step)
    :place_near => work.place_near()
    :undo => work.undo()
    :start(:move_territory) => work.start_moving_territory()
    :start(:compare) => work.start_comparing()
    :cancel | :other => {}
  }
}
