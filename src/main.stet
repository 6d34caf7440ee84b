// wrens [--wood NUMBER]
//
// Runs the trainer on the terminal until the learner quits.
import cli
import io
import screen_io { ScreenIo }
import terminal
import extra/term_ui as ui
import ./app { App, WoodNumber }
import ./view

// Trains you to map the territories of singing wrens.
data Options {
  wood: WoodNumber?,  // survey the wood that has this number, and not a random one
}

Options is cli.Cli { wood as "--wood NUMBER" }

// How long the program has to finish after a signal such as SIGTERM.
const time_to_stop = 5s

// Takes over the terminal, runs the view until it ends, and then puts the terminal back.
fn run_on_screen(edit state: App) -> ui.Ending {
  (ending, received) = terminal.full_screen(time_to_stop, screen => with ScreenIo = screen.io() {
    ui.run(edit state, (edit draft, edit provider) => with ui.View = edit provider {
      view.show(edit draft)
    })
  })

  // If a signal stopped the program, it exits by that signal once main has returned.
  if received is some(signal) { Signals.exit_with_signal(signal) }
  ending
}

fn main() -> u8 {
  options = cli.read<Options>("wrens") catch e { return cli.report(e) }
  var state = App.new(options.wood else app.random_wood_number())
  state.dialog = :help
  ending = run_on_screen(edit state) catch e {
    return io.report(1, "wrens: can't use the terminal: {e}")
  }

  match ending {
    :quit => 0
    :interrupted => 130  // as a shell reports Ctrl-C
  }
}
