// These tests run the real main on a fake terminal. Time is simulated, so waiting takes no time.
import sockets { FakeSignals }
import system { FakeEnv, FakeLog, FakeStdin, FakeStdout }
import unix { FakeTerminal }
import ./player

with Env = FakeEnv.new(),
  Log = FakeLog.new(),
  Signals = FakeSignals.new(),
  Stdin = FakeStdin { input: [], stays_open: true },
  Stdout, Console = FakeStdout.new(),
  Terminal = FakeTerminal.new()

test "q quits, and the terminal is put back" {
  // If the q were lost, the program would rightly keep running.
  run_as_written()
  Stdin.after(2s, "q")
  expect main() == 0 and Terminal.mode is :normal
  expect Stdout.out.contains("Wrens")
}

test "--wood chooses the wood" {
  run_as_written()
  Env.arguments = ["--wood", "12345"]
  Stdin.after(1s, "\r")
  Stdin.after(2s, "q")
  expect main() == 0 and Stdout.out.contains("12345")
}

test "a wood that isn't a number from 0 to 4294967295 is refused" {
  Env.arguments = ["--wood", each("oak", "-1", "4294967296")]
  expect main() == 2
}

test "Ctrl-C isn't a success" {
  run_as_written()
  Stdin.after(1s, "\x03")
  expect main() == 130
}

test "in the review, q and y are a success, and Ctrl-C doesn't ask" {
  run_as_written()
  Env.arguments = ["--wood", "36"]
  (keys, status) = each(("qy", 0), ("\x03", 130), ("q\x03", 130), ("n\x03", 130))
  Stdin.after(1s, "\r" + player.first_walk + player.end_all_mornings)
  Stdin.after(2s, "x".repeat(9) + "\ry")
  Stdin.after(3s, keys)
  expect main() == status and Stdout.out.contains("The real territories")
}

test "the terminal is put back after SIGTERM" {
  run_as_written()  // If the signal were lost, the program would rightly keep running.
  Signals.after(1s, :term)
  _ = main()
  expect Terminal.mode is :normal and Signals.exit_signal == :term
}

test "it says so if there's no terminal" {
  Terminal.attached = false
  expect main() == 1 and Log.lines.any(line => line.contains("can't use the terminal"))
}
