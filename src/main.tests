// These tests run the real main on a fake terminal. Time is simulated, so waiting takes no time.
import sockets { FakeSignals }
import system { FakeEnv, FakeLog, FakeStdin, FakeStdout }
import unix { FakeTerminal }

with Env = FakeEnv.new(),
  Log = FakeLog.new(),
  Signals = FakeSignals.new(),
  Stdin = FakeStdin { input: [], stays_open: true },
  Stdout, Console = FakeStdout.new(),
  Terminal = FakeTerminal.new()

test "q quits, and the terminal is put back" {
  // If the q were lost, the program would rightly keep running.
  run_as_written()
  Stdin.after(2s, "q")
  expect main() == 0 and Terminal.mode is :normal
  expect Stdout.out.contains("Otters")
}

test "Ctrl-C isn't a success" {
  run_as_written()
  Stdin.after(1s, "\x03")
  expect main() == 130
}

test "the terminal is put back after SIGTERM" {
  run_as_written()  // If the signal were lost, the program would rightly keep running.
  Signals.after(1s, :term)
  _ = main()
  expect Terminal.mode is :normal and Signals.exit_signal == :term
}

test "it says so if there's no terminal" {
  Terminal.attached = false
  expect main() == 1 and Log.lines.any(line => line.contains("can't use the terminal"))
}

test "a game that she never types into runs by the clock, and its result is printed" {
  run_as_written()
  Env.arguments = ["--game", "7", "--quarters", "1"]
  Stdin.after(1s, "\x1b[B\r")
  Stdin.after(2m, "\to")
  Stdin.after(121s, "q")
  expect main() == 0
  expect Stdout.out.contains("Game 7: 0 of 25 plays credited")
}

test "a game has one to four quarters" {
  Env.arguments = ["--quarters", each("0", "5")]
  expect main() == 2
}

test "the book is basic or full" {
  Env.arguments = ["--book", each("half", "", "f")]
  expect main() == 2
}

test "the result names the full book, however she chose it" {
  run_as_written()
  (book, keys, printed) = each(
    ("full", "", "Game 7, full book: 0 of 28 plays credited"),
    ("basic", "\x1b[C", "Game 7, full book: 0 of 28 plays credited"),
    ("basic", "", "Game 7: 0 of 25 plays credited"),
    ("full", "\x1b[D", "Game 7: 0 of 25 plays credited"),
  )

  Env.arguments = ["--game", "7", "--quarters", "1", "--book", book]
  Stdin.after(1s, "{keys}\r{"\t".repeat(30)}o")
  Stdin.after(2s, "q")
  expect main() == 0
  expect Stdout.out.contains(printed)
}
