// These tests run the real main on a fake terminal. Time is simulated, so waiting takes no time.
import sockets { FakeSignals }
import system { FakeEnv, FakeLog, FakeStdin, FakeStdout }
import unix { FakeTerminal }
import extra/tui
import ./gauges
import ./replay

with Env = FakeEnv.new(),
  Log = FakeLog.new(),
  Signals = FakeSignals.new(),
  Stdin = FakeStdin { input: [], stays_open: true },
  Stdout, Console = FakeStdout.new(),
  Terminal = FakeTerminal.new()

// Plays the program's output on a terminal emulator, and looks for the text after each piece.
// The pieces are small, since a frame in which only the clock changes takes very few bytes.
fn has_shown(text: Str) -> Bool {
  var screen = tui.Pane.new(80, 24, 0)
  for piece in Stdout.out.chunks(16) {
    _ = screen.push(piece)
    if screen.frame(0).text().contains(text) { return true }
  }

  false
}

test "q quits, and the terminal is put back" {
  // If the q were lost, the program would rightly keep running.
  run_as_written()
  Stdin.after(2s, "q")
  expect main() == 0 and Terminal.mode is :normal
  expect has_shown("Press Enter to play.")
}

test "Ctrl-C isn't a success" {
  run_as_written()
  Stdin.after(1s, "\x03")
  expect main() == 130
}

test "the terminal is put back after SIGTERM" {
  run_as_written()  // If the signal were lost, the program would rightly keep running.
  Signals.after(1s, :term)
  _ = main()
  expect Terminal.mode is :normal and Signals.exit_signal == :term
}

test "it says so if there's no terminal" {
  Terminal.attached = false
  expect main() == 1 and Log.lines.any(line => line.contains("can't use the terminal"))
}

// Skips to the last ride, waits for the untrained child to fall, and quits.
fn watch_last_ride(arguments: List<Text>) {
  Env.arguments = arguments
  Stdout.out = []
  Stdin.after(1s, "\rl\r")
  Stdin.after(15s, "q")
  expect main() == 0 and has_shown("Not today.")
}

// How long that ride lasts in the game itself.
fn solo_with(seed: Int) -> Text {
  gauges.seconds(replay.to_the_end(seed, "0:l↵").game.solo.longest)
}

test "--seed chooses the luck" {
  run_as_written()
  Env.trusts_arguments = true
  seeds = [4, 5, -6]
  expect Set.of(seeds.map(seed => solo_with(seed))).size == seeds.size

  seed = each(seeds)
  watch_last_ride(["--seed", "{seed}"])
  expect has_shown("Longest solo {solo_with(seed)}")
}

test "without --seed, the luck changes from run to run" {
  run_as_written()
  watch_last_ride([])
  first = copy Stdout.out
  watch_last_ride([])
  expect Stdout.out != first
}

test "a seed that isn't a number is refused" {
  Env.arguments = ["--seed", "four"]
  expect main() == 2 and Stdout.out.is_empty()
}

test "the afternoon takes four minutes, not counting the instructions or a pause" {
  run_as_written()
  (Terminal.columns, Terminal.rows) = (72, 20)
  Stdin.after(5050ms, "\r")
  Stdin.after(10_050ms, "p")
  Stdin.after(15_050ms, "p")
  (time, is_dusk) = each((249_950ms, false), (250_050ms, true))
  Stdin.after(time, "q")
  expect main() == 0 and has_shown("5:59 pm") and has_shown("One last ride") == is_dusk
}

test "the park is drawn only with 256 colors or more" {
  run_as_written()
  (name, value, has_park) = each(
    ("TERM", "xterm", false),
    ("TERM", "xterm-256color", true),
    ("COLORTERM", "truecolor", true),
    ("NO_COLOR", "1", false),
  )
  Env.vars["TERM"] = "xterm-256color"
  Env.vars[name] = value
  Stdin.after(1s, "\r")
  Stdin.after(2s, "q")

  // In color, every cell of the picture is the same character.
  expect main() == 0 and has_shown("▀".repeat(47)) == has_park
}
