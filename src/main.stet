// letgo
//
// Plays You Can Let Go Now on the terminal.
import cli
import io
import screen_io { ScreenIo }
import terminal
import extra/term_ui as ui
import ./app { App }
import ./view

// Teach a child to ride a bicycle in one afternoon.
data Options {
  seed: Int?,  // choose the bumps in the path, to play the same afternoon again
}

Options is cli.Cli { seed as "--seed N" }

// How long the program has to finish after a signal such as SIGTERM.
const time_to_stop = 5s

// Takes over the terminal, runs the view until it ends, and then puts the terminal back.
fn run_on_screen(edit state: App) -> ui.Ending {
  (ending, received) = terminal.full_screen(time_to_stop, screen => with ScreenIo = screen.io() {
    ui.run(
      edit state,
      ui.Options { uses_mouse: false },
      (edit draft, edit provider) => with ui.View = edit provider { view.show(edit draft) },
    )
  })

  // If a signal stopped the program, it exits by that signal once main has returned.
  if received is some(signal) { Signals.exit_with_signal(signal) }
  ending
}

fn main() -> u8 {
  options = cli.read<Options>("letgo") catch e { return cli.report(e) }

  // Sixteen colors are too few for the park, so those terminals get silhouettes too.
  has_color = terminal.palette(:output) is :ansi256 | :true_color
  var state = App.new(options.seed else Random.below(1_000_000), has_color)
  state.is_paused = true  // The afternoon waits until the instructions have been read.
  ending = run_on_screen(edit state) catch e {
    return io.report(1, "letgo: can't use the terminal: {e}")
  }

  match ending {
    :quit => 0
    :interrupted => 130  // as a shell reports Ctrl-C
  }
}
