// What the screen shows, and what each key does.
import extra/term_ui as ui
import extra/tui { Color, Key, Run, Style }
import ./advice { Tone }
import ./app { App }
import ./bike { Bike, ticks_per_second }
import ./cards
import ./game { Action, Game, NudgeStrength, Phase }
import ./gauges
import ./scene

const tick = 1s / ticks_per_second
const min_columns = 72
const min_rows = 20

// A terminal doesn't report a key's release, and a held key repeats. So grabbing and letting go
// have a key each, and neither can be undone by a repeat.
table action_for(key: Key) -> Action? {
  :char(' ')               => :grab
  :char('x') or :char('X') => :let_go
  :left                    => :nudge(:left)
  :right                   => :nudge(:right)
  :char('s') or :char('S') => :call(:slower)
  :char('f') or :char('F') => :call(:faster)
  :char('t') or :char('T') => :thumbs_up
  :up                      => :speed_up
  :down                    => :slow_down
  :char('l') or :char('L') => :end_practice
  :enter                   => :start_last_ride
  else                     => none
}

// The keys 1 to 9 choose the nudge's strength.
fn strength_for(key: Key) -> Action? {
  :char(typed) = key else return none
  :set_strength(try NudgeStrength.of(try typed.to_digit(10)))
}

table color_of(tone: Tone) -> Color {
  :plain   => :usual
  :good    => :green
  :warning => :yellow
}

// This runs again after every key or timer, so it changes the state only inside a handler.
pub fn show(edit state: App) {
  if ui.is_pressed(:char('q')) or ui.is_pressed(:char('Q')) { ui.quit() }

  // Neither time nor the other keys reach the game while the player can't see it.
  ui.with_size((columns, rows) => {
    if columns < min_columns or rows < min_rows {
      return ui.text("This needs a window of {min_columns} by {min_rows}. Q quits.")
    }

    ui.intercept_keys(event => event is :key(key, :plain) and press(edit state, key))
    if ui.every("tick", tick) { state.tick() }
    draw(state)
  })
}

fn draw(state: App) {
  gauges.header(state.game)
  ui.row(height: :fill, () => {
    ui.column(width: :fill, () => {
      ui.canvas((edit frame) => scene.draw(edit frame, state))
      gauges.lean_gauge(if state.game.has_made_it() { Bike {} } else { state.game.bike })
    })

    gauges.panel(state.game)
  })

  line = state.advice()
  ui.label(" {line.text}", style: Style { color: color_of(line.tone), bold: true })
  key_line(state)
  if state.is_paused { cards.instructions() } else if state.game.phase is :dusk { cards.dusk() }
}

fn keys_in(phase: Phase) -> List<(Str, Str)> {
  match phase {
    :standing => [("Space", "push off"), ("1-9", "strength"), ("L", "skip to the last ride")]
    :riding => [
      ("Space", "grab"),
      ("X", "let go"),
      ("←→ 1-9", "nudge"),
      ("↑↓", "pace"),
      ("S/F", "call"),
    ]
    :fallen(_) => [("1-9", "strength")]
    :dusk => [("Enter", "start the last ride")]
    :over => [("R", "another afternoon")]
    :last_ride => []
  }
}

fn key_line(state: App) {
  keys: List<(Str, Str)> = if state.is_paused {
    [("Enter", "play"), ("Q", "quit")]
  } else if state.game.can_give_thumbs_up() {
    keys_in(state.game.phase) + [("T", "thumbs-up")]  // There's no room for P and Q as well.
  } else {
    // The keys for practice leave no room to mention the help.
    keys_in(state.game.phase)
      + [("P", if state.game.is_practicing() { "pause" } else { "pause, help" }), ("Q", "quit")]
  }

  var runs = List<Run>()
  for (key, meaning) in keys {
    runs.push(Run { text: " {key}" })
    runs.push(Run { text: " {meaning} ", style: Style { dim: true } })
  }

  ui.styled_text(runs, wraps: false)
}

// Returns whether the key means anything to the game.
fn press(edit state: App, key: Key) -> Bool {
  // **Hands off.** No key reaches the last ride, and none makes time pass.
  claim if old state.game.phase is :last_ride { identical(state.game, old state.game) }
  claim Game.tick never called

  // Nor does any key change a game that's paused.
  claim if old state.is_paused { identical(state.game, old state.game) }

  match key {
    :char('p') | :char('P') => state.is_paused = not state.is_paused
    :char('r') | :char('R') => state.play_again()
    :enter if state.is_paused => state.is_paused = false
    else => state.act(action_for(key) else strength_for(key) else return false)
  }

  true
}
