// What the screen shows, and what each key does.
import extra/term_ui as ui
import extra/tui { Color, Key, Style }
import ./app { App }
import ./bike { ticks_per_second }
import ./game { Action }
import ./remarks { Tone }

const tick = 1s / ticks_per_second

// A terminal doesn't report a key's release, and a held key repeats. So grabbing and letting go
// have a key each, and neither can be undone by a repeat.
table action_for(key: Key) -> Action? {
  :char(' ')               => :grab
  :char('x') or :char('X') => :let_go
  :left                    => :nudge(:left)
  :right                   => :nudge(:right)
  :up                      => :speed_up
  :down                    => :slow_down
  :char('l') or :char('L') => :move_on
  else                     => none
}

table color_of(tone: Tone) -> Color {
  :plain   => :usual
  :good    => :green
  :warning => :yellow
}

// This runs again after every key or timer, so it changes the state only inside a handler.
pub fn show(edit state: App) {
  if ui.every("tick", tick) { state.tick() }
  ui.intercept_keys(event => event is :key(key, :plain) and press(edit state, key))

  advice = state.advice()
  ui.label("You Can Let Go Now")
  ui.label(state.speaking() else "")
  ui.label(advice.text, style: Style { color: color_of(advice.tone) })
}

// Returns whether the key means anything.
fn press(edit state: App, key: Key) -> Bool {
  match key {
    :char('q') | :char('Q') => ui.quit()
    :char('p') | :char('P') => state.is_paused = not state.is_paused
    else => state.act(action_for(key) else return false)
  }

  true
}
