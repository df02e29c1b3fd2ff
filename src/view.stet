// What the screen shows, and what each key does.
import extra/term_ui as ui
import ./bike { ticks_per_second }
import ./game { Game }

const tick = 1s / ticks_per_second

// This runs again after every key or timer, so it changes the state only inside a handler.
pub fn show(edit state: Game) {
  if ui.every("tick", tick) { _ = state.tick() }
  if ui.is_pressed(:char(' '), help: "grab") { _ = state.act(:grab) }
  if ui.is_pressed(:char('x'), help: "let go") { _ = state.act(:let_go) }
  if ui.is_pressed(:left, help: "nudge") { _ = state.act(:nudge(:left)) }
  if ui.is_pressed(:right, help: "nudge") { _ = state.act(:nudge(:right)) }
  if ui.is_pressed(:up, help: "faster") { _ = state.act(:speed_up) }
  if ui.is_pressed(:down, help: "slower") { _ = state.act(:slow_down) }
  if ui.is_pressed(:char('q'), help: "quit") { ui.quit() }

  ui.label("You Can Let Go Now")
  ui.label("Lean {state.bike.lean / 100}°, longest solo {state.solo.longest} ticks")
  ui.key_help()
}
