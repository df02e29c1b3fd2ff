// What the screen shows, and what each key does.
import extra/term_ui as ui
import ./bike { Bike, ticks_per_second }

const tick = 1s / ticks_per_second

// This runs again after every key or timer, so it changes the state only inside a handler.
pub fn show(edit bicycle: Bike) {
  if ui.every("tick", tick) { bicycle.advance(20) }
  if ui.is_pressed(:left, help: "nudge left") { bicycle.push(-100) }
  if ui.is_pressed(:right, help: "nudge right") { bicycle.push(100) }
  if ui.is_pressed(:char('q'), help: "quit") { ui.quit() }

  ui.label("You Can Let Go Now")
  ui.label("Lean {bicycle.lean / 100}°")
  ui.key_help()
}
