// The cards that cover the game while it waits for the player.
import extra/term_ui as ui
import extra/tui { Style }

const bold = Style { bold: true }

// This opens the game, and is also what a pause shows.
pub fn instructions() {
  card("You Can Let Go Now", width: 70, padding: (2, 0), () => {
    // The smallest window has no row to spare for a gap between these.
    ui.column(() => {
      ui.text(
        "You have one afternoon to teach Robin to ride. At six o'clock comes the last ride: "
          + "once around the park, with no hands."
      )
      ui.text(
        "Robin learns only from wobbles that you leave alone, and only for similar leans and "
          + "speeds. But falls cost confidence, and constant holding teaches Robin to lean on you."
      )
    })

    ui.column(() => {
      ui.label("Space  Push off, or grab the seat if it's within a meter")
      ui.label("X      Let go")
      ui.label("← →    Nudge the seat, to stop a wobble or to start one")
      ui.label("1-9    Set how hard you nudge. Begin at 1, and nudge harder as")
      ui.label("       the grid fills. Expect a fall from too hard a nudge")
      ui.label("↑ ↓    Change pace. Walk or stand to get your breath back")
      ui.label("S F    Call “Slower!” or “Faster!” to practice another speed.")
      ui.label("       It takes some breath, and Robin hears you within 5 m")
      ui.label("T      Give a thumbs-up just after a save, to add confidence")
    })

    ui.label("Press Enter to play.", style: bold)
  })
}

pub fn dusk() {
  card("One last ride", width: 66, padding: (2, 1), () => {
    ui.text(
      "The sun is going down, and you walk the bicycle back to the gate. The ice cream van "
        + "is one lap away."
    )
    ui.text("“No holding,” says Robin. “Not even a bit.”")
    ui.label("Press Enter, and watch.", style: bold)
  })
}

fn card(title: Str, width: Size, padding: (Size, Size), children: fn()) {
  ui.overlay(
    :center,
    width: :fixed(width),
    () => ui.panel(title, gap: 1, padding: padding, children),
  )
}
