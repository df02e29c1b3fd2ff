// Checks README.md's tip on reading the bar against real wobbles.
import ./replay

const readme: [u8] = embed "../README.md"

// The paragraph with the tip, on one line.
fn tip() -> Text {
  text = readme.utf8() else panic("README.md isn't text")
  paragraph = text.split_text("\n\n").first_where(part => part.starts_with("Watch the bar"))
  (paragraph else panic("README.md has no tip")).replace("\n", " ")
}

test "the tip says to grab a bar that slows all the way to halfway through the yellow" {
  var app = replay.keys(853, "0:_x"), leans: List<Int> = [0]
  while app.game.phase is :riding {
    app.tick()
    leans.push(app.game.bike.lean.abs())
  }

  growth = List.filled_by(leans.size, tick => leans[tick] - leans[max(tick - 1, 0)])
  for tick in 122..=137 { expect 0 < growth[tick] < growth[tick - 1] }
  expect leans[132] < 1900 <= leans[133] and app.game.ticks == 148 and app.game.falls == 1

  expect tip().contains("Grab if it's still growing halfway through the yellow.")
  expect replay.keys(853, "0:_x 133:_ 200:x").game.falls == 0
}
