// Checks that an afternoon with no call and no choice of strength goes as it always has.
import random
import ./app { App }
import ./game { Action }

const keys: List<Action> = [
  :grab,
  :let_go,
  :let_go,
  :nudge(:left),
  :nudge(:right),
  :speed_up,
  :speed_up,
  :slow_down,
  :start_last_ride,
]

// Presses keys at random for an afternoon, and sums up every tick's numbers and words in one
// number.
fn fingerprint(seed: Int) -> Int {
  var rng = random.new(seed), app = App.new(seed), sum = 0
  while app.game.phase is not :over {
    if rng.below(1 + seed % 6) == 0 { app.act(keys[rng.below(keys.size)]) }
    app.tick()

    (now, robin, you) = (app.game, app.game.child, app.game.parent)
    numbers = (
      now.bike,
      robin.confidence,
      robin.reliance,
      you.gap,
      you.breath,
      now.solo.current,
      now.recoveries,
    )
    for byte in "{numbers} {app.advice().text} {app.speaking() else ""}".bytes {
      sum = (sum * 257 + byte) % 1_000_000_007
    }
  }

  sum
}

// These were recorded before the game had calls or strengths.
test fingerprint {
  0 => 174349012
  1 => 588464622
  2 => 719792439
  3 => 716763563
  4 => 58849791
  5 => 311000240
}
