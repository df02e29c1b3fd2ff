// Checks that an afternoon without the newer keys goes as it did before they were added.
import random
import ./app { App }
import ./game { Action }
import ./remarks

const keys: List<Action> = [
  :grab,
  :let_go,
  :let_go,
  :nudge(:left),
  :nudge(:right),
  :speed_up,
  :speed_up,
  :slow_down,
  :start_last_ride,
]

fn has_news(app: App) -> Bool {
  openings = ["Robin saved", "You touched the seat", "You can't reach"]
  openings.any(opening => app.advice().text.starts_with(opening))
}

// Presses keys at random for an afternoon, and sums up every tick's numbers and words in one
// number. When the numbers were recorded, a jolt ended any news, so news that's still showing since
// one is left out. The last ride had no cry of its own either.
fn fingerprint(seed: Int, choices: [Action] = keys) -> Int {
  var rng = random.new(seed), app = App.new(seed), sum = 0, is_left_out = false
  while app.game.phase is not :over {
    var ahead = copy app.game
    if rng.below(1 + seed % 6) == 0 {
      action = choices[rng.below(choices.size)]
      if ahead.act(action) is not none { is_left_out = false }
      app.act(action)
    }

    if ahead.tick() is some(event) { is_left_out = event is :jolted and has_news(app) }
    app.tick()
    is_left_out = is_left_out and has_news(app)
    advice = if is_left_out { remarks.standing_advice(app.game) } else { app.advice() }
    speech = (app.speaking() else "").replace("But I was doing it!", "You said you'd hold on!")

    (now, robin, you) = (app.game, app.game.child, app.game.parent)
    numbers = (
      now.bike,
      robin.confidence,
      robin.reliance,
      you.gap,
      you.breath,
      now.solo.current,
      now.recoveries,
    )
    for byte in "{numbers} {advice.text} {speech}".bytes {
      sum = (sum * 257 + byte) % 1_000_000_007
    }
  }

  sum
}

// These were recorded before the game had calls or strengths.
test fingerprint {
  0 => 174349012
  1 => 588464622
  2 => 719792439
  3 => 716763563
  4 => 58849791
  5 => 311000240
}

fn fingerprint_with_calls(seed: Int) -> Int {
  more_keys: List<Action> = [:call(:slower), :call(:faster), :set_strength(1), :set_strength(6)]
  fingerprint(seed, keys + more_keys)
}

// These were recorded before the game had a thumbs-up.
test fingerprint_with_calls {
  6  => 307769777
  7  => 806372382
  8  => 438341718
  9  => 38873867
  10 => 671215290
  11 => 603364376
}
