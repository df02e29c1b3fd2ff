// Replays an afternoon from keys that are written as in tickets and reviews. `20:9→` means 9 and
// then → after tick 20, and `_` is Space. An L is followed by Enter.
import ./app { App }
import ./game { Action, NudgeStrength }

fn actions_for(key: Char) -> List<Action> {
  match key {
    '_' => [:grab]
    'x' => [:let_go]
    '←' => [:nudge(:left)]
    '→' => [:nudge(:right)]
    '↑' => [:speed_up]
    '↓' => [:slow_down]
    'l' => [:end_practice, :start_last_ride]
    else => [:set_strength(NudgeStrength.of(key.to_digit(10) else 0) else panic("no key {key}"))]
  }
}

// Plays as far as the last key.
pub fn keys(seed: Int, script: Str) -> App {
  var app = App.new(seed)
  for step in script.words() {
    (digits, some(typed)) = step.cut(':') else panic("{step} has no keys")
    tick = digits.to_int() else panic("{step} has no tick")
    for _ in app.game.ticks..tick { app.tick() }
    for key in typed.chars {
      for action in actions_for(key) { app.act(action) }
    }
  }

  app
}

// Plays keys that end with L, and watches the last ride.
pub fn to_the_end(seed: Int, script: Str) -> App {
  var app = keys(seed, script)
  while app.game.phase is :last_ride { app.tick() }
  app
}
