// Replays an afternoon from keys that are written as in tickets and reviews. `20:9→` means 9 and
// then → after tick 20, and `_` is Space. An L is followed by Enter.
import random
import ./app { App }
import ./game { Action, NudgeStrength }

fn actions_for(key: Char) -> List<Action> {
  match key {
    '_' => [:grab]
    'x' => [:let_go]
    '←' => [:nudge(:left)]
    '→' => [:nudge(:right)]
    '↑' => [:speed_up]
    '↓' => [:slow_down]
    's' => [:call(:slower)]
    'f' => [:call(:faster)]
    't' => [:thumbs_up]
    '↵' => [:start_last_ride]
    'l' => [:end_practice, :start_last_ride]
    else => [:set_strength(NudgeStrength.of(key.to_digit(10) else 0) else panic("no key {key}"))]
  }
}

// Plays as far as the last key.
pub fn keys(seed: Int, script: Str) -> App {
  var app = App.new(seed)
  for step in script.words() {
    (digits, some(typed)) = step.cut(':') else panic("{step} has no keys")
    tick = digits.to_int() else panic("{step} has no tick")
    for _ in app.game.ticks..tick { app.tick() }
    for key in typed.chars {
      for action in actions_for(key) { app.act(action) }
    }
  }

  app
}

// Plays keys that end with L, and watches the last ride.
pub fn to_the_end(seed: Int, script: Str) -> App {
  var app = keys(seed, script)
  while app.game.phase is :last_ride { app.tick() }
  app
}

// The keys that `at_random` chooses among. One that's listed twice comes twice as often.
pub table Mix          | keys: Str {
  hands_and_feet       | "_xx←→↑↑↓↵"
  calls_and_strengths  | "_xx←→↑↑↓↵sf16"
  calls_and_thumbs_ups | "_xx←→↑↑↓↵sftt"
}

pub type Step = began | pressed(Action) | ticked

// Presses keys at random for a whole afternoon, until three seconds after the last ride. The seed
// also sets how often. `watch` sees the screen's state at the start, and after each key and tick.
pub fn at_random(seed: Int, mix: Mix, watch: fn(App, Step)) {
  actions = mix.keys.char_list().flat_map(key => actions_for(key))
  ticks_between_keys = 1 + seed % 6
  var rng = random.new(seed), app = App.new(seed)
  watch(app, :began)
  while app.ticks_since_end < 30 {
    if rng.below(ticks_between_keys) == 0 {
      action = actions[rng.below(actions.size)]
      app.act(action)
      watch(app, :pressed(action))
    }

    app.tick()
    watch(app, :ticked)
  }
}

// With seed 1650, these teach right leans at a steady speed, and then cause four falls.
pub const mastered_but_unsure = """
  0:_ 10:x 11:→ 46:9→ 83:→ 123:7→ 213:1→ 252:7→ 269:2→ 323:1→ 368:8→ 381:↑ 389:↑ 395:↓ 421:↑
  426:↓ 427:↓ 430:→ 432:↑ 441:↓ 485:_ 486:↓ 487:↓ 556:_ 566:x 668:1→ 681:↑ 686:↓ 713:6→ 749:↑
  754:↓ 772:1→ 795:↑ 800:↓ 818:2→ 836:↑ 841:↓ 853:7→ 920:_ 1020:9x→ 1021:→ 1026:→ 1060:_x→
  1061:→ 1099:_x→ 1100:→ 1138:_x→ 1139:→ 1177:l
  """
