// How a test sets up a ride. It gives a seed and a script of keys, written as in a ticket:
// `20:9→` means 9 and then → after tick 20, `_` is Space and `↵` is Enter.
import random
import ./app { App }
import ./game { Action, NudgeStrength }

fn action_for(key: Char) -> Action {
  match key {
    '_' => :grab
    'x' => :let_go
    '←' => :nudge(:left)
    '→' => :nudge(:right)
    '↑' => :speed_up
    '↓' => :slow_down
    's' => :call(:slower)
    'f' => :call(:faster)
    't' => :thumbs_up
    'l' => :end_practice
    '↵' => :start_last_ride
    else => :set_strength(NudgeStrength.of(key.to_digit(10) else 0) else panic("no key {key}"))
  }
}

fn play(seed: Int, script: Str, until: Int?, has_color: Bool, after_tick: fn(Int, App)) -> App {
  var typed_after = Map<Int, Text>()
  for step in script.words() {
    (digits, some(typed)) = step.cut(':') else panic("{step} has no keys")
    typed_after.get_or_insert(digits.to_int() else panic("{step} has no tick"), "").add(typed)
  }

  var app = App.new(seed, has_color)
  for tick in 0..=(until else typed_after.keys().max() else 0) {
    if tick > 0 {
      app.tick()
      after_tick(tick, app)
    }

    for key in (typed_after.get(tick) else "").chars { app.act(action_for(key)) }
  }

  app
}

// Plays as far as the last key, or else to the end of tick `until` and the keys that follow it.
pub fn keys(seed: Int, script: Str, until: Int? = none, has_color: Bool = true) -> App {
  play(seed, script, until, has_color, (_, _) => {})
}

// Plays keys that start the last ride, and watches it.
pub fn to_the_end(seed: Int, script: Str) -> App {
  var app = keys(seed, script)
  while app.game.phase is :last_ride { app.tick() }
  app
}

pub fn wait(edit app: App, ticks: Int) {
  for _ in 0..ticks { app.tick() }
}

// Returns each run of ticks on which `words` are the same, with its first tick and its last.
pub fn transcript(
  seed: Int,
  script: Str,
  until: Int,
  words: fn(App) -> Text?,
) -> List<(Int, Int, Text)> {
  var runs = List<(Int, Int, Text)>()
  _ = play(seed, script, until, has_color: true, (tick, app) => {
    now = words(app) else return
    if edit runs.last() is some(run) and run.1 == tick - 1 and run.2 == now {
      run.1 = tick
    } else {
      runs.push((tick, tick, now))
    }
  })

  runs
}

// The keys that `at_random` chooses among. One that's listed twice comes twice as often.
pub table Mix          | keys: Str {
  hands_and_feet       | "_xx←→↑↑↓↵"
  calls_and_strengths  | "_xx←→↑↑↓↵sf16"
  calls_and_thumbs_ups | "_xx←→↑↑↓↵sftt"
}

pub type Step = began | pressed(Action) | ticked

// Presses keys at random for a whole afternoon, until three seconds after the last ride. The seed
// also sets how often. `watch` sees the screen's state at the start, and after each key and tick.
pub fn at_random(seed: Int, mix: Mix, watch: fn(App, Step)) {
  actions = mix.keys.char_list().map(key => action_for(key))
  ticks_between_keys = 1 + seed % 6
  var rng = random.new(seed), app = App.new(seed)
  watch(app, :began)
  while app.ticks_since_end < 30 {
    if rng.below(ticks_between_keys) == 0 {
      action = actions[rng.below(actions.size)]
      app.act(action)
      watch(app, :pressed(action))
    }

    app.tick()
    watch(app, :ticked)
  }
}

// With seed 2, Robin saves this nudge's wobble on tick 51. With seed 82, Robin saves a second on
// tick 85, and a third lasts from 89 to 105.
pub const nudge_right = "0:_ 15:x 20:→"

// With seed 1650, these teach right leans at a steady speed, and end with a hold.
pub const right_lean_lessons = """
  0:_ 10:x 11:→ 46:9→ 83:→ 123:7→ 213:1→ 252:7→ 269:2→ 323:1→ 368:8→ 381:↑ 389:↑ 395:↓ 421:↑
  426:↓ 427:↓ 430:→ 432:↑ 441:↓ 485:_ 486:↓ 487:↓ 556:_
  """

// These go on to master those leans, cause four falls and start the last ride.
pub const mastered_but_unsure = """
  {right_lean_lessons}
  566:x 668:1→ 681:↑ 686:↓ 713:6→ 749:↑ 754:↓ 772:1→ 795:↑ 800:↓ 818:2→ 836:↑ 841:↓ 853:7→
  920:_ 1020:9x→ 1021:→ 1026:→ 1060:_x→ 1061:→ 1099:_x→ 1100:→ 1138:_x→ 1139:→ 1177:l↵
  """
