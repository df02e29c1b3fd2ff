// Checks which wobbles teach, against what the parent's hand really did to them.
import random
import ./app { App }
import ./bike { Side }
import ./child { Child }
import ./game { Action, Game, NudgeStrength, at_lean, next_event }
import ./replay
import ./skills { Situation }

test "a wobble that's left alone teaches the child" {
  var game = at_lean(-900)
  lesson = Situation { side: :left, depth: :slight, tempo: :steady }
  expect next_event(edit game) == :recovered(lesson)
  expect game.child.skills.at(lesson) == 34 and game.recoveries == 1
}

test "a nudge, a hold or a grab between two ticks spoils the lesson and ends the solo" {
  var game = at_lean(-900)
  for _ in 0..3 { _ = game.tick() }
  expect game.solo.current == 3

  keys: List<List<Action>> = [[:nudge(:right)], [:grab], [:grab, :let_go]]
  for action in keys[each(0..3)] { _ = game.act(action) }
  _ = game.tick()
  expect game.solo.current == 0 and game.solo.longest == 3
  expect next_event(edit game) == :steadied and game.child.skills == Child.new().skills
}

// Runs to the tick on which a wobble has to end.
fn App.finish_wobble(edit self, on_tick: Int) {
  replay.wait(edit self, on_tick - 1 - @game.ticks)
  expect @game.wobble.is_under_way()
  @tick()
  expect not @game.wobble.is_under_way()
}

fn App.expect_no_lesson(self) {
  expect @game.child.skills == Game.new(0).child.skills
  expect @game.child.confidence == 500 and @game.recoveries == 0
  expect @advice().text == "You touched the seat, so Robin didn't learn from that one."
}

fn App.expect_slight_right_lesson(self) {
  expect @game.child.skills.at(Situation { side: :right, depth: :slight, tempo: :steady }) == 34
  expect @game.child.confidence == 515 and @game.recoveries == 1
  expect @advice().text == "Robin saved a slight right lean at a steady speed!"
}

test "a nudge that prevents a fall is help, even within 4°" {
  expect replay.keys(159, "0:_ 15:x", until: 33).game.falls == 0
  expect replay.keys(159, "0:_ 15:x", until: 34).game.falls == 1

  var app = replay.keys(159, "0:_ 15:x", until: 18)
  expect app.game.bike.lean == 322
  app.act(:nudge(:left))
  replay.wait(edit app, 2)
  expect not app.game.wobble.is_under_way()
  replay.wait(edit app, 1)
  expect app.game.wobble.is_under_way()
  app.finish_wobble(on_tick: 23)
  app.expect_no_lesson()
  expect app.game.solo.current == 4  // The solo still starts on the tick after the nudge.
}

test "a nudge against a jolt is help, even on the jolt's own tick" {
  var app = replay.keys(509, "0:_ 15:x 24:→")
  app.finish_wobble(on_tick: 33)
  app.expect_no_lesson()
}

test "a wobble that a nudge started from dead upright is a lesson" {
  var app = replay.keys(2, "0:_ 15:x", until: 20)
  expect app.game.bike.lean == 0
  app.act(:nudge(:right))
  app.finish_wobble(on_tick: 51)
  app.expect_slight_right_lesson()
}

test "help with one jolt is forgotten at the next" {
  var app = replay.keys(142, "0:_ 15:x 18:←")
  app.finish_wobble(on_tick: 38)
  app.expect_slight_right_lesson()
}

data Outcome { deepest_lean: Int, is_lesson: Bool }

// Watches the wobble that comes of this tick. There's none if a later jolt comes first.
fn outcome(start: Game) -> Outcome? {
  var state = copy start, deepest_lean = 0
  for tick in 0..100 {
    event = state.tick()
    if tick > 0 and event is :jolted { return none }
    if state.bike.lean.abs() > max(deepest_lean.abs(), 400) { deepest_lean = state.bike.lean }
    if event is :recovered(_) | :steadied | :fell {
      return Outcome { deepest_lean, is_lesson: event is :recovered(_) }
    }
  }

  none
}

// This knows nothing of the rule. It plays each moment twice, with a nudge and without, and
// returns how many wobbles were softened before they had passed 4°.
fn check_softened_wobbles(strength: NudgeStrength) -> Int {
  var softened = 0
  for seed in 0..1500 {
    var state = replay.keys(seed, "0:{strength}_ 15:x").game
    while state.phase is :riding and state.ticks < 100 {
      _ = state.tick()
      alone = outcome(state) else continue
      for side in Side.all {
        var nudged = copy state
        if nudged.act(:nudge(side)) is :out_of_reach { continue }
        helped = outcome(nudged) else continue
        is_same_side = helped.deepest_lean.sign() == alone.deepest_lean.sign()
        if is_same_side and helped.deepest_lean.abs() < alone.deepest_lean.abs() {
          expect not helped.is_lesson
          if not state.wobble.is_under_way() { softened += 1 }
        }
      }
    }
  }

  softened
}

test "a wobble that would have gone further without a gentle nudge never teaches" {
  expect check_softened_wobbles(strength: 1) > 100
}

// There are fewer of these, since a harder nudge that early usually prevents the wobble altogether.
test "a wobble that would have gone further without a harder nudge never teaches" {
  var softened = 0
  for strength in 2..=9 { softened += check_softened_wobbles(strength) }
  expect softened > 20
}

// One tick, as an onlooker sees it. A direction is -1 for left, 1 for right, and 0 for neither.
data Seen {
  is_touched: Bool,
  is_held: Bool,
  is_jolted: Bool,
  is_nudged_against_tipping: Bool,
  nudge: Int,
  tipping: Int,
  lean: Int,
}

// Presses the keys, and lets a tick pass.
fn watch_tick(edit state: Game, keys: [Action]) -> Seen {
  // A jolt hides the roll that it replaces, so its direction is read from a ride with no nudge.
  var unnudged = copy state
  for key in keys {
    _ = state.act(key)
    if key is not :nudge(_) { _ = unnudged.act(key) }
  }

  is_jolted = unnudged.tick() is :jolted
  was_tipping = if is_jolted { unnudged.bike.roll.sign() } else { state.bike.roll.sign() }
  (is_touched, is_held) = (state.is_touched, state.parent.is_holding)
  nudge = state.nudge?.side.sign else 0
  _ = state.tick()
  Seen {
    is_touched,
    is_held,
    is_jolted,
    is_nudged_against_tipping: nudge * was_tipping < 0,
    nudge,
    tipping: state.bike.roll.sign(),
    lean: state.bike.lean,
  }
}

// Looks back from the end of a ride, to see whether its last tick completed an unaided recovery.
fn ends_in_lesson(ride: [Seen]) -> Bool {
  end = ride.size - 1
  if ride[end].lean.abs() > 400 { return false }
  start = (ride[..end].find_last_where(seen => seen.lean.abs() <= 400) else -1) + 1
  if start == end or ride[start..].any(seen => seen.is_touched) { return false }

  side = ride[start].lean.sign()
  for seen in reverse ride[..=start] {
    if seen.is_held or seen.tipping != side { break }
    if seen.is_nudged_against_tipping and seen.nudge == -side { return false }
    if seen.is_jolted { break }
  }

  true
}

const touches: List<List<Action>> = [
  [:nudge(:left)],
  [:nudge(:right)],
  [:grab],
  [:grab, :let_go],
  [:grab, :nudge(:left)],
]

// Keeps up with the bicycle, catches big wobbles, and stops for breath.
fn keep_up(state: Game) -> List<Action> {
  (you, bicycle) = (state.parent, state.bike)
  if state.phase is :standing {
    return if you.breath > 900 { [:grab] } else { [] }
  }

  if you.breath < 200 { return [:grab, :slow_down] }
  if bicycle.speed < 140 or bicycle.lean.abs() > 1500 { return [:grab] }
  if you.gap > 700 and you.pace.speed < bicycle.speed { return [:let_go, :speed_up] }
  if you.gap < 500 and you.pace is :run | :sprint { [:let_go, :slow_down] } else { [:let_go] }
}

// Checks each tick of an afternoon of random touches, and returns how many lessons it had.
fn check_afternoon(seed: Int, strength: NudgeStrength) -> Int {
  var rng = random.new(seed), state = replay.keys(seed, "0:{strength}").game, ride = List<Seen>()
  while state.ticks < 2399 {
    // Most touches come before a wobble, where it's hardest to say what they did.
    var keys = keep_up(state)
    if rng.below(if state.wobble.is_under_way() { 30 } else { 4 }) == 0 {
      keys += touches[rng.below(touches.size)]
    }

    (was_down, recoveries) = (state.phase is :fallen(_), state.recoveries)
    seen = watch_tick(edit state, keys)
    if was_down { ride.clear() } else { ride.push(seen) }
    expect (state.recoveries > recoveries) == (not was_down and ends_in_lesson(ride))
  }

  state.recoveries
}

test "under random touches, Robin learns from just the wobbles that had no help" {
  var lessons = 0
  for seed in 0..100 { lessons += check_afternoon(seed, strength: 1) }
  expect lessons > 1000
}

test "under random touches with harder nudges, Robin learns from just the wobbles that had no help" {
  var lessons = 0
  for seed in 0..160 { lessons += check_afternoon(seed, strength: 2 + seed % 8) }
  expect lessons > 1000
}
