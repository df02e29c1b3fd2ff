import extra/tui { Frame }
import ./replay { nudge_right }
import ./scene
import ./skills { Situation }
import ./teacher

// The screen's state for a game that a simulated parent has played.
pub fn showing(take state: Game) -> App { App { ..App.new(1), game: state } }

test "a pause stops time and the parent's hands" {
  var app = App.new(1)
  app.is_paused = true
  app.act(:grab)
  replay.wait(edit app, 10)
  expect app.game.ticks == 0 and app.game.phase is :standing
}

test "the next afternoon has the next seed and the same colors" {
  (seed, next) = each((4, 5), (Int.max_value(), Int.min_value()))
  var app = replay.keys(seed, "0:l↵", until: 1000, has_color: false)
  app.play_again()
  expect app.seed == next and not app.has_color and app.game.phase is :standing
}

test "a child who has made it rides out of sight, and the totals stay as they were" {
  won = teacher.play(:attentive, 1)
  var app = showing(won)
  for _ in 0..12 {
    var frame = Frame.new((39, 16))
    replay.wait(edit app, 10)
    scene.draw(edit frame, app)
  }

  expect app.speaking() == "You can let go now." and app.advice().tone is :good
  expect app.game.solo.longest == won.solo.longest and app.game.recoveries == won.recoveries
}

// Runs to the tick on which a wobble has to end.
fn App.finish_wobble(edit self, on_tick: Int) {
  replay.wait(edit self, on_tick - 1 - @game.ticks)
  expect @game.wobble.is_under_way()
  @tick()
  expect not @game.wobble.is_under_way()
}

fn App.expect_no_lesson(self) {
  expect @game.child.skills == Game.new(0).child.skills
  expect @game.child.confidence == 500 and @game.recoveries == 0
  expect @advice().text == "You touched the seat, so Robin didn't learn from that one."
}

fn App.expect_slight_right_lesson(self) {
  expect @game.child.skills.at(Situation { side: :right, depth: :slight, tempo: :steady }) == 34
  expect @game.child.confidence == 515 and @game.recoveries == 1
  expect @advice().text == "Robin saved a slight right lean at a steady speed!"
}

test "a nudge that prevents a fall is help, even within 4°" {
  expect replay.keys(159, "0:_ 15:x", until: 33).game.falls == 0
  expect replay.keys(159, "0:_ 15:x", until: 34).game.falls == 1

  var app = replay.keys(159, "0:_ 15:x", until: 18)
  expect app.game.bike.lean == 322
  app.act(:nudge(:left))
  replay.wait(edit app, 2)
  expect not app.game.wobble.is_under_way()
  replay.wait(edit app, 1)
  expect app.game.wobble.is_under_way()
  app.finish_wobble(on_tick: 23)
  app.expect_no_lesson()
  expect app.game.solo.current == 4  // The solo still starts on the tick after the nudge.
}

test "a nudge against a jolt is help, even on the jolt's own tick" {
  var app = replay.keys(509, "0:_ 15:x 24:→")
  app.finish_wobble(on_tick: 33)
  app.expect_no_lesson()
}

test "a wobble that a nudge started from dead upright is a lesson" {
  var app = replay.keys(2, "0:_ 15:x", until: 20)
  expect app.game.bike.lean == 0
  app.act(:nudge(:right))
  app.finish_wobble(on_tick: 51)
  app.expect_slight_right_lesson()
}

test "help with one jolt is forgotten at the next" {
  var app = replay.keys(142, "0:_ 15:x 18:←")
  app.finish_wobble(on_tick: 38)
  app.expect_slight_right_lesson()
}

const hard_right = Situation { side: :right, depth: :hard, tempo: :steady }

// Robin has mastered a slight right lean, and the parent presses these keys after tick 115.
fn after_mastering_slight_leans(keys: Str) -> App {
  script = "0:_ 15:x 20:→ 115:{keys}"
  skills = replay.keys(82, script, until: 105).game.child.skills
  expect skills.at(Situation { ..hard_right, depth: :slight }) == 100
    and skills.at(hard_right) == 15
  replay.keys(82, script)
}

// Returns the furthest that the bicycle leans to the right, up to this tick.
fn App.furthest_right(edit self, until: Int) -> Int {
  var furthest = 0
  while @game.ticks < until {
    @tick()
    furthest = max(furthest, @game.bike.lean)
  }

  furthest
}

test "the gentlest nudge starts no wobble once slight leans are mastered, even if 9 follows it" {
  var app = after_mastering_slight_leans(each("→", "→9"))
  expect app.furthest_right(until: 125) == 365
}

test "a nudge at 6 then starts a hard lean, which is a lesson" {
  var app = after_mastering_slight_leans("6→")
  expect app.furthest_right(until: 150) == 1554
  app.finish_wobble(on_tick: 153)
  expect app.game.child.skills.at(hard_right) == 49
}

test "a nudge at 9 ends in a fall, and the strength is still 9 once Robin is up" {
  var app = after_mastering_slight_leans("9→")
  while app.game.phase is :riding { app.tick() }
  expect app.game.ticks == 132 and app.game.falls == 1
  while app.game.phase is not :standing { app.tick() }
  expect app.game.nudge_strength == 9
}
