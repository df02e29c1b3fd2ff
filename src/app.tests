import extra/tui { Frame }
import ./replay { nudge_right }
import ./scene
import ./skills { Situation }
import ./teacher

// The screen's state for a game that a simulated parent has played.
pub fn showing(take state: Game) -> App { App { ..App.new(1), game: state } }

test "a pause stops time and the parent's hands" {
  var app = App.new(1)
  app.is_paused = true
  app.act(:grab)
  replay.wait(edit app, 10)
  expect app.game.ticks == 0 and app.game.phase is :standing
}

test "the next afternoon has the next seed and the same colors" {
  (seed, next) = each((4, 5), (Int.max_value(), Int.min_value()))
  var app = replay.keys(seed, "0:l↵", until: 1000, has_color: false)
  app.play_again()
  expect app.seed == next and not app.has_color and app.game.phase is :standing
}

test "a child who has made it rides out of sight, and the totals stay as they were" {
  won = teacher.play(:attentive, 1)
  var app = showing(won)
  for _ in 0..12 {
    var frame = Frame.new((39, 16))
    replay.wait(edit app, 10)
    scene.draw(edit frame, app)
  }

  expect app.speaking() == "You can let go now." and app.advice().tone is :good
  expect app.game.solo.longest == won.solo.longest and app.game.recoveries == won.recoveries
}

const hard_right = Situation { side: :right, depth: :hard, tempo: :steady }

// Robin has mastered a slight right lean, and the parent presses these keys after tick 115.
fn after_mastering_slight_leans(keys: Str) -> App {
  script = "0:_ 15:x 20:→ 115:{keys}"
  skills = replay.keys(82, script, until: 105).game.child.skills
  expect skills.at(Situation { ..hard_right, depth: :slight }) == 100
    and skills.at(hard_right) == 15
  replay.keys(82, script)
}

// Returns the furthest that the bicycle leans to the right, up to this tick.
fn App.furthest_right(edit self, until: Int) -> Int {
  var furthest = 0
  while @game.ticks < until {
    @tick()
    furthest = max(furthest, @game.bike.lean)
  }

  furthest
}

test "the gentlest nudge starts no wobble once slight leans are mastered, even if 9 follows it" {
  var app = after_mastering_slight_leans(each("→", "→9"))
  expect app.furthest_right(until: 125) == 365
}

test "a nudge at 6 then starts a hard lean, which is a lesson" {
  var app = after_mastering_slight_leans("6→")
  expect app.furthest_right(until: 150) == 1554
  replay.wait(edit app, 2)
  expect app.game.wobble.is_under_way()
  app.tick()
  expect not app.game.wobble.is_under_way() and app.game.child.skills.at(hard_right) == 49
}

test "a nudge at 9 ends in a fall, and the strength is still 9 once Robin is up" {
  var app = after_mastering_slight_leans("9→")
  while app.game.phase is :riding { app.tick() }
  expect app.game.ticks == 132 and app.game.falls == 1
  while app.game.phase is not :standing { app.tick() }
  expect app.game.nudge_strength == 9
}
