import extra/tui { Frame }
import ./replay
import ./scene
import ./teacher

// The screen's state for a game that a simulated parent has played.
pub fn showing(take state: Game) -> App { App { ..App.new(1), game: state } }

test "a pause stops time and the parent's hands" {
  var app = App.new(1)
  app.is_paused = true
  app.act(:grab)
  replay.wait(edit app, 10)
  expect app.game.ticks == 0 and app.game.phase is :standing
}

test "the next afternoon has the next seed and the same colors" {
  (seed, next) = each((4, 5), (Int.max_value(), Int.min_value()))
  var app = replay.keys(seed, "0:l↵", until: 1000, has_color: false)
  app.play_again()
  expect app.seed == next and not app.has_color and app.game.phase is :standing
}

test "a child who has made it rides out of sight, and the totals stay as they were" {
  won = teacher.play(:attentive, 1)
  var app = showing(won)
  for _ in 0..12 {
    var frame = Frame.new((39, 16))
    replay.wait(edit app, 10)
    scene.draw(edit frame, app)
  }

  expect app.speaking() == "You can let go now." and app.advice().tone is :good
  expect app.game.solo.longest == won.solo.longest and app.game.recoveries == won.recoveries
}
