import extra/tui { Frame }
import ./scene
import ./teacher

fn App.run(edit self, ticks: Int) {
  for _ in 0..ticks { @tick() }
}

test "the child starts by asking for a promise, and then falls silent" {
  var app = App.new(1)
  app.run(1)
  expect app.speaking() == "Promise you won't let go?"
  app.run(speech_ticks)
  expect app.speaking() is none
}

test "a long hold gets a warning" {
  var app = App.new(1)
  app.act(:grab)
  app.run(29)
  expect app.advice().tone is :plain
  app.run(1)
  expect app.advice().text.contains("lean on you")
}

test "a grab from too far away says why it failed" {
  var app = App.new(1)
  app.act(:grab)
  app.run(20)
  for action in [Action.let_go, :slow_down, :slow_down] { app.act(action) }
  app.run(3)
  app.act(:grab)
  expect app.advice().text.contains("can't reach")
}

test "a pause stops time and the parent's hands" {
  var app = App.new(1)
  app.is_paused = true
  app.act(:grab)
  app.run(10)
  expect app.game.ticks == 0 and app.game.phase is :standing
}

test "the next afternoon has the next seed and the same colors" {
  (seed, next) = each((4, 5), (Int.max_value(), Int.min_value()))
  var app = App.new(seed, has_color: false)
  for action in [Action.end_practice, :start_last_ride] { app.act(action) }
  app.run(1000)
  app.play_again()
  expect app.seed == next and not app.has_color and app.game.phase is :standing
}

// The parent has just let go at a jog.
fn released(seed: Int = 1) -> App {
  var app = App.new(seed)
  app.act(:grab)
  app.run(20)
  app.act(:let_go)
  app.run(1)
  app
}

test "a wobble is pointed out while it could still be a lesson" {
  var app = released()
  app.act(:nudge(:left))
  app.run(5)
  expect app.advice().text.starts_with("A wobble!")
  app.act(:nudge(:right))
  app.run(1)
  expect app.game.wobble.is_under_way() and app.advice().text == "Robin is riding. Stay close."
}

test "the parent is told that a grab cost the lesson, for two seconds" {
  var app = released()
  app.act(:nudge(:left))
  app.run(5)
  app.act(:grab)
  while app.game.wobble.is_under_way() { app.tick() }
  app.run(19)
  expect app.advice().text == "You touched the seat, so Robin didn't learn from that one."
  app.run(1)
  expect not app.advice().text.contains("You touched")
}

test "a fall gets a warning and a cry" {
  var app = released()
  while app.game.phase is :riding {
    app.act(:nudge(:left))
    app.tick()
  }

  expect app.advice().text.starts_with("A fall") and app.speaking() == "You said you'd hold on!"
}

test "a child who has made it rides out of sight, and the totals stay as they were" {
  won = teacher.play(:attentive, 1)
  var app = App { ..App.new(1), game: won }
  for _ in 0..12 {
    var frame = Frame.new((39, 16))
    app.run(10)
    scene.draw(edit frame, app)
  }

  expect app.speaking() == "You can let go now." and app.advice().tone is :good
  expect app.game.solo.longest == won.solo.longest and app.game.recoveries == won.recoveries
}

test "a failed grab is no longer reported once the seat is held" {
  var app = released()
  for _ in 0..2 { app.act(:slow_down) }
  app.run(3)
  app.act(:grab)
  for _ in 0..4 { app.act(:speed_up) }
  app.run(1)
  app.act(:grab)
  expect app.game.parent.is_holding
  expect app.advice().text == "You have the seat. Press X to let go."
}

test "a parent who is out of breath isn't told to run faster" {
  var app = App.new(8)
  for action in [Action.grab, :speed_up, :speed_up] { app.act(action) }
  while not app.game.parent.is_winded { app.tick() }
  app.act(:let_go)
  app.run(5)
  app.act(:grab)
  expect app.advice().text == "You can't reach! You're out of breath, and can only walk."
}

test "praise for one wobble doesn't hide the next" {
  var app = released(seed: 2)
  app.act(:nudge(:left))
  while app.game.recoveries == 0 { app.tick() }
  app.run(5)
  expect app.advice().tone is :good

  app.act(:nudge(:right))
  while not app.game.wobble.is_under_way() { app.tick() }
  expect app.advice().text.starts_with("A wobble!")
}

test "a parent who only pushed Robin further over isn't told that they saved the wobble" {
  var app = released()
  app.act(:nudge(:left))
  app.run(5)
  while app.game.bike.lean < -450 { app.tick() }
  expect app.game.wobble.is_under_way()

  app.act(:nudge(:left))
  while app.game.wobble.is_under_way() { app.tick() }
  expect app.game.phase is :riding and app.game.recoveries == 0
  expect app.advice().text == "You touched the seat, so Robin didn't learn from that one."
}
