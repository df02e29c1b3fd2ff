import ./app { App }
import ./game { Action }
import ./replay { Mix, Step }

test "a long hold gets a warning" {
  var app = replay.keys(1, "0:_", until: 29)
  expect app.advice().tone is :plain
  replay.wait(edit app, 1)
  expect app.advice().text.contains("lean on you")
}

test "a grab from too far away says why it failed" {
  expect replay.keys(1, "0:_ 20:x↓↓ 23:_").advice().text.contains("can't reach")
}

test "a wobble is pointed out, along with whether it could still be a lesson" {
  var app = replay.keys(1, "0:_ 20:x 21:←", until: 26)
  expect app.advice().text == "A wobble! Can Robin save it? Space grabs the seat."
  app.act(:nudge(:right))
  replay.wait(edit app, 1)
  expect app.game.wobble.is_under_way()
  expect app.advice().text == "A wobble! You touched it, so it won't teach. Space grabs the seat."
}

test "a fall gets a warning and a cry" {
  var app = replay.keys(1, "0:_ 20:x", until: 21)
  while app.game.phase is :riding {
    app.act(:nudge(:left))
    app.tick()
  }

  expect app.advice().text.starts_with("A fall") and app.speaking() == "You said you'd hold on!"
}

test "a parent who is out of breath isn't told to run faster" {
  var app = replay.keys(8, "0:_↑↑")
  while not app.game.parent.is_winded { app.tick() }
  app.act(:let_go)
  replay.wait(edit app, 5)
  app.act(:grab)
  expect app.advice().text == "You can't reach! You're out of breath, and can only walk."
}

test "a parent who only pushed Robin further over isn't told that they saved the wobble" {
  var app = replay.keys(1, "0:_ 20:x 21:←", until: 26)
  while app.game.bike.lean < -450 { app.tick() }
  expect app.game.wobble.is_under_way()

  app.act(:nudge(:left))
  while app.game.wobble.is_under_way() { app.tick() }
  expect app.game.phase is :riding and app.game.recoveries == 0
  expect app.advice().text == "You touched the seat, so Robin didn't learn from that one."
}

// Watches a game of random keys, to check each sentence of advice against what's really happening.
// It notes the tick on which each kind of wobble last ended.
type Onlooker {
  app: App,
  now: Int = 0,
  saved_alone_at: Int? = none,
  helped_at: Int? = none,
  // When a call last came to nothing.
  unheard_at: Int? = none,
}

fn Onlooker.see(edit self, app: App, step: Step) {
  (before, after) = (@app.game, app.game)
  if step is :pressed(:call(_)) and after.calls == before.calls { @unheard_at = @now }
  if step is :ticked { @now += 1 }
  if after.recoveries > before.recoveries { @saved_alone_at = @now }
  if before.wobble.is_under_way() and not after.wobble.is_under_way() {
    if before.is_touched or before.wobble.was_helped() { @helped_at = @now }
  }

  @app = app
}

// A wobble or a refusal is news for two seconds, or until there's another wobble to watch.
fn Onlooker.is_news(self, ended_at: Int?) -> Bool {
  ended_at is some(tick) and @now - tick < 20 and not @app.game.wobble.is_under_way()
}

// A sentence that isn't listed here counts as false.
fn Onlooker.is_true(self, sentence: Str) -> Bool {
  state = @app.game
  (you, is_riding) = (state.parent, state.phase is :riding)
  is_wobbling = state.bike.lean.abs() > 400
  is_refused = is_riding and @is_news(@unheard_at)
  if sentence.starts_with("Robin saved a") { return @is_news(@saved_alone_at) }
  match sentence {
    "You touched the seat, so Robin didn't learn from that one" => @is_news(@helped_at)
    "You can't reach" | "Robin is out of reach" => is_riding and you.gap > 1000
    "Robin can't hear you from here" => is_refused and you.gap > 5000
    "You haven't the breath to call" => is_refused and (you.is_winded or you.breath <= 40)
    "Robin is too scared to go faster" => is_refused and state.child.confidence < 300
    "Press ↑ to run faster" => @would_change_parent(:speed_up)
    "Keep running" => you.pace is :sprint
    "You're out of breath, and can only walk" => you.is_winded
    "You're getting your breath back" => you.pace is :stand and you.breath < 1000
    "Press Space to push off" | "Press Space to take the seat and push off" =>
      state.phase is :standing
    "You have the seat" => you.is_holding
    "Robin is learning to lean on you" => you.is_holding and state.child.held_ticks >= 30
    "Press X to let go" => @would_change_parent(:let_go)
    "Space grabs the seat" => @would_change_parent(:grab)
    "A wobble" => is_riding and is_wobbling
    "Can Robin save it" => is_wobbling and not state.wobble.was_helped()
    "You touched it, so it won't teach" => is_wobbling and state.wobble.was_helped()
    "Robin is riding" | "Stay close" => is_riding and you.gap <= 1000 and not is_wobbling
    "A fall, and Robin's confidence has taken a knock" => state.phase is :fallen(_)
    "Hands in your pockets" | "It's all up to Robin now" => state.phase is :last_ride
    else => false
  }
}

fn Onlooker.would_change_parent(self, action: Action) -> Bool {
  var tried = copy @app.game
  _ = tried.act(action)
  tried.parent != @app.game.parent
}

fn Onlooker.expect_true_advice(self) {
  sentences = @app.advice().text.split_in(ascii_set(".!?")).map(sentence => sentence.trim())
  expect sentences.filter(sentence => not sentence.is_empty() and not @is_true(sentence)) == []
}

test "the advice is true after every key and every tick of an afternoon of random keys" {
  seed = each(0..60)
  var onlooker = Onlooker { app: App.new(seed) }
  replay.at_random(seed, each(Mix.all), (app, step) => {
    onlooker.see(app, step)
    if app.game.phase is not :over { onlooker.expect_true_advice() }
  })
}
