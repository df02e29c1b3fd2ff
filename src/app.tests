import extra/tui { Frame }
import ./replay { nudge_right }
import ./scene
import ./skills { Situation }
import ./teacher

// The screen's state for a game that a simulated parent has played.
pub fn showing(take state: Game) -> App { App { ..App.new(1), game: state } }

test "a long hold gets a warning" {
  var app = replay.keys(1, "0:_", until: 29)
  expect app.advice().tone is :plain
  replay.wait(edit app, 1)
  expect app.advice().text.contains("lean on you")
}

test "a grab from too far away says why it failed" {
  expect replay.keys(1, "0:_ 20:x↓↓ 23:_").advice().text.contains("can't reach")
}

test "a pause stops time and the parent's hands" {
  var app = App.new(1)
  app.is_paused = true
  app.act(:grab)
  replay.wait(edit app, 10)
  expect app.game.ticks == 0 and app.game.phase is :standing
}

test "the next afternoon has the next seed and the same colors" {
  (seed, next) = each((4, 5), (Int.max_value(), Int.min_value()))
  var app = replay.keys(seed, "0:l↵", until: 1000, has_color: false)
  app.play_again()
  expect app.seed == next and not app.has_color and app.game.phase is :standing
}

test "a wobble is pointed out, along with whether it could still be a lesson" {
  var app = replay.keys(1, "0:_ 20:x 21:←", until: 26)
  expect app.advice().text == "A wobble! Can Robin save it? Space grabs the seat."
  app.act(:nudge(:right))
  replay.wait(edit app, 1)
  expect app.game.wobble.is_under_way()
  expect app.advice().text == "A wobble! You touched it, so it won't teach. Space grabs the seat."
}

test "the parent is told that a grab cost the lesson, for two seconds" {
  var app = replay.keys(1, "0:_ 20:x 21:← 26:_")
  while app.game.wobble.is_under_way() { app.tick() }
  replay.wait(edit app, 19)
  expect app.advice().text == "You touched the seat, so Robin didn't learn from that one."
  replay.wait(edit app, 1)
  expect not app.advice().text.contains("You touched")
}

test "a fall gets a warning and a cry" {
  var app = replay.keys(1, "0:_ 20:x", until: 21)
  while app.game.phase is :riding {
    app.act(:nudge(:left))
    app.tick()
  }

  expect app.advice().text.starts_with("A fall") and app.speaking() == "You said you'd hold on!"
}

test "a child who has made it rides out of sight, and the totals stay as they were" {
  won = teacher.play(:attentive, 1)
  var app = showing(won)
  for _ in 0..12 {
    var frame = Frame.new((39, 16))
    replay.wait(edit app, 10)
    scene.draw(edit frame, app)
  }

  expect app.speaking() == "You can let go now." and app.advice().tone is :good
  expect app.game.solo.longest == won.solo.longest and app.game.recoveries == won.recoveries
}

test "a failed grab is no longer reported once the seat is held" {
  app = replay.keys(1, "0:_ 20:x 21:↓↓ 24:_↑↑↑↑ 25:_")
  expect app.game.parent.is_holding
  expect app.advice().text == "You have the seat. Press X to let go."
}

test "a parent who is out of breath isn't told to run faster" {
  var app = replay.keys(8, "0:_↑↑")
  while not app.game.parent.is_winded { app.tick() }
  app.act(:let_go)
  replay.wait(edit app, 5)
  app.act(:grab)
  expect app.advice().text == "You can't reach! You're out of breath, and can only walk."
}

test "praise for one wobble doesn't hide the next" {
  var app = replay.keys(2, "0:_ 20:x 21:←")
  while app.game.recoveries == 0 { app.tick() }
  replay.wait(edit app, 5)
  expect app.advice().tone is :good

  app.act(:nudge(:right))
  while not app.game.wobble.is_under_way() { app.tick() }
  expect app.advice().text.starts_with("A wobble!")
}

test "a parent who only pushed Robin further over isn't told that they saved the wobble" {
  var app = replay.keys(1, "0:_ 20:x 21:←", until: 26)
  while app.game.bike.lean < -450 { app.tick() }
  expect app.game.wobble.is_under_way()

  app.act(:nudge(:left))
  while app.game.wobble.is_under_way() { app.tick() }
  expect app.game.phase is :riding and app.game.recoveries == 0
  expect app.advice().text == "You touched the seat, so Robin didn't learn from that one."
}

// Runs to the tick on which a wobble has to end.
fn App.finish_wobble(edit self, on_tick: Int) {
  replay.wait(edit self, on_tick - 1 - @game.ticks)
  expect @game.wobble.is_under_way()
  @tick()
  expect not @game.wobble.is_under_way()
}

fn App.expect_no_lesson(self) {
  expect @game.child.skills == Game.new(0).child.skills
  expect @game.child.confidence == 500 and @game.recoveries == 0
  expect @advice().text == "You touched the seat, so Robin didn't learn from that one."
}

fn App.expect_slight_right_lesson(self) {
  expect @game.child.skills.at(Situation { side: :right, depth: :slight, tempo: :steady }) == 34
  expect @game.child.confidence == 515 and @game.recoveries == 1
  expect @advice().text == "Robin saved a slight right lean at a steady speed!"
}

test "a nudge that prevents a fall is help, even within 4°" {
  expect replay.keys(159, "0:_ 15:x", until: 33).game.falls == 0
  expect replay.keys(159, "0:_ 15:x", until: 34).game.falls == 1

  var app = replay.keys(159, "0:_ 15:x", until: 18)
  expect app.game.bike.lean == 322
  app.act(:nudge(:left))
  replay.wait(edit app, 2)
  expect not app.game.wobble.is_under_way()
  replay.wait(edit app, 1)
  expect app.game.wobble.is_under_way()
  app.finish_wobble(on_tick: 23)
  app.expect_no_lesson()
  expect app.game.solo.current == 4  // The solo still starts on the tick after the nudge.
}

test "a nudge against a jolt is help, even on the jolt's own tick" {
  var app = replay.keys(509, "0:_ 15:x 24:→")
  app.finish_wobble(on_tick: 33)
  app.expect_no_lesson()
}

test "a wobble that a nudge started from dead upright is a lesson" {
  var app = replay.keys(2, "0:_ 15:x", until: 20)
  expect app.game.bike.lean == 0
  app.act(:nudge(:right))
  app.finish_wobble(on_tick: 51)
  app.expect_slight_right_lesson()
}

test "help with one jolt is forgotten at the next" {
  var app = replay.keys(142, "0:_ 15:x 18:←")
  app.finish_wobble(on_tick: 38)
  app.expect_slight_right_lesson()
}

const hard_right = Situation { side: :right, depth: :hard, tempo: :steady }

// Robin has mastered a slight right lean, and the parent presses these keys after tick 115.
fn after_mastering_slight_leans(keys: Str) -> App {
  script = "0:_ 15:x 20:→ 115:{keys}"
  skills = replay.keys(82, script, until: 105).game.child.skills
  expect skills.at(Situation { ..hard_right, depth: :slight }) == 100
    and skills.at(hard_right) == 15
  replay.keys(82, script)
}

// Returns the furthest that the bicycle leans to the right, up to this tick.
fn App.furthest_right(edit self, until: Int) -> Int {
  var furthest = 0
  while @game.ticks < until {
    @tick()
    furthest = max(furthest, @game.bike.lean)
  }

  furthest
}

test "the gentlest nudge starts no wobble once slight leans are mastered, even if 9 follows it" {
  var app = after_mastering_slight_leans(each("→", "→9"))
  expect app.furthest_right(until: 125) == 365
}

test "a nudge at 6 then starts a hard lean, which is a lesson" {
  var app = after_mastering_slight_leans("6→")
  expect app.furthest_right(until: 150) == 1554
  app.finish_wobble(on_tick: 153)
  expect app.game.child.skills.at(hard_right) == 49
}

test "a nudge at 9 ends in a fall, and the strength is still 9 once Robin is up" {
  var app = after_mastering_slight_leans("9→")
  while app.game.phase is :riding { app.tick() }
  expect app.game.ticks == 132 and app.game.falls == 1
  while app.game.phase is not :standing { app.tick() }
  expect app.game.nudge_strength == 9
}

const no_breath = "You haven't the breath to call."

// The parent sprints with the seat held until there's too little breath for a call, and calls.
fn refused_for_breath(seed: Int) -> App {
  var app = replay.keys(seed, "0:_↑↑")
  while not app.game.parent.is_winded { app.tick() }
  replay.wait(edit app, 20)
  app.act(:call(:slower))
  app
}

test "a refusal stays for two seconds, even through a jolt, but gives way to a wobble" {
  var jolts_outlasted = 0, wobbles = 0
  for seed in 0..100 {
    var app = refused_for_breath(seed), has_wobbled = false
    app.act(:let_go)
    for age in 0..=20 {
      has_wobbled = has_wobbled or app.game.wobble.is_under_way()
      expect (app.advice().text == no_breath) == (age < 20 and not has_wobbled)

      var ahead = copy app.game
      if ahead.tick() is :jolted and not ahead.wobble.is_under_way() and age < 19 {
        if not has_wobbled { jolts_outlasted += 1 }
      }

      app.tick()
    }

    if has_wobbled { wobbles += 1 }
  }

  expect jolts_outlasted > 10 and wobbles > 10
}

test "a refusal that went out of date doesn't come back when a call succeeds" {
  var app = replay.keys(1, "0:_")
  while app.game.parent.breath > 40 { app.tick() }
  app.act(:call(:slower))
  expect app.advice().text == no_breath

  app.act(:slow_down)
  app.tick()
  expect app.advice().text != no_breath
  app.act(:call(:slower))
  expect app.game.parent.breath == 3 and app.advice().text != no_breath
}

fn advice_in(seed: Int, script: Str, until: Int) -> List<(Int, Int, Text)> {
  replay.transcript(seed, script, until, app => app.advice().text)
}

const slight_save = "Robin saved a slight right lean at a steady speed!"
const wobble_warning = "A wobble! Can Robin save it? Space grabs the seat."
const all_is_calm = "Robin is riding. Stay close."
const failed_grab = "You can't reach! Press ↑ to run faster."

test "the advice about a save stays for two seconds, through a jolt" {
  expect advice_in(191, "0:_ 15:x", until: 107).last_items(2)
    == [(87, 106, slight_save), (107, 107, all_is_calm)]
}

test "the advice about a save gives way on the first tick of the next wobble" {
  expect advice_in(82, "0:_ 15:x 20:→", until: 89).last_items(2)
    == [(85, 88, slight_save), (89, 89, wobble_warning)]
}

test "the advice about a touched wobble stays for two seconds, through a jolt" {
  touched = "You touched the seat, so Robin didn't learn from that one."
  expect advice_in(58, "0:_ 15:x 31:_x", until: 60).filter(run => run.2 == touched)
    == [(40, 59, touched)]
}

test "the advice about a failed grab stays for two seconds, through a jolt" {
  expect advice_in(191, "0:_ 15:x↓↓ 87:_", until: 107).filter(run => run.2 == failed_grab)
    == [(88, 106, failed_grab)]
}

test "advice that a jolt's wobble has ended doesn't come back when dusk cuts that wobble short" {
  expect advice_in(82, "2310:_ 2325:x 2330:→", until: 2400).last_items(3)
    == [(2395, 2398, slight_save), (2399, 2399, wobble_warning), (2400, 2400, "")]
}
