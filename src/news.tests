import ./app { App }
import ./replay { nudge_right }

fn advice_in(seed: Int, script: Str, until: Int) -> List<(Int, Int, Text)> {
  replay.transcript(seed, script, until, app => app.advice().text)
}

const slight_save = "Robin saved a slight right lean at a steady speed!"
const wobble_warning = "A wobble! Can Robin save it? Space grabs the seat."
const all_is_calm = "Robin is riding. Stay close."
const failed_grab = "You can't reach! Press ↑ to run faster."
const no_breath = "You haven't the breath to call."

test "the advice about a save stays for two seconds, through a jolt" {
  expect advice_in(191, "0:_ 15:x", until: 107).last_items(2)
    == [(87, 106, slight_save), (107, 107, all_is_calm)]
}

test "the advice about a save gives way on the first tick of the next wobble" {
  expect advice_in(82, "0:_ 15:x 20:→", until: 89).last_items(2)
    == [(85, 88, slight_save), (89, 89, wobble_warning)]
}

test "the advice about a save doesn't hide a wobble that I start" {
  var app = replay.keys(2, "0:_ 20:x 21:←")
  while app.game.recoveries == 0 { app.tick() }
  replay.wait(edit app, 5)
  expect app.advice().tone is :good

  app.act(:nudge(:right))
  while not app.game.wobble.is_under_way() { app.tick() }
  expect app.advice().text.starts_with("A wobble!")
}

test "the parent is told that a grab cost the lesson, for two seconds" {
  var app = replay.keys(1, "0:_ 20:x 21:← 26:_")
  while app.game.wobble.is_under_way() { app.tick() }
  replay.wait(edit app, 19)
  expect app.advice().text == "You touched the seat, so Robin didn't learn from that one."
  replay.wait(edit app, 1)
  expect not app.advice().text.contains("You touched")
}

test "the advice about a touched wobble stays for two seconds, through a jolt" {
  touched = "You touched the seat, so Robin didn't learn from that one."
  expect advice_in(58, "0:_ 15:x 31:_x", until: 60).filter(run => run.2 == touched)
    == [(40, 59, touched)]
}

test "the advice about a failed grab stays for two seconds, through a jolt" {
  expect advice_in(191, "0:_ 15:x↓↓ 87:_", until: 107).filter(run => run.2 == failed_grab)
    == [(88, 106, failed_grab)]
}

test "a failed grab is no longer reported once the seat is held" {
  app = replay.keys(1, "0:_ 20:x 21:↓↓ 24:_↑↑↑↑ 25:_")
  expect app.game.parent.is_holding
  expect app.advice().text == "You have the seat. Press X to let go."
}

test "the advice about a failed grab comes back if I drop back again, unless there was a jolt" {
  script = "0:_ 15:x↓↓ 18:_↑↑↑↑ 19:↓↓↓↓"
  out_of_reach = "Robin is out of reach. Press ↑ to run faster."
  expect advice_in(1, script, until: 38).last_items(3)
    == [(19, 19, all_is_calm), (20, 37, failed_grab), (38, 38, out_of_reach)]
  expect advice_in(10, script, until: 20).last_items(2)
    == [(19, 19, all_is_calm), (20, 20, out_of_reach)]
}

test "the advice about a save comes back when dusk cuts short a wobble that I started" {
  expect advice_in(2, "2339:_ 2354:x 2359:→ 2392:→", until: 2410).last_items(4) == [
    (2390, 2393, slight_save),
    (2394, 2399, wobble_warning),
    (2400, 2409, slight_save),
    (2410, 2410, ""),
  ]
}

test "advice that a jolt's wobble has ended doesn't come back when dusk cuts that wobble short" {
  expect advice_in(82, "2310:_ 2325:x 2330:→", until: 2400).last_items(3)
    == [(2395, 2398, slight_save), (2399, 2399, wobble_warning), (2400, 2400, "")]
}

// The parent sprints with the seat held until there's too little breath for a call, and calls.
fn refused_for_breath(seed: Int) -> App {
  var app = replay.keys(seed, "0:_↑↑")
  while not app.game.parent.is_winded { app.tick() }
  replay.wait(edit app, 20)
  app.act(:call(:slower))
  app
}

test "a refusal stays for two seconds, even through a jolt, but gives way to a wobble" {
  var jolts_outlasted = 0, wobbles = 0
  for seed in 0..100 {
    var app = refused_for_breath(seed), has_wobbled = false
    app.act(:let_go)
    for age in 0..=20 {
      has_wobbled = has_wobbled or app.game.wobble.is_under_way()
      expect (app.advice().text == no_breath) == (age < 20 and not has_wobbled)

      var ahead = copy app.game
      if ahead.tick() is :jolted and not ahead.wobble.is_under_way() and age < 19 {
        if not has_wobbled { jolts_outlasted += 1 }
      }

      app.tick()
    }

    if has_wobbled { wobbles += 1 }
  }

  expect jolts_outlasted > 10 and wobbles > 10
}

test "a refusal that went out of date doesn't come back when a call succeeds" {
  var app = replay.keys(1, "0:_")
  while app.game.parent.breath > 40 { app.tick() }
  app.act(:call(:slower))
  expect app.advice().text == no_breath

  app.act(:slow_down)
  app.tick()
  expect app.advice().text != no_breath
  app.act(:call(:slower))
  expect app.game.parent.breath == 3 and app.advice().text != no_breath
}

test "a thumbs-up leaves the advice as it was, and one that's too late gets no answer" {
  tick = each(51, 70, 71)
  var app = replay.keys(2, nudge_right, until: tick)
  var silent = replay.keys(2, nudge_right, until: tick)
  app.act(:thumbs_up)
  expect app.speaking() == if tick < 71 { some("You saw it!") } else { silent.speaking() }
  for _ in 0..2 {
    expect app.advice() == silent.advice()
    app.tick()
    silent.tick()
  }
}
