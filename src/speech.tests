import ./app { App, showing }
import ./game { Action, Game }
import ./replay { nudge_right }
import ./teacher

fn speech_in(seed: Int, script: Str, until: Int) -> List<(Int, Int, Text)> {
  replay.transcript(seed, script, until, app => app.speaking())
}

// Returns the tick on which each line begins.
fn cues(seed: Int, script: Str, until: Int) -> List<(Int, Text)> {
  speech_in(seed, script, until).map(((first, _, line)) => (first, line))
}

test "the child starts by asking for a promise, and then falls silent" {
  var app = replay.keys(1, "", until: 1)
  expect app.speaking() == "Promise you won't let go?"
  replay.wait(edit app, 20)
  expect app.speaking() is none
}

test "a child who's held speaks up every six seconds, and comes to cling" {
  expect speech_in(1, "0:_", until: 200) == [
    (1, 20, "Don't let go!"),
    (61, 80, "Don't let go!"),
    (121, 140, "Don't let go!"),
    (181, 200, "Never ever let go, okay?"),
  ]
}

test "two falls get different cries, and leave Robin wanting to go home or go slowly" {
  expect cues(0, "0:_x 100:_x", until: 245) == [
    (1, "Are you still holding on?"),
    (31, "You said you'd hold on!"),
    (91, "Again!"),
    (125, "Ow! My knee!"),
    (185, "Can we go home?"),
    (245, "Again!"),
  ]
  expect cues(0, "0:_x 100:_x 165:_", until: 185).last() == (185, "Not so fast!")
}

test "Robin doesn't notice a long solo" {
  expect speech_in(29, "0:_x", until: 141).last() == (121, 140, "You're really good at holding!")
}

test "Robin is proud of big saves, and at last asks me to let go" {
  heard = cues(1650, replay.right_lean_lessons, until: 582)
  expect heard.has((118, "I did it!")) and heard.has((155, "Did you see that?"))
  expect heard.has((462, "That was me!")) and heard.has((582, "You can let go now!"))
}

test "Robin answers a call for two seconds, from the tick of heeding it" {
  (seed, script, heeded_on, answer) = each(
    (267, "0:_ 15:x 20:s", 31, "Okay, slowing down!"),
    (2, "0:_ 15:x 20:→ 25:f", 52, "Okay, speeding up!"),  // A wobble holds this answer back.
  )
  var app = replay.keys(seed, script)
  while app.game.ticks < 100 {
    expect (app.speaking() == answer) == (heeded_on <= app.game.ticks < heeded_on + 20)
    app.tick()
  }
}

const saw_it = "You saw it!"

test "Robin answers a thumbs-up for two seconds, however often T repeats" {
  var app = replay.keys(2, nudge_right, until: 51)
  for age in 0..=20 {
    app.act(:thumbs_up)
    expect (app.speaking() == saw_it) == (age < 20)
    app.tick()
  }
}

test "Robin answers a thumbs-up even at full confidence" {
  var state = Game.new(1), parent = teacher.Teacher.new(:attentive), saves = 0
  while state.child.confidence < 1000 or state.recoveries == saves {
    saves = state.recoveries
    parent.step(edit state)
    expect state.is_practicing()
  }

  var app = showing(state)
  app.act(:thumbs_up)
  expect app.speaking() == saw_it and app.game.child.confidence == 1000
}

test "the answer to a call covers the answer to a thumbs-up, as it does any other cry" {
  var app = replay.keys(2, "{nudge_right} 25:f 55:t")
  expect app.game.child.confidence == 530 and app.speaking() == "Okay, speeding up!"
  replay.wait(edit app, 17)
  expect app.speaking() == saw_it
}

test "Robin doesn't blame me for keeping my hands off in the last ride" {
  app = replay.to_the_end(2, "0:l↵")
  expect app.game.bike.distance / 1000 == 26 and app.speaking() == "But I was doing it!"
  expect app.advice().text == "Not today. Robin needed more wobbles to save alone."
}

test "a fall in practice still gets the blame, even on the afternoon's last tick" {
  start = each(0, 2285)
  var app = replay.keys(2, "{start}:_x")
  while app.game.falls == 0 { app.tick() }
  expect app.game.ticks == start + 115 and app.speaking() == "You said you'd hold on!"
}

const lines_that_suit_no_hands = [
  "Whoa!",
  "Uh-oh!",
  "Wobbly!",
  "Aaah!",
  "Eek!",
  "I did it!",
  "Did you see that?",
  "That was me!",
  "I fixed it!",
  "Are you watching?",
  "Look at me! Look at me!",
  "But I was doing it!",
  "Ow! My knee!",
  "Stupid bike!",
  "Is it bleeding?",
  "Same time tomorrow?",
  "You can let go now.",
]

test "whatever happened in practice, all that Robin says in the last ride suits one with no hands" {
  var app = App.new(each(0..20))
  later_cries: List<Str> = ["Ow! My knee!", "Stupid bike!", "Is it bleeding?"]
  falls = each(0..=8)
  for fall in 0..falls {
    for action in [Action.grab, :let_go] { app.act(action) }
    while app.game.phase is :riding { app.tick() }
    expect app.speaking() == (["You said you'd hold on!"] + later_cries)[fall % 4]
    while app.game.phase is :fallen(_) { app.tick() }
  }

  app.act(:end_practice)
  replay.wait(edit app, 20)
  app.act(:start_last_ride)
  while app.ticks_since_end <= 20 {
    app.tick()
    if app.speaking() is some(line) { expect lines_that_suit_no_hands.has(line) }
    if app.game.bike.has_fallen() and app.ticks_since_end == 0 {
      expect app.speaking() == (["But I was doing it!"] + later_cries)[falls % 4]
    }
  }
}
