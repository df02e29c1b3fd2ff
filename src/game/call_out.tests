import ../advice
import ../news { News }
import ../replay

test "a call of Slower waits a second, and then gives ten seconds of lessons at a slow speed" {
  var game = replay.keys(267, "0:_ 15:x", until: 20).game
  expect game.parent.breath == 950
  _ = game.act(:call(:slower))
  expect game.parent.breath == 910

  // Calls that are made while it's waiting or being heeded change nothing.
  is_repeated = each(false, true)
  var speeds = Map<Int, Int>(), lessons = List<(Int, Situation)>()
  for tick in 21..=150 {
    if game.tick() is :recovered(lesson) { lessons.push((tick, lesson)) }
    speeds[tick] = game.bike.speed
    if is_repeated and tick <= 129 { expect game.act(:call(:slower)) is none }
    if is_repeated and tick == 25 { expect game.act(:call(:faster)) is none }
  }

  for (tick, speed) in [(30, 245), (31, 239), (45, 155), (130, 156), (131, 162)] {
    expect speeds.get(tick) == speed
  }

  slow_left = Situation { side: :left, depth: :slight, tempo: :slow }
  expect lessons == [(75, slow_left), (105, slow_left)]
  expect game.parent.breath == 780 and game.solo.current == 134 and game.child.reliance == 0
}

test "a call of Faster gives a lesson at a fast speed" {
  var game = replay.keys(15, "0:_ 15:x 20:f", until: 31).game
  expect game.bike.speed == 251
  _ = game.run(14)
  expect game.bike.speed == 335
  expect game.tick() == :recovered(Situation { side: :left, depth: :slight, tempo: :fast })
}

test "a call in a wobble isn't heeded until Robin has saved it" {
  var game = replay.keys(2, "0:_ 15:x 20:→", until: 23).game
  expect not game.wobble.is_under_way()
  _ = game.tick()
  expect game.wobble.is_under_way()
  _ = game.tick()

  var silent = copy game
  _ = game.act(:call(:faster))
  for _ in 26..=51 {
    expect game.tick() == silent.tick() and game.bike == silent.bike
  }

  expect game.child.skills.at(Situation { side: :right, depth: :slight, tempo: :steady }) == 34
  expect game.bike.speed == 245
  _ = game.tick()
  expect game.bike.speed == 251 and game.solo.current == 31
}

test "a heeded call never takes Robin under 1 m/s or over 4.5" {
  (stretch, call, confidence, speed) =
    each((Stretch.climb, Call.slower, 500, 100), (Stretch.descent, Call.faster, 1000, 450))
  var game = at_lean(0)
  while game.child.confidence < confidence { game.child.recover_alone(Situation.at(3000, 250)) }
  _ = game.act(:call(call))
  for _ in 0..60 {
    game.bike = Bike { speed: game.bike.speed, distance: Int(stretch) * park.stretch_length }
    _ = game.tick()
  }

  expect game.child.confidence == confidence and game.bike.speed == speed
}

test "a held bicycle goes at the parent's pace while the call's time runs on" {
  var game = replay.keys(1, "0:_s", until: 110).game
  expect game.bike.speed == 260 and game.calls.heeded?.ticks_left == 0
  _ = game.tick()
  expect game.calls == Calls.new()
}

test "a fall, a stop or dusk ends both a heeded call and a waiting one" {
  var game = replay.keys(1, "0:_s", until: 11).game
  game.bike.speed = 20
  _ = game.act(:call(:faster))
  expect game.calls.heeded is not none and game.calls.waiting is not none

  ending = each(Phase.fallen(30), :standing, :dusk)
  match ending {
    :standing => game.parent.set_pace(:stand)
    :dusk => game.ticks = afternoon_ticks - 1
    else => {
      _ = game.act(:let_go)
      (game.bike.lean, game.bike.roll) = (3399, 500)
    }
  }

  _ = game.tick()
  expect game.phase == ending and game.calls == Calls.new()
}

// An upright ride, on which the parent has dropped this far behind and has this much breath.
fn behind(gap: Int, breath: Int, is_winded: Bool = false) -> Game {
  var game = at_lean(0)
  edit you = game.parent
  while is_winded and not you.is_winded { you.follow(you.pace.speed) }
  while you.breath != breath { you.follow(you.pace.speed + min(gap - you.gap, 240)) }
  expect you.gap == gap and you.is_winded == is_winded
  game
}

// Makes a call that has to be refused at no cost, and returns the advice.
fn Game.refusal_of(edit self, call: Call) -> Text {
  before = copy self
  var latest = News.new()
  latest.hear(@act(:call(call)) else panic("it wasn't refused"))
  expect @parent == before.parent and @calls == before.calls
  advice.choose(latest, self).text
}

fn Game.accepts(edit self, call: Call) -> Bool {
  @act(:call(call)) is none and @calls.waiting?.call == call
}

test "a call carries for exactly 5 m, and that comes before being winded" {
  call = each(Call.all)
  var near = behind(gap: 5000, breath: 200)
  var far = behind(gap: 5001, breath: 200, is_winded: each(false, true))
  expect near.accepts(call)
  expect far.refusal_of(call) == "Robin can't hear you from here."
}

test "a call needs more than 40 breath, and a parent who isn't winded" {
  call = each(Call.all)
  (breath, is_winded) = each((40, false), (200, true))
  var able = behind(gap: 400, breath: 41), spent = behind(gap: 400, breath, is_winded)
  expect able.accepts(call) and able.parent.breath == 1
  expect spent.refusal_of(call) == "You haven't the breath to call."
}

test "a child with under 30% confidence will go slower, but not faster" {
  var wary = at_lean(0), scared = at_lean(0), spent = behind(gap: 400, breath: 40)
  wary.child.fall()
  scared.child = taught([])
  while scared.child.confidence < 299 { scared.child.ride(true) }
  expect wary.child.confidence == 300 and wary.accepts(:faster)
  expect scared.refusal_of(:faster) == "Robin is too scared to go faster."
  expect scared.accepts(:slower)

  spent.child = scared.child
  expect spent.refusal_of(:faster) == "You haven't the breath to call."
}

test "a call that would do nothing isn't refused either" {
  var game = behind(gap: 400, breath: 41)
  expect game.accepts(:slower)
  expect game.act(:call(each(Call.all))) is none and game.parent.breath == 1
}
