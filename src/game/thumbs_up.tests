import ../replay { nudge_right }

// Presses T, and returns the confidence before and after.
fn Game.try_thumbs_up(edit self) -> (Int, Int) {
  before = @child.confidence
  _ = @act(:thumbs_up)
  (before, @child.confidence)
}

test "a thumbs-up adds a save's confidence again, and leaves breath, skill and the solo alone" {
  var game = replay.keys(2, nudge_right, until: 51).game
  var silent = replay.keys(2, nudge_right, until: 60).game
  expect game.try_thumbs_up() == (515, 530) and game.parent.breath == 919
  expect game.child.skills.at(Situation { side: :right, depth: :slight, tempo: :steady }) == 34
  _ = game.run(9)
  expect game.solo.current == 39 and silent.solo.current == 39
}

test "the chance of a thumbs-up is gone 20 ticks after the save" {
  (tick, confidence) = each((70, 530), (71, 515))
  var game = replay.keys(2, nudge_right, until: tick).game
  expect game.try_thumbs_up() == (515, confidence)
}

test "each save earns one thumbs-up, however often T is pressed" {
  presses = each(1, 3)
  var game = replay.keys(2, "0:_").game, worked_after = List<Int>()
  for tick in 1..=100 {
    _ = game.tick()
    if tick == 15 { _ = game.act(:let_go) }
    if tick == 20 { _ = game.act(:nudge(:right)) }
    for _ in 0..presses {
      (before, after) = game.try_thumbs_up()
      if after != before { worked_after.push(tick) }
    }
  }

  expect worked_after == [51, 81] and game.child.confidence == 560
}

test "the next wobble ends the chance of a thumbs-up, and its own save makes up for nothing" {
  var in_time = replay.keys(82, nudge_right, until: 88).game
  var late = replay.keys(82, nudge_right, until: 89).game
  expect in_time.try_thumbs_up() == (530, 545)
  expect late.wobble.is_under_way() and late.try_thumbs_up() == (530, 530)
  _ = late.run(16)
  expect late.try_thumbs_up() == (545, 560) and late.try_thumbs_up() == (560, 560)
}

test "the chance of a thumbs-up doesn't come back after a wobble that the parent caught" {
  var game = replay.keys(82, "{nudge_right} 89:_").game
  expect next_event(edit game) == :steadied and game.ticks < 105
  expect game.try_thumbs_up() == (530, 530)
}

test "a thumbs-up for a hard lean adds 30" {
  var game = replay.keys(82, "{nudge_right} 115:6→", until: 153).game
  expect game.try_thumbs_up() == (575, 605)
}

// A child with this much confidence has just saved a wobble that reached this lean.
fn just_saved(lean: Int, confidence: Int) -> Game {
  var game = at_lean(410)
  _ = game.wobble.watch(Sample { lean, speed: 250, is_touched: false })
  expect next_event(edit game) is :recovered(_)

  // Steps of 15 up and 200 down can reach any multiple of 5.
  while game.child.confidence != confidence {
    if game.child.confidence < confidence {
      game.child.take_pride(:slight)
    } else {
      game.child.fall()
    }
  }

  game
}

test "a thumbs-up adds 15, 30 or 45, even past half, but stops at full" {
  (lean, gain) = each((900, 15), (1900, 30), (2900, 45))
  (confidence, raised) = each((490, 490 + gain), (990, 1000), (1000, 1000))
  var game = just_saved(lean, confidence)
  expect game.try_thumbs_up() == (confidence, raised)
}

test "a thumbs-up works from far behind" {
  var game = replay.keys(2, "{nudge_right}↓↓", until: 51).game
  expect game.parent.gap == 7995 and game.try_thumbs_up() == (515, 530)
}

test "a thumbs-up works with no breath left" {
  var game = replay.keys(2, nudge_right, until: 51).game
  while not game.parent.is_winded { game.parent.follow(game.parent.pace.speed) }
  expect game.parent.breath == 0 and game.try_thumbs_up() == (515, 530)
}

test "a thumbs-up works with the seat held, but not once the bicycle has stopped" {
  var game = replay.keys(2, "{nudge_right} 51:_↓↓", until: 55).game
  var held = copy game
  expect held.parent.is_holding and held.try_thumbs_up() == (515, 530)

  _ = game.run(8)
  expect game.phase is :riding
  _ = game.tick()
  expect game.phase is :standing and game.try_thumbs_up() == (515, 515)
  _ = game.act(:grab)
  expect game.phase is :riding and game.try_thumbs_up() == (515, 515)
}

test "a wobble that was touched earns no thumbs-up" {
  var game = replay.keys(2, "{nudge_right} 30:_").game
  for tick in 31..=45 {
    expect (game.tick() is :steadied) == (tick == 33)
    expect game.act(:thumbs_up) is none and game.child.confidence == 500
  }
}

test "dusk ends the chance of a thumbs-up, even for a save on the afternoon's last tick" {
  ticks_left = each(1, 5)
  var game = replay.keys(2, nudge_right, until: 50).game
  game.ticks = afternoon_ticks - ticks_left
  _ = game.run(ticks_left)
  expect game.phase is :dusk and game.try_thumbs_up() == (515, 515)
  _ = game.act(:start_last_ride)
  expect game.try_thumbs_up() == (515, 515)
}

test "a save in the last ride earns no thumbs-up, since that would help" {
  var saves = 0
  for seed in 0..20 {
    var game = replay.keys(seed, "0:l↵").game
    while game.phase is :last_ride {
      if game.tick() is :recovered(_) { saves += 1 }
      before = copy game.child
      expect game.act(:thumbs_up) is none and game.child == before
    }
  }

  expect saves > 10
}
