import ../replay

test "a grab at the last moment prevents a fall" {
  var game = at_lean(3399)
  game.bike.roll = 500
  _ = game.act(:grab)
  expect next_event(edit game) == :steadied and game.falls == 0
}

test "holding all the way teaches nothing but reliance" {
  var game = replay.keys(1, "0:_").game
  expect game.run(600).is_empty()
  expect game.child.skills == Child.new().skills and game.child.reliance == child.full
  expect game.solo.longest == 0
}

test "the parent can bring the bicycle to a stop, which doesn't count as riding alone" {
  var game = at_lean(0)
  for action in [Action.grab, :slow_down, :slow_down] { _ = game.act(action) }
  _ = game.run(100)
  expect game.phase is :standing and game.solo.longest == 0
  expect game.parent.breath == parent.full_breath
}

// Returns the lean a tick later, for a bicycle that's tipping too fast for anyone to stop at once.
fn lean_after_tick(rider: Child, lean: Int, speed: Speed) -> Int {
  var game = at_lean(lean)
  (game.child, game.bike.speed, game.bike.roll) = (rider, speed, 200 * lean.sign())
  _ = game.tick()
  game.bike.lean
}

test "practice helps at its own lean and speed, less at the next ones, and nowhere else" {
  leans = [900, 1900, 2900]
  speeds = [120, 250, 400]
  (side, depth, tempo) = (each(Side.all), each(0..3), each(0..3))
  lesson = Situation { side, depth: skills.Depth.all[depth], tempo: skills.Tempo.all[tempo] }
  (novice, pupil) = (taught([]), taught([lesson, lesson, lesson]))
  for other_side in Side.all {
    for other_depth, size in leans {
      for other_tempo, speed in speeds {
        lean = other_side.sign * size
        saved =
          lean_after_tick(novice, lean, speed).abs() - lean_after_tick(pupil, lean, speed).abs()
        steps = (depth - other_depth).abs() + (tempo - other_tempo).abs()
        if other_side != side or steps > 1 {
          expect saved == 0
        } else {
          expect if steps == 0 { saved >= 10 } else { 0 < saved < 10 }
        }
      }
    }
  }
}

test "a child who was held for long goes further over to the right than to the left" {
  var game = replay.keys(1, "0:_", until: 30).game
  expect lean_after_tick(game.child, 1500, 250) == -lean_after_tick(game.child, -1500, 250)

  _ = game.run(400)
  expect lean_after_tick(game.child, 1500, 250) == -lean_after_tick(game.child, -1500, 250) + 16
}

test "a held bicycle goes at the parent's pace" {
  var game = replay.keys(1, "0:_").game
  (pace, speed) = each((Pace.walk, 150), (Pace.jog, 260), (Pace.run, 370), (Pace.sprint, 480))
  game.parent.set_pace(pace)
  _ = game.run(30)
  expect game.bike.speed == speed and game.parent.gap == parent.closest_gap
}

test "a child who's let go pedals at a speed that depends on the slope and on confidence" {
  (stretch, speed) = each((Stretch.lawn, 245), (Stretch.climb, 145), (Stretch.descent, 375))
  (rider, slower_by) = each((Child.new(), 0), (taught([]), 30))
  var bicycle = Bike { speed: 260 }, rng = random.new(1)
  for _ in 0..40 {
    bicycle = Bike { speed: bicycle.speed, distance: Int(stretch) * park.stretch_length }
    _ = coast(edit bicycle, rider, Calls.new(), none, edit rng)
  }

  expect bicycle.speed == speed - slower_by
}
