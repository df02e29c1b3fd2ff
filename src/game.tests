import ./replay { nudge_right }

fn Game.run(edit self, ticks: Int) -> List<Event> {
  var events = List<Event>()
  for _ in 0..ticks {
    if @tick() is some(event) { events.push(event) }
  }

  events
}

// A ride that the parent has just let go of at a jog, with the bicycle put at this lean.
pub fn at_lean(lean: Int) -> Game {
  var game = replay.keys(1, "0:_ 20:x", until: 21).game
  (game.bike.lean, game.bike.roll) = (lean, 0)
  game
}

// Runs to the next event, which has to come within ten seconds.
pub fn next_event(edit game: Game) -> Event {
  for _ in 0..100 {
    if game.tick() is some(event) { return event }
  }

  panic("nothing happened")
}

test "a grab at the last moment prevents a fall" {
  var game = at_lean(3399)
  game.bike.roll = 500
  _ = game.act(:grab)
  expect next_event(edit game) == :steadied and game.falls == 0
}

test "a parent who has dropped back can't touch the seat, and the solo goes on" {
  var game = at_lean(0)
  game.parent.set_pace(:stand)
  _ = game.run(3)
  expect game.act(each(Action.grab, Action.nudge(:left))) == :out_of_reach
  _ = game.tick()
  expect not game.parent.is_holding and game.solo.current == 4
}

test "a fall costs confidence and time, and then the child is ready again" {
  var game = at_lean(3000)
  expect next_event(edit game) == :fell
  expect game.child.confidence == 300 and game.falls == 1 and game.solo.current == 0

  _ = game.run(ticks_to_get_up)
  _ = game.act(:grab)
  expect game.phase is :fallen(_) and not game.parent.is_holding
  _ = game.tick()
  expect game.phase is :standing and game.bike.lean == 0
}

test "holding all the way teaches nothing but reliance" {
  var game = replay.keys(1, "0:_").game
  expect game.run(600).is_empty()
  expect game.child.skills == Child.new().skills and game.child.reliance == child.full
  expect game.solo.longest == 0
}

test "the parent can bring the bicycle to a stop, which doesn't count as riding alone" {
  var game = at_lean(0)
  for action in [Action.grab, :slow_down, :slow_down] { _ = game.act(action) }
  _ = game.run(100)
  expect game.phase is :standing and game.solo.longest == 0
  expect game.parent.breath == parent.full_breath
}

test "the afternoon ends on time, even in the middle of a ride" {
  var game = replay.keys(1, "0:_", until: afternoon_ticks - 1).game
  expect game.phase is :riding
  _ = game.run(100)
  expect game.phase is :dusk and not game.parent.is_holding and game.ticks == afternoon_ticks
}

test "a solo that dusk cuts short isn't added to the last ride" {
  var game = at_lean(0)
  game.ticks = afternoon_ticks - 3
  _ = game.run(3)
  _ = game.act(:start_last_ride)
  _ = game.tick()
  expect game.solo.current == 1 and game.solo.longest == 3
}

test "the last ride can't be called in the middle of a ride" {
  var game = at_lean(0)
  _ = game.act(each(Action.end_practice, Action.start_last_ride))
  expect game.phase is :riding
}

test "no key changes the last ride" (seed: Int, actions: List<Action>) {
  var watched = replay.keys(seed, "0:l↵").game, meddled = replay.keys(seed, "0:l↵").game
  for action in actions {
    _ = meddled.act(action)
    expect meddled.run(3) == watched.run(3)
    expect meddled.bike == watched.bike and meddled.solo.longest == watched.solo.longest
  }
}

test "a child who hasn't practiced falls on the last ride, and that ends it" {
  var game = replay.keys(1, "0:l↵").game
  _ = game.run(1000)
  expect game.phase is :over and not game.has_made_it() and game.falls == 1
}

test "a child who has mastered everything rides the whole lap" {
  var game = replay.keys(each(1..=20), "0:l↵").game
  for _ in 0..5 {
    for side in Side.all {
      for depth in skills.Depth.all {
        for tempo in skills.Tempo.all { game.child.recover_alone(Situation { side, depth, tempo }) }
      }
    }
  }

  _ = game.run(1000)
  expect game.has_made_it() and game.solo.longest > 400
}

// Returns the lean a tick later, for a bicycle that's tipping too fast for anyone to stop at once.
fn lean_after_tick(rider: Child, lean: Int, speed: Speed) -> Int {
  var game = at_lean(lean)
  (game.child, game.bike.speed, game.bike.roll) = (rider, speed, 200 * lean.sign())
  _ = game.tick()
  game.bike.lean
}

// Falls take all of the confidence, so that two of these children differ only in skill.
pub fn taught(lessons: [Situation]) -> Child {
  var rider = Child.new()
  for lesson in lessons { rider.recover_alone(lesson) }
  while rider.confidence > 0 { rider.fall() }
  rider
}

test "practice helps at its own lean and speed, less at the next ones, and nowhere else" {
  leans = [900, 1900, 2900]
  speeds = [120, 250, 400]
  (side, depth, tempo) = (each(Side.all), each(0..3), each(0..3))
  lesson = Situation { side, depth: skills.Depth.all[depth], tempo: skills.Tempo.all[tempo] }
  (novice, pupil) = (taught([]), taught([lesson, lesson, lesson]))
  for other_side in Side.all {
    for other_depth, size in leans {
      for other_tempo, speed in speeds {
        lean = other_side.sign * size
        saved =
          lean_after_tick(novice, lean, speed).abs() - lean_after_tick(pupil, lean, speed).abs()
        steps = (depth - other_depth).abs() + (tempo - other_tempo).abs()
        if other_side != side or steps > 1 {
          expect saved == 0
        } else {
          expect if steps == 0 { saved >= 10 } else { 0 < saved < 10 }
        }
      }
    }
  }
}

test "a child who was held for long goes further over to the right than to the left" {
  var game = replay.keys(1, "0:_", until: 30).game
  expect lean_after_tick(game.child, 1500, 250) == -lean_after_tick(game.child, -1500, 250)

  _ = game.run(400)
  expect lean_after_tick(game.child, 1500, 250) == -lean_after_tick(game.child, -1500, 250) + 16
}

test "the afternoon's last tick can teach or cost confidence, but dusk itself does neither" {
  var saved = at_lean(-900), fallen = at_lean(3399), midway = at_lean(-900)
  while not is_upright(saved.bike.lean + saved.bike.roll) { _ = saved.tick() }
  _ = midway.run(2)
  fallen.bike.roll = 500
  (saved.ticks, fallen.ticks, midway.ticks) = (2399, 2399, 2399)

  expect saved.tick() is :recovered(_) and saved.phase is :dusk
  expect fallen.tick() == :fell and fallen.phase is :dusk and fallen.child.confidence == 300
  expect midway.tick() is none and midway.phase is :dusk
  expect midway.child.skills == Child.new().skills
}

test "a held bicycle goes at the parent's pace" {
  var game = replay.keys(1, "0:_").game
  (pace, speed) = each((Pace.walk, 150), (Pace.jog, 260), (Pace.run, 370), (Pace.sprint, 480))
  game.parent.set_pace(pace)
  _ = game.run(30)
  expect game.bike.speed == speed and game.parent.gap == closest_gap
}

test "a child who's let go pedals at a speed that depends on the slope and on confidence" {
  (stretch, speed) = each((Stretch.lawn, 245), (Stretch.climb, 145), (Stretch.descent, 375))
  (rider, slower_by) = each((Child.new(), 0), (taught([]), 30))
  var bicycle = Bike { speed: 260 }, rng = random.new(1)
  for _ in 0..40 {
    bicycle = Bike { speed: bicycle.speed, distance: Int(stretch) * park.stretch_length }
    _ = coast(edit bicycle, rider, Calls.new(), none, edit rng)
  }

  expect bicycle.speed == speed - slower_by
}

test "after a fall, a parent who was left behind jogs over before the child gets up" {
  var game = at_lean(0)
  game.parent.set_pace(:stand)
  for _ in 0..20 { game.parent.follow(260) }
  (game.bike.lean, game.bike.roll) = (3399, 500)
  expect game.tick() == :fell and game.parent.pace is :jog

  _ = game.run(18)
  expect game.phase == :fallen(30) and not game.parent.can_reach()
  _ = game.run(31)
  expect game.phase is :fallen(_) and game.parent.can_reach()
  _ = game.tick()
  expect game.phase is :standing
}

test "a parent who was winded at a fall jogs the rest of the way once 30% is back" {
  var game = replay.keys(8, "0:_↑↑").game
  while not game.parent.is_winded { _ = game.tick() }
  _ = game.act(:let_go)
  while game.phase is :riding { _ = game.tick() }
  expect game.parent.is_winded and game.parent.pace is :walk

  while game.parent.is_winded { _ = game.tick() }
  gap = game.parent.gap
  _ = game.tick()
  expect gap > 5000 and game.parent.gap == gap - 260
}

// Presses T, and returns the confidence before and after.
fn Game.try_thumbs_up(edit self) -> (Int, Int) {
  before = @child.confidence
  _ = @act(:thumbs_up)
  (before, @child.confidence)
}

test "a thumbs-up adds a save's confidence again, and leaves breath, skill and the solo alone" {
  var game = replay.keys(2, nudge_right, until: 51).game
  var silent = replay.keys(2, nudge_right, until: 60).game
  expect game.try_thumbs_up() == (515, 530) and game.parent.breath == 919
  expect game.child.skills.at(Situation { side: :right, depth: :slight, tempo: :steady }) == 34
  _ = game.run(9)
  expect game.solo.current == 39 and silent.solo.current == 39
}

test "the chance of a thumbs-up is gone 20 ticks after the save" {
  (tick, confidence) = each((70, 530), (71, 515))
  var game = replay.keys(2, nudge_right, until: tick).game
  expect game.try_thumbs_up() == (515, confidence)
}

test "each save earns one thumbs-up, however often T is pressed" {
  presses = each(1, 3)
  var game = replay.keys(2, "0:_").game, worked_after = List<Int>()
  for tick in 1..=100 {
    _ = game.tick()
    if tick == 15 { _ = game.act(:let_go) }
    if tick == 20 { _ = game.act(:nudge(:right)) }
    for _ in 0..presses {
      (before, after) = game.try_thumbs_up()
      if after != before { worked_after.push(tick) }
    }
  }

  expect worked_after == [51, 81] and game.child.confidence == 560
}

test "the next wobble ends the chance, and its own save makes up for nothing" {
  var in_time = replay.keys(82, nudge_right, until: 88).game
  var late = replay.keys(82, nudge_right, until: 89).game
  expect in_time.try_thumbs_up() == (530, 545)
  expect late.wobble.is_under_way() and late.try_thumbs_up() == (530, 530)
  _ = late.run(16)
  expect late.try_thumbs_up() == (545, 560) and late.try_thumbs_up() == (560, 560)
}

test "the chance doesn't come back after a wobble that the parent caught" {
  var game = replay.keys(82, "{nudge_right} 89:_").game
  expect next_event(edit game) == :steadied and game.ticks < 105
  expect game.try_thumbs_up() == (530, 530)
}

test "a thumbs-up for a hard lean adds 30" {
  var game = replay.keys(82, "{nudge_right} 115:6→", until: 153).game
  expect game.try_thumbs_up() == (575, 605)
}

// A child with this much confidence has just saved a wobble that reached this lean.
fn just_saved(lean: Int, confidence: Int) -> Game {
  var game = at_lean(410)
  _ = game.wobble.watch(Sample { lean, speed: 250, is_touched: false })
  expect next_event(edit game) is :recovered(_)

  // Steps of 15 up and 200 down can reach any multiple of 5.
  while game.child.confidence != confidence {
    if game.child.confidence < confidence {
      game.child.take_pride(:slight)
    } else {
      game.child.fall()
    }
  }

  game
}

test "a thumbs-up adds 15, 30 or 45, even past half, but stops at full" {
  (lean, gain) = each((900, 15), (1900, 30), (2900, 45))
  (confidence, raised) = each((490, 490 + gain), (990, 1000), (1000, 1000))
  var game = just_saved(lean, confidence)
  expect game.try_thumbs_up() == (confidence, raised)
}

test "a thumbs-up works from far behind" {
  var game = replay.keys(2, "{nudge_right}↓↓", until: 51).game
  expect game.parent.gap == 7995 and game.try_thumbs_up() == (515, 530)
}

test "a thumbs-up works with no breath left" {
  var game = replay.keys(2, nudge_right, until: 51).game
  while not game.parent.is_winded { game.parent.follow(game.parent.pace.speed) }
  expect game.parent.breath == 0 and game.try_thumbs_up() == (515, 530)
}

test "a thumbs-up works with the seat held, but not once the bicycle has stopped" {
  var game = replay.keys(2, "{nudge_right} 51:_↓↓", until: 55).game
  var held = copy game
  expect held.parent.is_holding and held.try_thumbs_up() == (515, 530)

  _ = game.run(8)
  expect game.phase is :riding
  _ = game.tick()
  expect game.phase is :standing and game.try_thumbs_up() == (515, 515)
  _ = game.act(:grab)
  expect game.phase is :riding and game.try_thumbs_up() == (515, 515)
}

test "a wobble that was touched earns no thumbs-up" {
  var game = replay.keys(2, "{nudge_right} 30:_").game
  for tick in 31..=45 {
    expect (game.tick() is :steadied) == (tick == 33)
    expect game.act(:thumbs_up) is none and game.child.confidence == 500
  }
}

test "dusk ends the chance, even for a save on the afternoon's last tick" {
  ticks_left = each(1, 5)
  var game = replay.keys(2, nudge_right, until: 50).game
  game.ticks = afternoon_ticks - ticks_left
  _ = game.run(ticks_left)
  expect game.phase is :dusk and game.try_thumbs_up() == (515, 515)
  _ = game.act(:start_last_ride)
  expect game.try_thumbs_up() == (515, 515)
}

test "a save in the last ride earns no thumbs-up, since that would help" {
  var saves = 0
  for seed in 0..20 {
    var game = replay.keys(seed, "0:l↵").game
    while game.phase is :last_ride {
      if game.tick() is :recovered(_) { saves += 1 }
      before = copy game.child
      expect game.act(:thumbs_up) is none and game.child == before
    }
  }

  expect saves > 10
}

// After plenty of saves, the last ride has a wobble of these leans and speeds. Then comes the
// fall's own tick, which is to the right and fast.
pub fn fall_in_last_ride(rider: Child, wobble: [(Int, Speed)]) -> Game {
  var game = replay.keys(1, "0:l↵").game
  (game.child, game.recoveries) = (rider, 15)
  for (lean, speed) in wobble {
    _ = game.wobble.watch(Sample { lean, speed, is_touched: false })
  }

  game.bike = Bike { lean: 3399, roll: 500, speed: 400 }
  expect game.tick() == :fell
  game
}
