import ./replay

fn Game.run(edit self, ticks: Int) -> List<Event> {
  var events = List<Event>()
  for _ in 0..ticks {
    if @tick() is some(event) { events.push(event) }
  }

  events
}

// A ride that the parent has just let go of at a jog, with the bicycle put at this lean.
pub fn at_lean(lean: Int) -> Game {
  var game = replay.keys(1, "0:_ 20:x", until: 21).game
  (game.bike.lean, game.bike.roll) = (lean, 0)
  game
}

// Runs to the next event, which has to come within ten seconds.
pub fn next_event(edit game: Game) -> Event {
  for _ in 0..100 {
    if game.tick() is some(event) { return event }
  }

  panic("nothing happened")
}

test "a parent who has dropped back can't touch the seat, and the solo goes on" {
  var game = at_lean(0)
  game.parent.set_pace(:stand)
  _ = game.run(3)
  expect game.act(each(Action.grab, Action.nudge(:left))) == :out_of_reach
  _ = game.tick()
  expect not game.parent.is_holding and game.solo.current == 4
}

test "a fall costs confidence and time, and then the child is ready again" {
  var game = at_lean(3000)
  expect next_event(edit game) == :fell
  expect game.child.confidence == 300 and game.falls == 1 and game.solo.current == 0

  _ = game.run(ticks_to_get_up)
  _ = game.act(:grab)
  expect game.phase is :fallen(_) and not game.parent.is_holding
  _ = game.tick()
  expect game.phase is :standing and game.bike.lean == 0
}

test "the afternoon ends on time, even in the middle of a ride" {
  var game = replay.keys(1, "0:_", until: afternoon_ticks - 1).game
  expect game.phase is :riding
  _ = game.run(100)
  expect game.phase is :dusk and not game.parent.is_holding and game.ticks == afternoon_ticks
}

test "a solo that dusk cuts short isn't added to the last ride" {
  var game = at_lean(0)
  game.ticks = afternoon_ticks - 3
  _ = game.run(3)
  _ = game.act(:start_last_ride)
  _ = game.tick()
  expect game.solo.current == 1 and game.solo.longest == 3
}

test "the last ride can't be called in the middle of a ride" {
  var game = at_lean(0)
  _ = game.act(each(Action.end_practice, Action.start_last_ride))
  expect game.phase is :riding
}

test "no key changes the last ride" (seed: Int, actions: List<Action>) {
  var watched = replay.keys(seed, "0:l↵").game, meddled = replay.keys(seed, "0:l↵").game
  for action in actions {
    _ = meddled.act(action)
    expect meddled.run(3) == watched.run(3)
    expect meddled.bike == watched.bike and meddled.solo.longest == watched.solo.longest
  }
}

test "a child who hasn't practiced falls on the last ride, and that ends it" {
  var game = replay.keys(1, "0:l↵").game
  _ = game.run(1000)
  expect game.phase is :over and not game.has_made_it() and game.falls == 1
}

test "a child who has mastered everything rides the whole lap" {
  var game = replay.keys(each(1..=20), "0:l↵").game
  for _ in 0..5 {
    for side in Side.all {
      for depth in skills.Depth.all {
        for tempo in skills.Tempo.all { game.child.recover_alone(Situation { side, depth, tempo }) }
      }
    }
  }

  _ = game.run(1000)
  expect game.has_made_it() and game.solo.longest > 400
}

// Falls take all of the confidence, so that two of these children differ only in skill.
pub fn taught(lessons: [Situation]) -> Child {
  var rider = Child.new()
  for lesson in lessons { rider.recover_alone(lesson) }
  while rider.confidence > 0 { rider.fall() }
  rider
}

test "the afternoon's last tick can teach or cost confidence, but dusk itself does neither" {
  var saved = at_lean(-900), fallen = at_lean(3399), midway = at_lean(-900)
  while not is_upright(saved.bike.lean + saved.bike.roll) { _ = saved.tick() }
  _ = midway.run(2)
  fallen.bike.roll = 500
  (saved.ticks, fallen.ticks, midway.ticks) = (2399, 2399, 2399)

  expect saved.tick() is :recovered(_) and saved.phase is :dusk
  expect fallen.tick() == :fell and fallen.phase is :dusk and fallen.child.confidence == 300
  expect midway.tick() is none and midway.phase is :dusk
  expect midway.child.skills == Child.new().skills
}

test "after a fall, a parent who was left behind jogs over before the child gets up" {
  var game = at_lean(0)
  game.parent.set_pace(:stand)
  for _ in 0..20 { game.parent.follow(260) }
  (game.bike.lean, game.bike.roll) = (3399, 500)
  expect game.tick() == :fell and game.parent.pace is :jog

  _ = game.run(18)
  expect game.phase == :fallen(30) and not game.parent.can_reach()
  _ = game.run(31)
  expect game.phase is :fallen(_) and game.parent.can_reach()
  _ = game.tick()
  expect game.phase is :standing
}

test "a parent who was winded at a fall jogs the rest of the way once 30% is back" {
  var game = replay.keys(8, "0:_↑↑").game
  while not game.parent.is_winded { _ = game.tick() }
  _ = game.act(:let_go)
  while game.phase is :riding { _ = game.tick() }
  expect game.parent.is_winded and game.parent.pace is :walk

  while game.parent.is_winded { _ = game.tick() }
  gap = game.parent.gap
  _ = game.tick()
  expect gap > 5000 and game.parent.gap == gap - 260
}

// After plenty of saves, the last ride has a wobble of these leans and speeds. Then comes the
// fall's own tick, which is to the right and fast.
pub fn fall_in_last_ride(rider: Child, wobble: [(Int, Speed)]) -> Game {
  var game = replay.keys(1, "0:l↵").game
  (game.child, game.recoveries) = (rider, 15)
  for (lean, speed) in wobble {
    _ = game.wobble.watch(Sample { lean, speed, is_touched: false })
  }

  game.bike = Bike { lean: 3399, roll: 500, speed: 400 }
  expect game.tick() == :fell
  game
}
