import ../replay

test "a nudge can start a wobble for the child to learn from" {
  var game = at_lean(0)
  game.rng = random.new(2)
  _ = game.act(:nudge(:right))
  expect next_event(edit game) is :recovered(Situation { side: :right, .. })
}

test "a nudge counts even on the tick of a jolt" {
  var left_alone = at_lean(0), nudged = at_lean(0)
  seed = each(0..60)
  (left_alone.rng, nudged.rng) = (random.new(seed), random.new(seed))
  _ = nudged.act(:nudge(:right))
  expect nudged.tick() == left_alone.tick()
  expect nudged.bike.lean > left_alone.bike.lean
}

test "a nudge pushes the same however often it repeats, and doesn't move a seat that's held" {
  var once = at_lean(900), repeated = at_lean(900), held = at_lean(900)
  _ = once.act(:nudge(:left))
  for _ in 0..5 { _ = repeated.act(:nudge(:left)) }
  _ = held.act(:grab)
  var held_and_nudged = copy held
  _ = held_and_nudged.act(:nudge(:left))
  _ = (once.run(2), repeated.run(2), held.run(2), held_and_nudged.run(2))
  expect repeated.bike == once.bike and held_and_nudged.bike == held.bike
}

test "each step of strength adds an eighth, so that 9 is twice as hard as 1" {
  (strength, roll) = each((1, 160), (2, 180), (5, 240), (9, 320))
  expect Nudge { side: :right, strength }.roll() == roll
  expect Nudge { side: :left, strength }.roll() == -roll
}

test "choosing a strength is free from any distance, and lasts through a stop" {
  var game = at_lean(0)
  game.parent.set_pace(:stand)
  _ = game.run(3)
  before = copy game
  expect game.act(:set_strength(7)) is none
  expect game.parent == before.parent and not game.is_touched
  expect game.act(:nudge(:left)) == :out_of_reach

  game.parent.stand_behind()
  _ = game.act(:grab)
  _ = game.run(20)
  expect game.phase is :standing and game.nudge_strength == 7
}

test "a strength can be chosen while the child is down, but not at dusk" {
  var game = at_lean(3000)
  expect next_event(edit game) == :fell
  _ = game.act(:set_strength(4))
  expect game.nudge_strength == 4

  _ = game.run(afternoon_ticks)
  _ = game.act(:set_strength(5))
  expect game.phase is :dusk and game.nudge_strength == 1
}

const hard_right = Situation { side: :right, depth: :hard, tempo: :steady }

// Robin has mastered a slight right lean, and the parent presses these keys after tick 115.
fn after_mastering_slight_leans(keys: Str) -> Game {
  script = "0:_ 15:x 20:→ 115:{keys}"
  learned = replay.keys(82, script, until: 105).game.child.skills
  expect learned.at(Situation { ..hard_right, depth: :slight }) == 100
    and learned.at(hard_right) == 15
  replay.keys(82, script).game
}

// Returns the furthest that the bicycle leans to the right, up to this tick.
fn Game.furthest_right(edit self, until: Int) -> Int {
  var furthest = 0
  while @ticks < until {
    _ = @tick()
    furthest = max(furthest, @bike.lean)
  }

  furthest
}

test "the gentlest nudge starts no wobble once slight leans are mastered, even if 9 follows it" {
  var game = after_mastering_slight_leans(each("→", "→9"))
  expect game.furthest_right(until: 125) == 365
}

test "once slight leans are mastered, a nudge at 6 starts a hard lean, which is a lesson" {
  var game = after_mastering_slight_leans("6→")
  expect game.furthest_right(until: 150) == 1554
  _ = game.run(2)
  expect game.wobble.is_under_way()
  _ = game.tick()
  expect not game.wobble.is_under_way() and game.child.skills.at(hard_right) == 49
}

test "a nudge at 9 ends in a fall, and the strength is still 9 once Robin is up" {
  var game = after_mastering_slight_leans("9→")
  while game.phase is :riding { _ = game.tick() }
  expect game.ticks == 132 and game.falls == 1
  while game.phase is not :standing { _ = game.tick() }
  expect game.nudge_strength == 9
}
