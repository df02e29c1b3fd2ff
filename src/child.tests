const hard_left = Situation { side: :left, depth: :hard, tempo: :steady }

fn held_for(ticks: Int) -> Child {
  var child = Child.new()
  for _ in 0..ticks { child.ride(true) }
  child
}

test "a recovery makes the child steer harder on that side, but not on the other" {
  hard_right = Situation { ..hard_left, side: :right }
  var child = Child { confidence: full }
  before = child.strength(hard_left)
  child.recover_alone(hard_left)
  expect child.strength(hard_left) > before and child.strength(hard_right) == before
}

test "a short hold does no harm, but a long one makes the child sag and stop trying" {
  expect held_for(30).reliance == 0
  child = held_for(300)
  expect child.reliance == 810 and child.sag() > 0
  expect child.strength(hard_left) < Child.new().strength(hard_left)
}

test "letting go for an instant doesn't fool the child" {
  var child = Child.new()
  for tick in 0..300 { child.ride(tick % 20 != 0) }
  expect child.reliance > 700
}

test "recoveries wear reliance off" {
  var child = held_for(40)
  child.recover_alone(hard_left)
  expect child.reliance == 15
}

test "a fall makes the child slower and stiffer, until a rest restores them" {
  var child = Child.new()
  child.fall()
  expect child.confidence == 300
  expect child.strength(hard_left) < Child.new().strength(hard_left)
  expect child.cruising_speed() < Child.new().cruising_speed()

  for _ in 0..1000 { child.rest() }
  expect child == Child.new()
}

test "any child can steer and pedal" (child: Child, situation: Situation) {
  expect child.strength(situation) > 0 and child.cruising_speed() > 0
}

test "however long the hold, six seconds without it bring back all of the grace" {
  var child = held_for(300)
  for _ in 0..60 { child.ride(false) }
  for _ in 0..30 { child.ride(true) }
  expect child.reliance == held_for(300).reliance
}

test "a deeper recovery gives more confidence" {
  (depth, confidence) = each((Depth.slight, 515), (Depth.hard, 530), (Depth.deep, 545))
  var child = Child.new()
  child.recover_alone(Situation { ..hard_left, depth })
  expect child.confidence == confidence
}
