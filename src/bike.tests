// Returns how many ticks the bicycle stays up, to a limit of 100.
fn ticks_up(start: Bike, strength: Strength) -> Int {
  var bike = copy start, ticks = 0
  while ticks < 100 and not bike.has_fallen() {
    bike.advance(strength)
    ticks += 1
  }

  ticks
}

test "a leaning bicycle falls by itself, and sooner if it's slow" {
  slow = ticks_up(Bike { lean: 500, speed: 100 }, 0)
  fast = ticks_up(Bike { lean: 500, speed: 400 }, 0)
  expect slow < fast < 100
}

test "a weak rider can catch a slight lean but not a deep one" {
  expect ticks_up(Bike { lean: 800, speed: 250 }, 20) == 100
  expect ticks_up(Bike { lean: 2500, speed: 250 }, 20) < 100
}

test "left and right behave alike" (lean: Lean, roll: Roll, speed: Speed, strength: Strength) {
  var bike = Bike { lean, roll, speed }, mirrored = Bike { lean: -lean, roll: -roll, speed }
  bike.advance(strength)
  mirrored.advance(strength)
  expect mirrored == Bike { ..bike, lean: -bike.lean, roll: -bike.roll }
}

test "speed changes by a step at a time, and doesn't pass its target" {
  var bike = Bike { speed: 100 }
  bike.approach_speed(125, 15)
  expect bike.speed == 115
  bike.approach_speed(125, 15)
  expect bike.speed == 125
}
