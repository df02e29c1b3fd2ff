fn Calls.run(edit self, ticks: Int, is_upright: Bool = true) {
  for _ in 0..ticks { @begin_tick(is_upright) }
}

// The child has just spent their first tick on this call.
fn heeding(call: Call) -> Calls {
  var calls = Calls.new()
  calls.hear(call)
  calls.run(11)
  calls
}

test "a call that runs out in a wobble lasts until a tick begins upright" {
  var calls = heeding(:slower)
  calls.run(150, is_upright: false)
  expect calls.aim(250) == 160 and calls.would_ignore(:slower)
  calls.run(1)
  expect calls.aim(250) == 250
}

test "the opposite call replaces the first once it's heeded, with a full time of its own" {
  var calls = heeding(:slower)
  calls.hear(:faster)
  calls.run(10)
  expect calls.aim(250) == 160
  calls.run(1)
  expect calls.aim(250) == 340 and calls == heeding(:faster)
}

test "a call can run out while the opposite one is waiting" {
  var calls = heeding(:slower)
  calls.run(95)
  calls.hear(:faster)
  calls.run(5)
  expect calls.aim(250) == 250
  calls.run(6)
  expect calls == heeding(:faster)
}
