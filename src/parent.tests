test "the seat can be grabbed at a meter, and no further" {
  var near = Parent { gap: 1000 }, far = Parent { gap: 1001 }
  near.grab()
  far.grab()
  expect near.is_holding and not far.is_holding
}

test "a slower parent drops back, and a faster one never overtakes" {
  var parent = Parent { pace: :walk }
  for _ in 0..10 { parent.follow(250) }
  expect parent.gap == closest_gap + 1000

  parent.set_pace(:sprint)
  for _ in 0..10 { parent.follow(250) }
  expect parent.gap == closest_gap
}

test "the pace goes from standing to sprinting, and no further either way" {
  var parent = Parent.new()
  parent.slow_down()
  expect parent.pace is :stand
  for _ in 0..9 { parent.speed_up() }
  expect parent.pace is :sprint
}

test "sprinting winds the parent, who can only walk until some breath is back" {
  var parent = Parent { pace: :sprint }
  for _ in 0..76 { parent.follow(250) }
  expect parent.breath == 12 and not parent.is_winded
  parent.follow(250)
  expect parent.breath == 0 and parent.pace is :walk

  for _ in 0..60 {
    parent.speed_up()
    expect parent.pace is :walk
    parent.follow(250)
  }

  parent.speed_up()
  expect parent.pace is :jog
}

test "holding the seat takes more breath than running free" {
  var free = Parent { pace: :jog }, holding = Parent { pace: :jog, is_holding: true }
  free.follow(250)
  holding.follow(250)
  expect holding.breath < free.breath < full_breath
}

// Returns how many ticks it takes to go from this much breath to none, or to all of it.
fn ticks_to_limit(pace: Pace, breath: Breath, is_holding: Bool) -> Int {
  var parent = Parent { pace, breath, is_holding }, ticks = 0
  while ticks == 0 or 0 < parent.breath < full_breath {
    parent.follow(0)
    ticks += 1
  }

  ticks
}

test ticks_to_limit {
  :jog, 1000, false    => 1000
  :jog, 1000, true     => 334
  :run, 1000, false    => 143
  :sprint, 1000, false => 77
  :walk, 1, false      => 200
  :stand, 1, false     => 84
}

// Returns the parent after a tick at each of these paces.
fn Parent.after(self, paces: [Pace]) -> Parent {
  var parent = copy self
  for pace in paces {
    parent.set_pace(pace)
    parent.follow(260)
  }

  parent
}

test "walking and then running costs as much as jogging the same ground" {
  start = Parent { breath: 800 }
  expect start.after(List.filled(20, Pace.jog)).breath == 780
  expect start.after(List.filled(10, Pace.walk) + List.filled(10, Pace.run)).breath == 780
}

test "running with the seat held takes 9 a tick" {
  expect Parent { is_holding: true }.after(List.filled(10, Pace.run)).breath == 910
}

test "no two paces leave more breath than a steady one that covers no more ground" {
  start = Parent { breath: each(400, 995), is_holding: each(false, true) }
  (first, second, steady) = (each(Pace.all), each(Pace.all), each(Pace.all))
  for first_ticks in 0..=26 {
    mix = List.filled(first_ticks, first) + List.filled(26 - first_ticks, second)
    if mix.sum(pace => pace.speed) >= 26 * steady.speed {
      expect start.after(mix).breath <= start.after(List.filled(26, steady)).breath
    }
  }
}
