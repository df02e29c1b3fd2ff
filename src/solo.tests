fn solo_after(ticks: [Bool]) -> Solo {
  var solo = Solo.new()
  for is_alone in ticks { solo.record(is_alone) }
  solo
}

test "one touch ends a solo, and the record stands" {
  solo = solo_after([true, true, true, false, true, true])
  expect solo.current == 2 and solo.longest == 3
}

test "the longest solo is the longest stretch that has no touch in it" (ticks: List<Bool>) {
  stretches = ticks.map(is_alone => if is_alone { "a" } else { " " }).join("")
  expect solo_after(ticks).longest == (stretches.words().map(word => word.size).max() else 0)
}
