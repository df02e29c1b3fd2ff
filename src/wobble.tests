// Returns the lessons in a ride with these leans, which is touched on at most one tick.
fn lessons(leans: [Lean], touched_at: Int? = none) -> List<Situation> {
  var wobble = Wobble.new(), found = List<Situation>()
  for tick, lean in leans {
    sample = Sample { lean, speed: 250, is_touched: touched_at == tick }
    if wobble.watch(sample) is some(lesson) { found.push(lesson) }
  }

  found
}

const hard_left = Situation { side: :left, depth: :hard, tempo: :steady }

test "a wobble that's left alone teaches its worst lean" {
  expect lessons([0, -600, -1500, -900, -400]) == [hard_left]
}

test "a touch at any point in a wobble spoils it" {
  expect lessons([0, -600, -1500, -900, -400], each(1..=4)).is_empty()
}

test "a touch before a wobble, or during an earlier one, doesn't spoil it" {
  expect lessons([0, -1500, 0], 0) == [hard_left]
  expect lessons([600, 0, -1500, 0], 0) == [hard_left]
}

test "riding upright teaches nothing, and nor does a wobble that never ends" {
  expect lessons([0, 400, -400, 0]).is_empty()
  expect lessons([0, 1000, 2000, 3400]).is_empty()
}
