fn jolts(stretch: Stretch) -> List<Roll> {
  var rng = random.new(1), found = List<Roll>()
  for _ in 0..6000 {
    if stretch.jolt(edit rng) is some(roll) { found.push(roll) }
  }

  found
}

test "the path loops back to the lawn" {
  expect Stretch.at(23_999) is :lawn and Stretch.at(24_000) is :pond
  expect Stretch.at(lap_length - 1) is :roses and Stretch.at(lap_length) is :lawn
  expect distance_to_next_stretch(lap_length + 20_000) == 4000
}

test "every stretch jolts both ways, within its limit" {
  stretch = each(Stretch.all)
  found = jolts(stretch)
  expect found.any(roll => roll < 0) and found.any(roll => roll > 0)
  expect found.all(roll => gentlest_jolt <= roll.abs() <= stretch.hardest_jolt)
}

test "a bend mostly jolts the way that it turns" {
  expect jolts(:pond).count(roll => roll < 0) > jolts(:pond).size * 3 / 4
  expect jolts(:roses).count(roll => roll > 0) > jolts(:roses).size * 3 / 4
}
