test "a lean and a speed fall into a situation, with each limit on the gentler side" {
  expect Situation.at(-1400, 199) == Situation { side: :left, depth: :slight, tempo: :slow }
  expect Situation.at(1401, 200) == Situation { side: :right, depth: :hard, tempo: :steady }
  expect Situation.at(-2400, 309) == Situation { side: :left, depth: :hard, tempo: :steady }
  expect Situation.at(2401, 310) == Situation { side: :right, depth: :deep, tempo: :fast }
}

test "a lesson teaches its own situation most, and its neighbors a little" {
  var skills = Skills.new()
  skills.learn(Situation { side: :right, depth: :slight, tempo: :steady })
  expect skills.levels[0] == [[0, 0, 0], [0, 0, 0], [0, 0, 0]]
  expect skills.levels[1] == [[5, 34, 5], [0, 5, 0], [0, 0, 0]]
}

test "three lessons master a situation" (lesson: Situation) {
  var skills = Skills.new()
  for _ in 0..3 {
    expect skills.at(lesson) < mastered
    skills.learn(lesson)
  }

  expect skills.at(lesson) == mastered
}
