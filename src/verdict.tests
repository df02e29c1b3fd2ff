// Checks what the verdict blames for a fall in the last ride.
import ./replay

// Returns how many meters the last ride lasted, and the verdict.
fn ending(seed: Int, keys: Str) -> (Int, Text) {
  app = replay.to_the_end(seed, keys)
  (app.game.bike.distance / 1000, app.advice().text)
}

test "the verdict names the speed of a wobble that slowed only as Robin hit the ground" {
  expect ending(10565, "0:_x 329:l↵")
    == (100, "Not today. Robin needed more big right leans at a fast speed.")
}

test "it names the speed with the most big leans, whether or not that came last" {
  expect ending(1771, "0:_x 318:l↵")
    == (82, "Not today. Robin needed more big left leans at a steady speed.")
  expect ending(6450, "0:_x 418:l↵").1.ends_with("leans at a slow speed.")
}

test "it doesn't ask for leans that Robin has mastered" {
  expect ending(1650, replay.mastered_but_unsure)
    == (35, "Not today. Robin knew the big leans, but was short of confidence.")
}
