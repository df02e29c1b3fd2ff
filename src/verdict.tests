// Checks what the verdict blames for a fall in the last ride.
import ./replay

// Returns how many meters the last ride lasted, and the verdict.
fn ending(seed: Int, keys: Str) -> (Int, Text) {
  app = replay.to_the_end(seed, keys)
  (app.game.bike.distance / 1000, app.advice().text)
}

test "the verdict names the speed of a wobble that slowed only as Robin hit the ground" {
  expect ending(10565, "0:_x 329:l")
    == (100, "Not today. Robin needed more big right leans at a fast speed.")
}

test "it names the speed with the most big leans, whether or not that came last" {
  expect ending(1771, "0:_x 318:l")
    == (82, "Not today. Robin needed more big left leans at a steady speed.")
  expect ending(6450, "0:_x 418:l").1.ends_with("leans at a slow speed.")
}

test "it doesn't ask for leans that Robin has mastered" {
  keys = """
    0:_ 10:x 11:→ 46:9→ 83:→ 123:7→ 213:1→ 252:7→ 269:2→ 323:1→ 368:8→ 381:↑ 389:↑ 395:↓ 421:↑
    426:↓ 427:↓ 430:→ 432:↑ 441:↓ 485:_ 486:↓ 487:↓ 556:_ 566:x 668:1→ 681:↑ 686:↓ 713:6→ 749:↑
    754:↓ 772:1→ 795:↑ 800:↓ 818:2→ 836:↑ 841:↓ 853:7→ 920:_ 1020:9x→ 1021:→ 1026:→ 1060:_x→
    1061:→ 1099:_x→ 1100:→ 1138:_x→ 1139:→ 1177:l
    """
  expect ending(1650, keys)
    == (35, "Not today. Robin knew the big leans, but was short of confidence.")
}
