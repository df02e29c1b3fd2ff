// A record of how some afternoons go, which catches a change to the game that nobody meant. After
// one that was meant, put in the new numbers and say so in the commit.
import ./replay { Mix }

// Sums up the numbers and the words after every key and every tick of an afternoon of random keys.
fn fingerprint(mix: Mix, seed: Int) -> Int {
  var sum = 0
  replay.at_random(seed, mix, (app, _) => {
    (now, robin, you) = (app.game, app.game.child, app.game.parent)
    numbers = (
      now.bike,
      robin.confidence,
      robin.reliance,
      you.gap,
      you.breath,
      now.solo.current,
      now.recoveries,
      now.can_give_thumbs_up(),
    )
    for byte in "{numbers} {app.advice()} {app.speaking() else ""}".bytes {
      sum = (sum * 257 + byte) % 1_000_000_007
    }
  })

  sum
}

test fingerprint {
  :hands_and_feet, 0        => 846385128
  :hands_and_feet, 1        => 234314882
  :hands_and_feet, 2        => 105418024
  :hands_and_feet, 3        => 661864893
  :hands_and_feet, 4        => 351079240
  :hands_and_feet, 5        => 171733069
  :calls_and_strengths, 6   => 604270909
  :calls_and_strengths, 7   => 862604326
  :calls_and_strengths, 8   => 390643472
  :calls_and_strengths, 9   => 881596916
  :calls_and_strengths, 10  => 504208429
  :calls_and_strengths, 11  => 546336833
  :calls_and_thumbs_ups, 12 => 273550169
  :calls_and_thumbs_ups, 13 => 802335790
  :calls_and_thumbs_ups, 14 => 547626037
  :calls_and_thumbs_ups, 15 => 843083896
  :calls_and_thumbs_ups, 16 => 791447214
  :calls_and_thumbs_ups, 17 => 968126708
}
