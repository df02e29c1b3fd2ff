// Checks what the verdict blames for a fall in the last ride.
import ./app { showing }
import ./bike { Speed, is_upright }
import ./child { Child }
import ./game { Game, fall_in_last_ride, taught }
import ./replay
import ./skills { Situation, Tempo, mastered }
import ./teacher { Style, Teacher, play }

fn verdict_on(state: Game) -> Text { showing(state).advice().text }

test "the verdict names what went wrong, or that nothing did" {
  expect verdict_on(play(:clinging, 1)) == "Not today. Robin leaned on a hand that wasn't there."
  expect verdict_on(play(:anxious, 1)) == "Not today. Robin needed more wobbles to save alone."
  expect verdict_on(play(:careless, 1)) == "Not today. Too many falls left Robin stiff with fear."
  expect verdict_on(play(:attentive, 1)).starts_with("Robin can ride a bicycle.")
}

test "fear isn't blamed for a fall when it was that fall that caused it" {
  state = play(:daring, 1459)
  expect state.child.confidence == 294  // It was 494 a tick earlier, and a new child has 500.
  expect verdict_on(state).starts_with("Not today. Robin needed more big")
}

// Returns how many meters the last ride lasted, and the verdict.
fn ending(seed: Int, keys: Str) -> (Int, Text) {
  app = replay.to_the_end(seed, keys)
  (app.game.bike.distance / 1000, app.advice().text)
}

test "the verdict names the speed of a wobble that slowed only as Robin hit the ground" {
  expect ending(10565, "0:_x 329:l↵")
    == (100, "Not today. Robin needed more big right leans at a fast speed.")
}

test "the verdict names the speed with the most big leans, whether or not that came last" {
  expect ending(1771, "0:_x 318:l↵")
    == (82, "Not today. Robin needed more big left leans at a steady speed.")
  expect ending(6450, "0:_x 418:l↵").1.ends_with("leans at a slow speed.")
}

test "the verdict doesn't ask for leans that Robin has mastered" {
  expect ending(1650, replay.mastered_but_unsure)
    == (35, "Not today. Robin knew the big leans, but was short of confidence.")
}

const steady_hard = Situation { side: :right, depth: :hard, tempo: :steady }

// A child who has mastered these situations, with confidence of up to half.
fn master_of(situations: [Situation], confidence: Int = 500) -> Child {
  var rider = taught(situations + situations + situations)
  while rider.confidence < confidence {
    rider.ride(true)
    rider.ride(false)  // Brief holds add a point of confidence each, and no reliance.
  }

  rider
}

fn verdict_after(rider: Child, wobble: [(Int, Speed)]) -> Text {
  verdict_on(fall_in_last_ride(rider, wobble))
}

test "a tie in the verdict goes to the speed counted first, and a mastered lean isn't counted" {
  steady = [2400, 2500, 2600, 2700, 2800].map(lean => (lean, Speed(309)))
  fast = [2900, 3000, 3100, 3200, 3399].map(lean => (lean, Speed(310)))
  expect verdict_after(master_of([]), steady + fast)
    == "Not today. Robin needed more big right leans at a steady speed."
  expect verdict_after(master_of([steady_hard]), steady + fast)
    == "Not today. Robin needed more big right leans at a fast speed."
}

test "the verdict doesn't count a slight lean, even to break a tie" {
  expect verdict_after(master_of([]), [(1400, 199), (1401, 200), (3399, 199)])
    == "Not today. Robin needed more big right leans at a steady speed."
}

test "with no tick counted, the verdict goes by the confidence before the fall" {
  (confidence, reason) = each(
    (0, "was short of confidence"),
    (499, "was short of confidence"),
    (500, "couldn't hold this one"),
  )
  rider = master_of([steady_hard, Situation { ..steady_hard, depth: :deep }], confidence)
  expect rider.confidence == confidence
  expect verdict_after(rider, [(900, 250), (1900, 250), (3399, 250)])
    == "Not today. Robin knew the big leans, but {reason}."
}

// Works out the verdict on skill from the game just before the fall, and the wobble until then.
fn verdict_on_skill(robin: Child, wobble: [Situation]) -> Text {
  counted = wobble.filter(seen => seen.depth is :hard | :deep and robin.skills.at(seen) < mastered)
  for candidate in counted {
    ticks = counted.count(seen => seen.tempo == candidate.tempo)
    if Tempo.all.all(tempo => counted.count(seen => seen.tempo == tempo) <= ticks) {
      return "Robin needed more big {candidate.side} leans at a {candidate.tempo} speed."
    }
  }

  if robin.confidence < 500 {
    return "Robin knew the big leans, but was short of confidence."
  }

  "Robin knew the big leans, but couldn't hold this one."
}

test "whatever the verdict blames was already so before the fall" {
  var state = Game.new(each(0..100)), parent = Teacher.new(each(Style.all))
  var before = copy state, wobble = List<Situation>()
  while state.phase is not :over {
    before = state
    if is_upright(state.bike.lean) {
      wobble.clear()
    } else {
      wobble.push(Situation.at(state.bike.lean, state.bike.speed))
    }

    parent.step(edit state)
  }

  robin = before.child
  verdict = verdict_on(state)
  expect verdict.starts_with("Not today. ") == state.bike.has_fallen()
  if verdict.strip_prefix("Not today. ") is some(reason) {
    match reason {
      "Robin leaned on a hand that wasn't there." => expect robin.reliance > 300
      "Too many falls left Robin stiff with fear." =>
        expect robin.confidence < 300 and before.falls >= 5
      "Robin needed more wobbles to save alone." => expect before.recoveries < 15
      else => expect reason == verdict_on_skill(robin, wobble)
    }
  }
}
