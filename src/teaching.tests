// Simulated parents play whole afternoons, to check that the game rewards what it's about.
import ./remarks
import ./bike { is_upright }
import ./child { Child }
import ./game { Action, Game }
import ./skills { Situation, Tempo, mastered }
import ./teacher { Style, Teacher, play }

// Returns how many of 100 children ride the whole of the last lap.
fn successes(style: Style, more_keys: [Action] = []) -> Int {
  var count = 0
  for seed in 0..100 {
    if play(style, seed, more_keys).has_made_it() { count += 1 }
  }

  count
}

test "a parent who leaves small wobbles alone and catches big ones usually succeeds" {
  expect successes(:attentive) >= 70
}

test "catching too soon or too late does worse" {
  expect successes(each(Style.cautious, Style.daring)) < successes(:attentive)
}

test "never letting go, catching everything and catching nothing all fail" {
  expect successes(each(Style.clinging, Style.anxious, Style.careless)) <= 5
}

test "a thumbs-up for every save doesn't make up for teaching badly" {
  expect successes(each(Style.clinging, Style.anxious, Style.careless), [:thumbs_up]) <= 5
}

test "a parent who teaches well still succeeds with a thumbs-up for every save" {
  expect successes(:attentive, [:thumbs_up]) >= 70
}

test "a parent who never lets go never drops the child, who then leans on the hand" {
  state = play(:clinging, 1)
  expect state.falls == 1 and state.child.reliance > 900  // The one fall is on the last ride.
}

test "the verdict names what went wrong, or that nothing did" {
  expect verdict_on(:clinging) == "Not today. Robin leaned on a hand that wasn't there."
  expect verdict_on(:anxious) == "Not today. Robin needed more wobbles to save alone."
  expect verdict_on(:careless) == "Not today. Too many falls left Robin stiff with fear."
  expect verdict_on(:attentive).starts_with("Robin can ride a bicycle.")
}

fn verdict_on(style: Style) -> Text { remarks.standing_advice(play(style, 1)).text }

test "fear isn't blamed for a fall when it was that fall that caused it" {
  state = play(:daring, 1459)
  expect state.child.confidence == 294  // It was 494 a tick earlier, and a new child has 500.
  expect remarks.standing_advice(state).text.starts_with("Not today. Robin needed more big")
}

// Works out the verdict on skill from the game just before the fall, and the wobble until then.
fn verdict_on_skill(robin: Child, wobble: [Situation]) -> Text {
  counted = wobble.filter(seen => seen.depth is :hard | :deep and robin.skills.at(seen) < mastered)
  for candidate in counted {
    ticks = counted.count(seen => seen.tempo == candidate.tempo)
    if Tempo.all.all(tempo => counted.count(seen => seen.tempo == tempo) <= ticks) {
      return "Robin needed more big {candidate.side} leans at a {candidate.tempo} speed."
    }
  }

  if robin.confidence < 500 {
    return "Robin knew the big leans, but was short of confidence."
  }

  "Robin knew the big leans, but couldn't hold this one."
}

test "whatever the verdict blames was already so before the fall" {
  var state = Game.new(each(0..100)), parent = Teacher.new(each(Style.all))
  var before = copy state, wobble = List<Situation>()
  while state.phase is not :over {
    before = state
    if is_upright(state.bike.lean) {
      wobble.clear()
    } else {
      wobble.push(Situation.at(state.bike.lean, state.bike.speed))
    }

    parent.step(edit state)
  }

  robin = before.child
  verdict = remarks.standing_advice(state).text
  expect verdict.starts_with("Not today. ") == state.bike.has_fallen()
  if verdict.strip_prefix("Not today. ") is some(reason) {
    match reason {
      "Robin leaned on a hand that wasn't there." => expect robin.reliance > 300
      "Too many falls left Robin stiff with fear." =>
        expect robin.confidence < 300 and before.falls >= 5
      "Robin needed more wobbles to save alone." => expect before.recoveries < 15
      else => expect reason == verdict_on_skill(robin, wobble)
    }
  }
}
