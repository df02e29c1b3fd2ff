// Simulated parents play whole afternoons, to check that the game rewards what it's about.
import ./remarks
import ./game { Action, Game }
import ./skills { Situation, mastered }
import ./teacher { Style, Teacher, play }

// Returns how many of 100 children ride the whole of the last lap.
fn successes(style: Style, more_keys: [Action] = []) -> Int {
  var count = 0
  for seed in 0..100 {
    if play(style, seed, more_keys).has_made_it() { count += 1 }
  }

  count
}

test "a parent who leaves small wobbles alone and catches big ones usually succeeds" {
  expect successes(:attentive) >= 70
}

test "catching too soon or too late does worse" {
  expect successes(each(Style.cautious, Style.daring)) < successes(:attentive)
}

test "never letting go, catching everything and catching nothing all fail" {
  expect successes(each(Style.clinging, Style.anxious, Style.careless)) <= 5
}

test "a thumbs-up for every save doesn't make up for teaching badly" {
  expect successes(each(Style.clinging, Style.anxious, Style.careless), [:thumbs_up]) <= 5
}

test "a parent who teaches well still succeeds with a thumbs-up for every save" {
  expect successes(:attentive, [:thumbs_up]) >= 70
}

test "a parent who never lets go never drops the child, who then leans on the hand" {
  state = play(:clinging, 1)
  expect state.falls == 1 and state.child.reliance > 900  // The one fall is on the last ride.
}

test "the verdict names what went wrong, or that nothing did" {
  expect verdict_on(:clinging) == "Not today. Robin leaned on a hand that wasn't there."
  expect verdict_on(:anxious) == "Not today. Robin needed more wobbles to save alone."
  expect verdict_on(:careless) == "Not today. Too many falls left Robin stiff with fear."
  expect verdict_on(:attentive).starts_with("Robin can ride a bicycle.")
}

fn verdict_on(style: Style) -> Text { remarks.standing_advice(play(style, 1)).text }

test "fear isn't blamed for a fall when it was that fall that caused it" {
  state = play(:daring, 1459)
  expect state.child.confidence == 294  // It was 494 a tick earlier, and a new child has 500.
  expect remarks.standing_advice(state).text.starts_with("Not today. Robin needed more big")
}

test "whatever the verdict blames was already so before the fall" {
  var state = Game.new(each(0..100)), parent = Teacher.new(each(Style.all))
  var before = copy state
  while state.phase is not :over {
    before = state
    parent.step(edit state)
  }

  (robin, fall) = (before.child, Situation.at(state.bike.lean, state.bike.speed))
  verdict = remarks.standing_advice(state).text
  expect verdict.starts_with("Not today. ") == state.bike.has_fallen()
  if verdict.strip_prefix("Not today. ") is some(reason) {
    match reason {
      "Robin leaned on a hand that wasn't there." => expect robin.reliance > 300
      "Too many falls left Robin stiff with fear." =>
        expect robin.confidence < 300 and before.falls >= 5
      "Robin needed more wobbles to save alone." => expect before.recoveries < 15
      else => {
        expect reason == "Robin needed more big {fall.side} leans at a {fall.tempo} speed."
        expect robin.skills.at(fall) < mastered
      }
    }
  }
}
