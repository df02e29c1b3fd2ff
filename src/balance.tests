// Simulated parents play whole afternoons, to check that the game rewards what it's about.
import ./coach { Method }
import ./game { Action }
import ./teacher { Style, play }

// Returns how many of 100 children ride the whole of the last lap.
fn successes(style: Style, more_keys: [Action] = []) -> Int {
  var count = 0
  for seed in 0..100 {
    if play(style, seed, more_keys).has_made_it() { count += 1 }
  }

  count
}

test "a parent who leaves small wobbles alone and catches big ones usually succeeds" {
  expect successes(:attentive) >= 70
}

test "catching too soon or too late does worse" {
  expect successes(each(Style.cautious, Style.daring)) < successes(:attentive)
}

test "never letting go, catching everything and catching nothing all fail" {
  expect successes(each(Style.clinging, Style.anxious, Style.careless)) <= 5
}

test "a thumbs-up for every save doesn't make up for teaching badly" {
  expect successes(each(Style.clinging, Style.anxious, Style.careless), [:thumbs_up]) <= 5
}

test "a parent who teaches well still succeeds with a thumbs-up for every save" {
  expect successes(:attentive, [:thumbs_up]) >= 70
}

test "a parent who never lets go never drops the child, who then leans on the hand" {
  state = play(:clinging, 1)
  expect state.falls == 1 and state.child.reliance > 900  // The one fall is on the last ride.
}

fn coached_successes(method: Method, afternoons: Int) -> Int {
  var count = 0
  for seed in 0..afternoons {
    if coach.play(method, seed).has_made_it() { count += 1 }
  }

  count
}

test "a parent who uses the strength and the calls well nearly always succeeds" {
  expect coached_successes(:thoughtful, afternoons: 1000) >= 880
}

test "a parent who shoves at 9 at every chance fails" {
  expect coached_successes(:shoving, afternoons: 100) <= 5
}
