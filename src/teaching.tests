// Simulated parents play whole afternoons, to check that the game rewards what it's about.
import ./game { Action, Game }
import ./parent { Pace }
import ./remarks

// Each style grabs the seat at a different lean, in hundredths of a degree.
table Style | grabs_at: Int {
  clinging  | -1
  anxious   | 500
  cautious  | 1200
  attentive | 1900
  daring    | 2400
  careless  | 9999
}

// A person takes this long to act on what they see.
const reaction_ticks = 3

// Decides what to press from what the screen shows.
fn choose(style: Style, seen: Game) -> List<Action> {
  if seen.phase is :standing {
    return if seen.parent.breath > 900 { [:grab] } else { [] }
  }

  lean = seen.bike.lean
  is_alarming = lean.abs() > style.grabs_at and lean * seen.bike.roll >= 0
  is_tired = seen.parent.breath < 150
  if style is :clinging or is_alarming or is_tired { return [:grab] }
  if lean.abs() < 300 and seen.bike.speed >= 140 { [:let_go] } else { [] }
}

// Keeps up with the bicycle, or brings it to a stop when out of breath.
fn wanted_pace(now: Game) -> Pace {
  if now.parent.is_holding {
    return if now.parent.breath < 200 { :stand } else { :jog }
  }

  needed = now.bike.speed + if now.parent.gap > 700 { 20 } else { -40 }
  Pace.all.first_where(pace => pace.speed >= needed) else :sprint
}

fn play(style: Style, seed: Int) -> Game {
  var state = Game.new(seed), decided = List.filled(reaction_ticks, List<Action>())
  while state.is_practicing() {
    decided.push(choose(style, state))
    for action in decided.remove(0) { _ = state.act(action) }

    change = Int(wanted_pace(state)) - Int(state.parent.pace)
    if change != 0 {
      _ = state.act(if change > 0 { :speed_up } else { :slow_down })
    }

    _ = state.tick()
  }

  _ = state.act(:start_last_ride)
  while state.phase is :last_ride { _ = state.tick() }
  state
}

// Returns how many of 100 children ride the whole of the last lap.
fn successes(style: Style) -> Int {
  var count = 0
  for seed in 0..100 {
    if play(style, seed).has_made_it() { count += 1 }
  }

  count
}

test "a parent who leaves small wobbles alone and catches big ones usually succeeds" {
  expect successes(:attentive) >= 70
}

test "catching too soon or too late does worse" {
  expect successes(each(Style.cautious, Style.daring)) < successes(:attentive)
}

test "never letting go, catching everything and catching nothing all fail" {
  expect successes(each(Style.clinging, Style.anxious, Style.careless)) <= 5
}

test "a parent who never lets go never drops the child, who then leans on the hand" {
  state = play(:clinging, 1)
  expect state.falls == 1 and state.child.reliance > 900  // The one fall is on the last ride.
}

test "the verdict names what went wrong, or that nothing did" {
  expect verdict_on(:clinging) == "Not today. Robin leaned on a hand that wasn't there."
  expect verdict_on(:anxious) == "Not today. Robin needed more wobbles to save alone."
  expect verdict_on(:careless) == "Not today. Too many falls left Robin stiff with fear."
  expect verdict_on(:attentive).starts_with("Robin can ride a bicycle.")
}

fn verdict_on(style: Style) -> Text { remarks.standing_advice(play(style, 1)).text }
