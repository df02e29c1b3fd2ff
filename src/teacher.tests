// A simulated parent, for the tests that need a whole afternoon.
import ./game { Action, Game }
import ./parent { Pace }

// Each style grabs the seat at a different lean, in hundredths of a degree.
pub table Style | grabs_at: Int {
  clinging      | -1
  anxious       | 500
  cautious      | 1200
  attentive     | 1900
  daring        | 2400
  careless      | 9999
}

// A person takes this long to act on what they see.
const reaction_ticks = 3

// Decides what to press from what the screen shows.
fn choose(style: Style, seen: Game) -> List<Action> {
  if seen.phase is :standing {
    return if seen.parent.breath > 900 { [:grab] } else { [] }
  }

  lean = seen.bike.lean
  is_alarming = lean.abs() > style.grabs_at and lean * seen.bike.roll >= 0
  is_tired = seen.parent.breath < 150
  if style is :clinging or is_alarming or is_tired { return [:grab] }
  if lean.abs() < 300 and seen.bike.speed >= 140 { [:let_go] } else { [] }
}

// Keeps up with the bicycle, or brings it to a stop when out of breath.
fn wanted_pace(now: Game) -> Pace {
  if now.parent.is_holding {
    return if now.parent.breath < 200 { :stand } else { :jog }
  }

  needed = now.bike.speed + if now.parent.gap > 700 { 20 } else { -40 }
  Pace.all.first_where(pace => pace.speed >= needed) else :sprint
}

pub type Teacher { style: Style, decided: List<List<Action>> }

pub fn Teacher.new(style: Style) -> Teacher {
  Teacher { style, decided: List.filled(reaction_ticks, List<Action>()) }
}

// Presses this tick's keys, and lets the tick pass. `more_keys` are decided on now, and take as
// long to reach the hand as any others.
pub fn Teacher.step(edit self, edit state: Game, more_keys: [Action] = []) {
  @decided.push(choose(@style, state) + more_keys)
  for action in @decided.remove(0) { _ = state.act(action) }

  change = Int(wanted_pace(state)) - Int(state.parent.pace)
  if change != 0 {
    _ = state.act(if change > 0 { :speed_up } else { :slow_down })
  }

  _ = state.act(:start_last_ride)
  _ = state.tick()
}

// The parent also presses `more_keys` on every tick.
pub fn play(style: Style, seed: Int, more_keys: [Action] = []) -> Game {
  var state = Game.new(seed), teacher = Teacher.new(style)
  while state.phase is not :over { teacher.step(edit state, more_keys) }
  state
}
