// The attentive parent, who also sets up wobbles with the nudge's strength and with calls.
import ./bike { Side }
import ./game { Action, Game, NudgeStrength }
import ./park { Stretch }
import ./skills { Depth, Situation, Tempo, mastered }
import ./teacher { Teacher }

pub type Method = thoughtful | shoving

fn skill(seen: Game, side: Side, depth: Depth, tempo: Tempo) -> Int {
  seen.child.skills.at(Situation { side, depth, tempo })
}

// A bicycle counts as still if its lean is changing by at most 1° a second.
fn is_chance_to_nudge(seen: Game) -> Bool {
  is_calm = seen.bike.lean.abs() <= 60 and seen.bike.roll.abs() <= 10
  seen.phase is :riding and not seen.parent.is_holding and seen.parent.gap <= 900 and is_calm
}

fn weaker_side(seen: Game) -> Side {
  tempo = Tempo.at(seen.bike.speed)
  left = skill(seen, :left, :slight, tempo) + skill(seen, :left, :hard, tempo)
  right = skill(seen, :right, :slight, tempo) + skill(seen, :right, :hard, tempo)
  if left < right { :left } else { :right }
}

table strength_for_hard_lean(tempo: Tempo) -> NudgeStrength {
  :slow   => 6
  :steady => 7
  :fast   => 8
}

// It's none if Robin isn't ready for a hard lean on this side, or has mastered it.
fn useful_strength(seen: Game, side: Side) -> NudgeStrength? {
  tempo = Tempo.at(seen.bike.speed)
  (slight, hard) = (skill(seen, side, :slight, tempo), skill(seen, side, :hard, tempo))
  if slight < 60 { return 1 }
  if slight < mastered { return 3 }
  if 30 <= hard < mastered { strength_for_hard_lean(tempo) } else { none }
}

fn should_call_slower(seen: Game) -> Bool {
  Stretch.at(seen.bike.distance) is not :climb | :descent
    and seen.parent.breath > 200
    and Side.all.all(side => skill(seen, side, :hard, :steady) >= 90)
    and Side.all.any(side => skill(seen, side, :hard, :slow) < mastered)
}

pub fn play(method: Method, seed: Int) -> Game {
  var state = Game.new(seed), parent = Teacher.new(:attentive), next_nudge_at = 0
  while state.phase is not :over {
    var keys = List<Action>()
    if state.ticks >= next_nudge_at and is_chance_to_nudge(state) {
      side = weaker_side(state)
      chosen: NudgeStrength? = if method is :shoving { 9 } else { useful_strength(state, side) }
      if chosen is some(strength) {
        keys += [Action.set_strength(strength), :nudge(side)]
        next_nudge_at = state.ticks + 10
      }
    }

    if should_call_slower(state) { keys.push(:call(:slower)) }
    parent.step(edit state, keys)
  }

  state
}
