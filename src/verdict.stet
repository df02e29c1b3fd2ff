// How the last ride went, and after a fall, what's most likely to blame.
import ./bike { Side, falling_lean }
import ./child { clingy, cost_of_fall, timid }
import ./game { Game }
import ./skills { Situation, Tempo, mastered }

// A level of confidence, and counts for a whole afternoon.
const unsure = 500
const many_falls = 5
const few_recoveries = 15

pub fn words(state: Game) -> Text {
  if state.has_made_it() {
    return "Robin can ride a bicycle. You stand and get your breath back."
  }

  reason: Text = match blame_for_fall(state) {
    :the_hand => "Robin leaned on a hand that wasn't there."
    :fear => "Too many falls left Robin stiff with fear."
    :few_saves => "Robin needed more wobbles to save alone."
    :big_leans(side, tempo) => "Robin needed more big {side} leans at a {tempo} speed."
    :low_confidence => "Robin knew the big leans, but was short of confidence."
    :this_wobble => "Robin knew the big leans, but couldn't hold this one."
  }

  "Not today. {reason}"
}

type Blame = the_hand | fear | few_saves | big_leans(Side, Tempo) | low_confidence | this_wobble

fn blame_for_fall(state: Game) -> Blame {
  // **No wasted practice.** The leans that it asks for are ones that Robin rode in this wobble,
  // before hitting the ground, and hasn't mastered.
  claim if result is :big_leans(side, tempo) {
    any sample in state.wobble.samples {
      ridden = Situation.at(sample.lean, sample.speed)
      1400 < sample.lean.abs() < 3400
        and ridden.side == side
        and ridden.tempo == tempo
        and state.child.skills.at(ridden) < 100
    }
  }

  // Nor does it say that Robin knew the big leans unless all of those were mastered.
  claim if result is :low_confidence | :this_wobble {
    every sample in state.wobble.samples {
      if 1400 < sample.lean.abs() < 3400 {
        state.child.skills.at(Situation.at(sample.lean, sample.speed)) == 100
      }
    }
  }

  // The confidence that this fall cost can't be what caused it.
  was_timid = state.child.confidence < timid - cost_of_fall
  was_unsure = state.child.confidence < unsure - cost_of_fall
  if state.child.reliance > clingy { return :the_hand }
  if state.falls > many_falls and was_timid { return :fear }
  if state.recoveries < few_recoveries { return :few_saves }

  counted = state.wobble.samples
    .filter(sample => sample.lean.abs() < falling_lean)
    .map(sample => Situation.at(sample.lean, sample.speed))
    .filter(ridden => ridden.depth is not :slight and state.child.skills.at(ridden) < mastered)

  // On a tie, `max_by` gives the first.
  commonest = counted.max_by(ridden => counted.count(other => other.tempo == ridden.tempo))
  if commonest is some(ridden) { return :big_leans(ridden.side, ridden.tempo) }
  if was_unsure { :low_confidence } else { :this_wobble }
}
