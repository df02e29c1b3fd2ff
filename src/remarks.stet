// The words of the afternoon: advice for the player, and what the child calls out.
import ./bike { Side, falling_lean, ticks_per_second }
import ./calls { Call }
import ./child { cost_of_fall }
import ./game { Event, Game, Refusal }
import ./parent { Parent, full_breath }
import ./skills { Situation, Tempo, mastered }

pub type Tone = plain | good | warning
pub data Advice { text: Text, tone: Tone = :plain }

// Levels of confidence and of reliance, and counts for a whole afternoon.
const timid = 300
const unsure = 500
const bold = 750
const clingy = 300
const many_falls = 5
const few_recoveries = 15

fn describe(situation: Situation) -> Text {
  "a {situation.depth} {situation.side} lean at a {situation.tempo} speed"
}

// Advice about something that has just happened, unless the game has moved on since.
pub fn advice_after(event: Event, state: Game) -> Advice? {
  match event {
    :recovered(_) | :steadied if state.wobble.is_under_way() => none
    :out_of_reach if state.phase is not :riding or state.parent.can_reach() => none
    :recovered(lesson) => Advice { text: "Robin saved {describe(lesson)}!", tone: :good }
    :steadied => Advice { text: "You touched the seat, so Robin didn't learn from that one." }
    :out_of_reach => Advice {
      text: "You can't reach! {how_to_catch_up(state.parent)}",
      tone: :warning,
    }
    :refused(reason) if is_worth_saying(reason, state) => Advice {
      text: explain(reason),
      tone: :warning,
    }
    :jolted | :fell | :refused(_) | :praised => none
  }
}

pub table explain(reason: Refusal) -> Str {
  :out_of_earshot => "Robin can't hear you from here."
  :no_breath      => "You haven't the breath to call."
  :too_scared     => "Robin is too scared to go faster."
}

// The reason for a refused call has to be true still, and mustn't hide a wobble's warning.
pub fn is_worth_saying(reason: Refusal, state: Game) -> Bool {
  if state.phase is not :riding or state.wobble.is_under_way() { return false }
  match reason {
    :out_of_earshot => not state.parent.can_be_heard()
    :no_breath => not state.parent.has_breath_to_call()
    :too_scared => not state.child.dares_go_faster()
  }
}

const out_of_breath = "You're out of breath, and can only walk."

fn how_to_catch_up(you: Parent) -> Str {
  if you.is_winded { return out_of_breath }
  if you.pace is :sprint { "Keep running." } else { "Press ↑ to run faster." }
}

// Advice for when nothing has just happened.
pub fn standing_advice(state: Game) -> Advice {
  match state.phase {
    :standing if state.parent.breath < full_breath => Advice {
      text: "You're getting your breath back. Press Space to push off.",
    }
    :standing => Advice { text: "Press Space to take the seat and push off." }
    :riding => riding_advice(state)
    :fallen(_) => Advice {
      text: "A fall, and Robin's confidence has taken a knock.",
      tone: :warning,
    }
    :last_ride => Advice { text: "Hands in your pockets. It's all up to Robin now." }
    :dusk => Advice { text: "" }
    :over => verdict(state)
  }
}

// Says how the last ride went, and after a fall, what's most likely to blame.
fn verdict(state: Game) -> Advice {
  if state.has_made_it() {
    return Advice {
      text: "Robin can ride a bicycle. You stand and get your breath back.",
      tone: :good,
    }
  }

  reason: Text = match blame_for_fall(state) {
    :the_hand => "Robin leaned on a hand that wasn't there."
    :fear => "Too many falls left Robin stiff with fear."
    :few_saves => "Robin needed more wobbles to save alone."
    :big_leans(side, tempo) => "Robin needed more big {side} leans at a {tempo} speed."
    :low_confidence => "Robin knew the big leans, but was short of confidence."
    :this_wobble => "Robin knew the big leans, but couldn't hold this one."
  }

  Advice { text: "Not today. {reason}", tone: :warning }
}

type Blame = the_hand | fear | few_saves | big_leans(Side, Tempo) | low_confidence | this_wobble

fn blame_for_fall(state: Game) -> Blame {
  // **No wasted practice.** The leans that it asks for are ones that Robin rode in this wobble,
  // before hitting the ground, and hasn't mastered.
  claim if result is :big_leans(side, tempo) {
    any sample in state.wobble.samples {
      ridden = Situation.at(sample.lean, sample.speed)
      1400 < sample.lean.abs() < 3400
        and ridden.side == side
        and ridden.tempo == tempo
        and state.child.skills.at(ridden) < 100
    }
  }

  // Nor does it say that Robin knew the big leans unless all of those were mastered.
  claim if result is :low_confidence | :this_wobble {
    every sample in state.wobble.samples {
      if 1400 < sample.lean.abs() < 3400 {
        state.child.skills.at(Situation.at(sample.lean, sample.speed)) == 100
      }
    }
  }

  // The confidence that this fall cost can't be what caused it.
  was_timid = state.child.confidence < timid - cost_of_fall
  was_unsure = state.child.confidence < unsure - cost_of_fall
  if state.child.reliance > clingy { return :the_hand }
  if state.falls > many_falls and was_timid { return :fear }
  if state.recoveries < few_recoveries { return :few_saves }

  counted = state.wobble.samples
    .filter(sample => sample.lean.abs() < falling_lean)
    .map(sample => Situation.at(sample.lean, sample.speed))
    .filter(ridden => ridden.depth is not :slight and state.child.skills.at(ridden) < mastered)

  // On a tie, `max_by` gives the first.
  commonest = counted.max_by(ridden => counted.count(other => other.tempo == ridden.tempo))
  if commonest is some(ridden) { return :big_leans(ridden.side, ridden.tempo) }
  if was_unsure { :low_confidence } else { :this_wobble }
}

fn riding_advice(state: Game) -> Advice {
  if state.parent.is_winded {
    Advice { text: out_of_breath, tone: :warning }
  } else if state.parent.is_holding and state.child.is_settling_on_hand() {
    Advice { text: "Robin is learning to lean on you. Press X to let go.", tone: :warning }
  } else if state.parent.is_holding {
    Advice { text: "You have the seat. Press X to let go." }
  } else if not state.parent.can_reach() {
    Advice { text: "Robin is out of reach. {how_to_catch_up(state.parent)}", tone: :warning }
  } else if state.wobble.was_helped() {
    Advice { text: "A wobble! You touched it, so it won't teach. Space grabs the seat." }
  } else if state.wobble.is_under_way() {
    Advice { text: "A wobble! Can Robin save it? Space grabs the seat." }
  } else {
    Advice { text: "Robin is riding. Stay close." }
  }
}

const startled_lines = ["Whoa!", "Uh-oh!", "Wobbly!", "Aaah!", "Eek!"]
const proud_lines = ["I did it!", "Did you see that?", "That was me!", "I fixed it!"]
const fallen_lines = ["You said you'd hold on!", "Ow! My knee!", "Stupid bike!", "Is it bleeding?"]

// What the child calls out at an event. Counts choose the line, so it takes none of the game's
// luck.
pub fn cry_at(event: Event, state: Game) -> Str? {
  match event {
    // Robin asked for no holding in the last ride, which is over at its first fall.
    :fell if state.phase is :over and state.falls % fallen_lines.size == 1 => "But I was doing it!"
    :fell => fallen_lines[(state.falls + fallen_lines.size - 1) % fallen_lines.size]
    :jolted if state.bike.roll.abs() > 220 =>
      startled_lines[state.solo.current % startled_lines.size]
    :recovered(lesson) if lesson.depth is not :slight =>
      proud_lines[state.recoveries % proud_lines.size]
    :praised => "You saw it!"
    :jolted | :recovered(_) | :steadied | :out_of_reach | :refused(_) => none
  }
}

pub table answer_to(call: Call) -> Str {
  :slower => "Okay, slowing down!"
  :faster => "Okay, speeding up!"
}

// What the child says into a silence.
pub fn chatter(state: Game) -> Str? {
  confidence = state.child.confidence
  is_long_solo = state.solo.current >= 8 * ticks_per_second
  match state.phase {
    :standing if confidence < timid => "Can we go home?"
    :standing => if state.bike.distance == 0 { "Promise you won't let go?" } else { "Again!" }
    :riding if state.child.reliance > clingy => "Never ever let go, okay?"
    :riding if confidence < timid => "Not so fast!"
    :riding if confidence >= bold and (is_long_solo or state.parent.is_holding) =>
      "You can let go now!"
    :riding if state.parent.is_holding => "Don't let go!"
    :riding => if is_long_solo {
      "You're really good at holding!"
    } else {
      "Are you still holding on?"
    }
    :last_ride => if is_long_solo { "Look at me! Look at me!" } else { "Are you watching?" }
    :over => if state.has_made_it() { "You can let go now." } else { "Same time tomorrow?" }
    :fallen(_) | :dusk => none
  }
}
